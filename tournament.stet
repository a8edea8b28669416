// A tournament between the buckets' next candidates, which finds the item that follows a given one.
//
// Items are known here by their positions, and are ordered by key and then by position. An item is
// pending if it comes after the last one that was yielded, and a side's candidate is its first
// pending item. So nothing has to record which items have been yielded.
//
// Each match stores which part of the losing side has that side's candidate. It needn't say which
// side lost, since a match is only replayed after its winner has been yielded, and the loser is on
// the other side from that. If the loser has no pending items, any part will do, as a scan of it
// finds nothing.

import ./bits
import ./layout { Layout }

// The keys to be sorted. They mustn't change between calls that share a workspace.
pub trait Keys {
  type Key
  key(self, position: Int) -> Self.Key
  is_before(self, a: Self.Key, b: Self.Key) -> Bool
}

data Item<K> { position: Int, key: K }

// Plays every match, and returns the position that follows `last`, or the first if there's no last.
// It doesn't matter what the workspace holds.
pub fn build<S: Keys>(keys: S, layout: Layout, edit workspace: [u8], last: Size?) -> Size? {
  bound = last.map(position => item_at(keys, position))
  final_bucket = layout.buckets - 1

  // A bucket's candidate goes up until it meets a side that's still to be scanned, and waits in
  // that match's own bits. So the winners of finished sides need no stack.
  for bucket in 0..final_bucket {
    level = (~u64(bucket)).trailing_zeros()
    best = climb(keys, layout, edit workspace, bound, bucket, level)
    first_bit = layout.first_bit(level) + (bucket >> (level + 1)) * layout.width(level)
    part = if best is some(position) {
      part_of(layout, level, bucket >> level, position)
    } else {
      0
    }

    bits.store(edit workspace, first_bit, layout.width(level), part)
  }

  climb(keys, layout, edit workspace, bound, final_bucket, layout.levels)
}

// Returns the position that follows `winner`, which has to be what the previous call returned for
// this workspace.
pub fn advance<S: Keys>(keys: S, layout: Layout, edit workspace: [u8], winner: Size) -> Size? {
  bucket = winner / layout.bucket_size
  climb(keys, layout, edit workspace, item_at(keys, winner), bucket, layout.levels)
}

// Returns the first position whose key doesn't come before `key`. It reads each item once.
pub fn first_from<S: Keys>(keys: S, items: Size, take key: S.Key) -> Size? {
  // This comes before every item that ties with it.
  bound = Item { position: -1, key }
  Size((try scan(keys, 0, items, bound, none)).position)
}

// Finds a bucket's candidate, and plays the matches above it for so many levels. Returns the
// winner.
fn climb<S: Keys>(
  keys: S,
  layout: Layout,
  edit workspace: [u8],
  last: Item<S.Key>?,
  bucket: Int,
  levels: Int,
) -> Size? {
  start = bucket * layout.bucket_size
  var best = scan(keys, start, min(start + layout.bucket_size, layout.items), last, none)
  var level_bit = 0
  for level in 0..levels {
    side = bucket >> level
    width = layout.width(level)
    if side / 2 < layout.matches(level) {
      first_bit = level_bit + side / 2 * width
      rival_start = (side ^ 1) * layout.side_size(level)
      rival_end = min(rival_start + layout.side_size(level), layout.items)
      part_start = rival_start + bits.load(workspace, first_bit, width) * layout.part_size(level)
      part_end = min(part_start + layout.part_size(level), rival_end)
      if scan(keys, part_start, part_end, last, best) is some(rival) {
        if best is some(loser) {
          bits.store(edit workspace, first_bit, width, part_of(layout, level, side, loser.position))
        }

        best = rival
      }
    }

    level_bit += layout.matches(level) * width
  }

  Size((try best).position)
}

// Returns the first pending item in a range of positions, unless `to_beat` comes before it.
fn scan<S: Keys>(
  keys: S,
  start: Int,
  end: Int,
  last: Item<S.Key>?,
  to_beat: Item<S.Key>?,
) -> Item<S.Key>? {
  from keys

  var found: Item<S.Key>? = none
  for position in start..end {
    item = item_at(keys, position)
    if found is some(best) and precedes(keys, best, item) { continue }
    if to_beat is some(best) and precedes(keys, best, item) { continue }
    if last is some(bound) and not precedes(keys, bound, item) { continue }
    found = item
  }

  found
}

fn precedes<S: Keys>(keys: S, a: Item<S.Key>, b: Item<S.Key>) -> Bool {
  if a.position < b.position {
    not keys.is_before(b.key, a.key)
  } else {
    keys.is_before(a.key, b.key)
  }
}

fn item_at<S: Keys>(keys: S, position: Int) -> Item<S.Key> {
  Item { position, key: keys.key(position) }
}

fn part_of(layout: Layout, level: Int, side: Int, position: Int) -> Int {
  (position - side * layout.side_size(level)) / layout.part_size(level)
}
