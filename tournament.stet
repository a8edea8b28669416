// A tournament between the buckets' next candidates, which finds the item that follows a given one.
//
// Items are known here by their positions, and are ordered by key and then by position. An item is
// pending if it comes after the last one that was yielded, and a side's candidate is its first
// pending item. So nothing has to record which items have been yielded.
//
// Each match stores which part of the losing side has that side's candidate. It needn't say which
// side lost, since a match is only replayed after its winner has been yielded, and the loser is on
// the other side from that. If the loser has no pending items, any part will do, as a scan of it
// finds nothing.

import ./bits
import ./layout { Layout }

// The keys to be sorted. They mustn't change between calls that share a workspace.
pub trait Keys {
  type Key: Copy
  size(self) -> Size

  key(self, position: Int) -> Self.Key
    require 0 <= position < @size()

  is_before(self, a: Self.Key, b: Self.Key) -> Bool
}

data Item<K> { position: Int, key: K }

// Plays every match, and returns the position that follows `last`, or the first if there's no last.
// It doesn't matter what the workspace holds.
pub fn build<S: Keys>(keys: S, layout: Layout, edit workspace: [u8], last: Size?) -> Size? {
  claim if result is some(next) and last is some(previous) { comes_after(keys, previous, next) }

  bound = last.map(position => item_at(keys, position))
  var bucket = 0
  loop {
    // A bucket's candidate goes up until it meets a side that's still to be scanned, and waits in
    // that match's own bits. So the winners of finished sides need no stack.
    is_final = bucket == layout.buckets - 1
    level = if is_final { layout.levels } else { (~u64(bucket)).trailing_zeros() }
    start = bucket * layout.bucket_size
    candidate = scan(keys, start, layout.bucket_end(bucket), bound, none)
    winner = climb(keys, layout, edit workspace, bound, bucket, level, candidate)
    if is_final { return winner }

    side = bucket >> level
    first_bit = layout.first_bit(level) + side / 2 * layout.width(level)
    part = if winner is some(position) { layout.part_of(level, side, position) } else { 0 }
    bits.store(edit workspace, first_bit, layout.width(level), part)
    bucket += 1
  }
}

// Returns the position that follows `winner`, which has to be what the previous call returned for
// this workspace.
pub fn advance<S: Keys>(keys: S, layout: Layout, edit workspace: [u8], winner: Size) -> Size? {
  claim if result is some(next) { comes_after(keys, winner, next) }

  last = item_at(keys, winner)
  bucket = winner / layout.bucket_size
  later = scan(keys, winner + 1, layout.bucket_end(bucket), last, none)

  // A tie from the same bucket wins every match that the last item did.
  if later is some(item) and not keys.is_before(last.key, item.key) { return Size(item.position) }

  candidate = scan(keys, bucket * layout.bucket_size, winner, last, later) else later
  climb(keys, layout, edit workspace, last, bucket, layout.levels, candidate)
}

// Returns the first position whose key doesn't come before `key`. It reads no item twice.
pub fn first_from<S: Keys>(keys: S, key: S.Key) -> Size? {
  // This comes before every item that ties with it.
  bound = Item { position: -1, key }
  Size((try scan(keys, 0, keys.size(), bound, none)).position)
}

// Plays a bucket's candidate in the matches above it, for so many levels. Returns the winner.
inline fn climb<S: Keys>(
  keys: S,
  layout: Layout,
  edit workspace: [u8],
  last: Item<S.Key>?,
  bucket: Int,
  levels: Int,
  take candidate: Item<S.Key>?,
) -> Size? {
  proved require may_win(keys, candidate, last)

  var best = candidate, next_level_bit = 0
  for level in 0..levels {
    invariant may_win(keys, best, last)

    side = bucket >> level
    width = layout.width(level)
    first_bit = next_level_bit + side / 2 * width
    next_level_bit += layout.matches(level) * width
    if side / 2 == layout.matches(level) { continue }

    part = bits.load(workspace, first_bit, width)
    (start, end) = layout.part_range(level, side ^ 1, part)
    if layout.part_size(level) == 1 and start < end and best is some(item) {
      // Either side is as likely to win, so this is written to need no branch.
      rival = item_at(keys, start)
      is_upset = precedes(keys, rival, item) & is_pending(keys, rival, last)
      offset = item.position - side * layout.side_size(level)
      bits.store(edit workspace, first_bit, width, if is_upset { offset } else { part })
      best = if is_upset { rival } else { item }
    } else if scan(keys, start, end, last, copy best) is some(rival) {
      if best is some(loser) {
        bits.store(edit workspace, first_bit, width, layout.part_of(level, side, loser.position))
      }

      best = rival
    }
  }

  Size((try best).position)
}

// Returns the first pending item in a range of positions, unless `to_beat` comes before it. That
// has to be outside the range.
inline fn scan<S: Keys>(
  keys: S,
  start: Int,
  end: Int,
  last: Item<S.Key>?,
  take to_beat: Item<S.Key>?,
) -> Item<S.Key>? {
  from keys, to_beat
  proved require may_win(keys, to_beat, last)
  claim may_win(keys, result, last)

  var best = to_beat else try lowest_pending(keys, start, end, last)
  is_inside = start <= best.position < end
  if is_inside and ties_with_last(keys, best, last) { return best }
  for position in (if is_inside { best.position + 1 } else { start })..end {
    // Each of these is hard to predict, but it's rare for both to be false, so they share a branch.
    item = item_at(keys, position)
    is_early = last is some(bound) and keys.is_before(item.key, bound.key)
    if is_early | keys.is_before(best.key, item.key) { continue }

    if precedes(keys, item, best) and is_pending(keys, item, last) {
      best = item
      if ties_with_last(keys, best, last) { break }
    }
  }

  if start <= best.position < end { best } else { none }
}

// Returns the pending item with the lowest position in a range.
inline fn lowest_pending<S: Keys>(
  keys: S,
  start: Int,
  end: Int,
  last: Item<S.Key>?,
) -> Item<S.Key>? {
  from keys

  for position in start..end {
    item = item_at(keys, position)
    if is_pending(keys, item, last) { return item }
  }

  none
}

inline fn is_pending<S: Keys>(keys: S, item: Item<S.Key>, last: Item<S.Key>?) -> Bool {
  precedes(keys, last else return true, item)
}

// A pending item that has the last one's key can't be beaten by any item at a higher position.
inline fn ties_with_last<S: Keys>(keys: S, item: Item<S.Key>, last: Item<S.Key>?) -> Bool {
  last is some(bound) and not keys.is_before(bound.key, item.key)
}

// Settles ties too, with one comparison of keys and no branch.
inline fn precedes<S: Keys>(keys: S, a: Item<S.Key>, b: Item<S.Key>) -> Bool {
  wins_ties = a.position < b.position
  first = if wins_ties { b.key } else { a.key }
  second = if wins_ties { a.key } else { b.key }
  keys.is_before(first, second) != wins_ties
}

inline fn item_at<S: Keys>(keys: S, position: Int) -> Item<S.Key> {
  Item { position, key: keys.key(position) }
}

// The order of the listing, without the trick in `precedes`.
spec fn comes_after<S: Keys>(keys: S, earlier: Int, later: Int) -> Bool {
  if not (0 <= earlier < keys.size() and 0 <= later < keys.size()) { return false }
  keys.is_before(keys.key(earlier), keys.key(later))
    or (not keys.is_before(keys.key(later), keys.key(earlier)) and earlier < later)
}

// Whether an item, if there is one, is pending and has the key that's at its position.
spec fn may_win<S: Keys>(keys: S, entrant: Item<S.Key>?, last: Item<S.Key>?) -> Bool {
  item = entrant else return true
  if not (0 <= item.position < keys.size()) { return false }
  identical(item.key, keys.key(item.position)) and is_pending(keys, item, last)
}
