// A tournament between the buckets' candidates, which finds the item that follows a given one.
//
// Each match stores which part of the losing side has that side's candidate. It needn't say which
// side lost, since a match is only replayed after its winner has been yielded, and the loser is on
// the other side from that. If the loser has no pending items, any of its parts will do, as a scan
// of it finds nothing.

import ./bits
import ./layout { Layout }
import ./search { Entrant, Item, Keys, comes_after, item_at, nobody, play, scan, ties_with }

// Plays every match, and returns the position that follows `last`. It doesn't matter what the
// workspace holds.
pub fn build<S: Keys>(keys: S, layout: Layout, edit workspace: [u8], last: Size) -> Size? {
  tested claim if result is some(next) { comes_after(keys, last, next) }

  bound = item_at(keys, last)
  var bucket = 0
  loop {
    // A bucket's candidate goes up until it meets a side that's still to be scanned, and waits in
    // that match's own bits. So the winners of finished sides need no stack.
    is_final = bucket == layout.buckets - 1
    level = if is_final { layout.levels } else { (~u64(bucket)).trailing_zeros() }
    start = bucket * layout.bucket_size
    candidate = scan(keys, start, layout.bucket_end(bucket), bound, nobody(start, bound))
    winner = climb(keys, layout, edit workspace, bound, bucket, level, candidate)
    if is_final { return winner.found() }

    side = bucket >> level
    first_bit = layout.first_bit(level) + side / 2 * layout.width(level)
    part = layout.part_of(level, side, winner.position)
    bits.store(edit workspace, first_bit, layout.width(level), part)
    bucket += 1
  }
}

// Returns the position that follows `winner`, which has to be what the previous call returned for
// this workspace.
pub fn advance<S: Keys>(keys: S, layout: Layout, edit workspace: [u8], winner: Size) -> Size? {
  tested claim if result is some(next) { comes_after(keys, winner, next) }

  last = item_at(keys, winner)
  bucket = winner / layout.bucket_size
  later = scan(keys, winner + 1, layout.bucket_end(bucket), last, nobody(winner, last))

  // A tie from the same bucket wins every match that the last item did.
  if ties_with(keys, later, last) { return later.found() }

  candidate = scan(keys, bucket * layout.bucket_size, winner, last, later)
  climb(keys, layout, edit workspace, last, bucket, layout.levels, candidate).found()
}

// Plays a bucket's candidate in the matches above it, for so many levels. Returns the winner.
inline fn climb<S: Keys>(
  keys: S,
  layout: Layout,
  edit workspace: [u8],
  last: Item<S.Key>,
  bucket: Int,
  levels: Int,
  take candidate: Entrant<S.Key>,
) -> Entrant<S.Key> {
  from keys, last, candidate

  var best = candidate, next_level_bit = 0
  for level in 0..levels {
    side = bucket >> level
    width = layout.width(level)
    first_bit = next_level_bit + side / 2 * width
    next_level_bit += layout.matches(level) * width
    if side / 2 == layout.matches(level) { continue }

    part = bits.load(workspace, first_bit, width)
    (start, end) = layout.part_range(level, side ^ 1, part)
    challenger = best.position
    best = if layout.part_size(level) == 1 {
      play(keys, last, best, item_at(keys, start))
    } else {
      scan(keys, start, end, last, best)
    }

    offered = layout.part_of(level, side, challenger)
    bits.store(
      edit workspace,
      first_bit,
      width,
      if best.position == challenger { part } else { offered },
    )
  }

  best
}
