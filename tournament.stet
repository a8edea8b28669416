// A tournament between the buckets' candidates, which finds the item that follows a given one.
//
// Each match stores which part of the losing side has that side's candidate. It needn't say which
// side lost, since a match is only replayed after its winner has been yielded, and the loser is on
// the other side from that. If the loser has no pending items, any of its parts will do, as a scan
// of it finds nothing.

import ./bits
import ./layout { Layout, Route }
import ./search {
  Entrant, Item, Keys, comes_after, item_at, may_win, nobody, play, scan, scan_for_tie, scan_short,
  ties_with,
}

// A bucket of up to this many items is quickest to scan whole, without branches. In a run of ties,
// stopping at the next one pays sooner.
const short_bucket = 32
const short_bucket_in_ties = 8

// A position that won, and whether its key is the same as the last item's. If so, the next item's
// probably is too.
pub data Winner { position: Size, is_tie: Bool }

// Plays every match, and returns the item that follows `last`. It doesn't matter what the workspace
// holds.
pub fn build<S: Keys>(keys: S, layout: Layout, edit workspace: [u8], last: Size) -> Winner? {
  claim if result is some(next) { comes_after(keys, last, next.position) }

  bits.as_words(edit workspace, (edit words) => play_all(keys, layout, edit words, last))
}

// Returns the item that follows `winner`, which has to be what the previous call returned for this
// workspace.
pub inline fn advance<S: Keys>(
  keys: S,
  layout: Layout,
  edit workspace: [u8],
  winner: Winner,
) -> Winner? {
  claim if result is some(next) { comes_after(keys, winner.position, next.position) }

  bits.as_words(edit workspace, (edit words) => replace_winner(keys, layout, edit words, winner))
}

fn play_all<S: Keys>(keys: S, layout: Layout, edit workspace: [u8], after: Size) -> Winner? {
  claim if result is some(next) { comes_after(keys, after, next.position) }

  last = item_at(keys, after)
  var bucket = 0
  loop {
    (start, end) = layout.bucket_range(bucket)
    var best = if layout.bucket_size <= short_bucket {
      scan_short(keys, start, end, last)
    } else {
      scan(keys, start, end, last, nobody(start, last))
    }

    // A bucket's candidate goes up until it meets a side that's still to be scanned, and waits in
    // that match's own bits. So the winners of finished sides need no stack.
    var route = layout.route(bucket)
    while route.side & 1 == 1 or not route.has_match() {
      if route.is_at_top() { return declare(keys, best, last) }
      if route.has_match() {
        best = if route.part_size == 1 {
          replay_exact(keys, edit workspace, route, last, best)
        } else {
          replay(keys, edit workspace, route, last, best)
        }
      }

      route.go_up()
    }

    bits.store(edit workspace, route.first_bit(), route.width, route.part_of(best.position))
    bucket += 1
  }
}

fn replace_winner<S: Keys>(
  keys: S,
  layout: Layout,
  edit workspace: [u8],
  winner: Winner,
) -> Winner? {
  claim if result is some(next) { comes_after(keys, winner.position, next.position) }

  last = item_at(keys, winner.position)
  bucket = winner.position / layout.bucket_size
  (start, end) = layout.bucket_range(bucket)
  is_short = layout.bucket_size <= (if winner.is_tie { short_bucket_in_ties } else { short_bucket })
  var best = if is_short {
    scan_short(keys, start, end, last)
  } else if winner.is_tie {
    scan_for_tie(keys, end, last)
  } else {
    scan(keys, last.position + 1, end, last, nobody(last.position, last))
  }

  // A tie that has got this far wins all the other matches that the last item did, and against the
  // same losers. Asking costs a comparison, so it's only done in a run of ties.
  if winner.is_tie and ties_with(keys, best, last) { return declare(keys, best, last) }
  if not is_short { best = scan(keys, start, last.position, last, best) }

  var route = layout.route(bucket)
  while route.part_size > 1 and not route.is_at_top() {
    invariant may_win(keys, best, last)

    if route.has_match() { best = replay(keys, edit workspace, route, last, best) }
    if winner.is_tie and ties_with(keys, best, last) { return declare(keys, best, last) }
    route.go_up()
  }

  // From here up, a part is one item. The matches near the top share bytes, and reading one just
  // after writing another would stall the processor, so several are read before any is written.
  var batch = [Match { field: bits.Field {}, position: 0 }; max_batch]
  batch_size = if winner.is_tie { batch_in_ties } else { max_batch }
  while not route.is_at_top() {
    count = read_matches(workspace, edit route, edit batch[..batch_size])
    best = play_matches(keys, edit batch[..count], last, best)
    write_matches(edit workspace, batch[..count])
    if winner.is_tie and ties_with(keys, best, last) { break }
  }

  declare(keys, best, last)
}

inline fn declare<S: Keys>(keys: S, best: Entrant<S.Key>, last: Item<S.Key>) -> Winner? {
  Winner { position: try best.found(), is_tie: ties_with(keys, best, last) }
}

// Plays a side's candidate against the other side's, and returns the winner.
inline fn replay<S: Keys>(
  keys: S,
  edit workspace: [u8],
  route: Route,
  last: Item<S.Key>,
  take candidate: Entrant<S.Key>,
) -> Entrant<S.Key> {
  from keys, last, candidate
  proved require may_win(keys, candidate, last)
  claim may_win(keys, result, last)

  challenger = candidate.position
  field = route.field(workspace)
  part = field.load(workspace)
  (start, end) = route.rival_range(part, keys.size())
  winner = scan(keys, start, end, last, candidate)
  if winner.position != challenger { field.flip(edit workspace, part ^ route.part_of(challenger)) }

  winner
}

// The same, where a part is one item.
fn replay_exact<S: Keys>(
  keys: S,
  edit workspace: [u8],
  route: Route,
  last: Item<S.Key>,
  take candidate: Entrant<S.Key>,
) -> Entrant<S.Key> {
  from keys, last, candidate
  proved require may_win(keys, candidate, last)
  claim may_win(keys, result, last)

  challenger = candidate.position
  field = route.field(workspace)
  winner = play(keys, last, candidate, item_at(keys, route.rival_at(field.load(workspace))))
  field.flip(edit workspace, challenger ^ winner.position)
  winner
}

// A match whose parts are single items. `position` is its loser's when it's read. Once it has been
// played, it's the bits in which the new loser's position differs from that.
data Match { field: bits.Field, position: Int }

// In a run of ties, one of the first few matches usually settles it.
const max_batch = 12
const batch_in_ties = 4

// Goes up the route until the batch is full, and returns how many matches it met.
simd fn read_matches(workspace: [u8], edit route: Route, edit batch: [Match]) -> Size {
  require workspace.size >= 8

  var count: Size = 0, here = copy route
  while count < batch.size and not here.is_at_top() {
    if here.has_match() {
      field = here.field(workspace)
      batch[count] = Match { field, position: here.rival_at(field.load(workspace)) }
      count += 1
    }

    here.go_up_exact()
  }

  route = here
  count
}

fn play_matches<S: Keys>(
  keys: S,
  edit batch: [Match],
  last: Item<S.Key>,
  take candidate: Entrant<S.Key>,
) -> Entrant<S.Key> {
  from keys, last, candidate
  proved require may_win(keys, candidate, last)
  claim may_win(keys, result, last)

  var best = candidate
  for edit entry in batch {
    challenger = best.position
    best = play(keys, last, best, item_at(keys, entry.position))

    // In an upset, the old loser and the challenger change places. Otherwise this is 0.
    entry.position = challenger ^ best.position
  }

  best
}

simd fn write_matches(edit workspace: [u8], batch: [Match]) {
  require workspace.size >= 8

  for entry in batch { entry.field.flip(edit workspace, entry.position) }
}
