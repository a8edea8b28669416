// A tournament between the buckets' candidates, which finds the item that follows a given one.
//
// Each match stores which part of the losing side has that side's candidate. It needn't say which
// side lost, since a match is only replayed after its winner has been yielded, and the loser is on
// the other side from that. If the loser has no pending items, any of its parts will do, as a scan
// of it finds nothing.

import ./bits
import ./layout {
  Layout, Route, Rung, edges_rise, levels_are_in_order, match_has_room, match_is_copied,
  one_side_has_position, other_match_is_kept, part_has_position, rival_of, route_has_position,
  routes_merge, rung_goes_up, rung_is_inside, side_at, side_has_edges, sides_join,
  swapping_positions,
}
import ./search {
  Entrant, Item, Keys, is_best_of, is_next, is_real, item_at, item_of, nobody, play, scan,
  scan_for_tie, scan_short, ties_with,
}
import ./standings {
  best_is_lowest, is_honest, is_yielded, lowest, lowest_is_kept, lowest_is_next, lowest_joins,
  standings, standings_are_in_order, tie_is_lowest,
}

part bracket, proofs/tournament

// A bucket of up to this many items is quickest to scan whole, without branches. In a run of ties,
// stopping at the next one pays sooner.
const short_bucket = 32
const short_bucket_in_ties = 8

// A position that won, and whether its key is the same as the last item's. If so, the next item's
// probably is too.
pub data Winner { position: Size, is_tie: Bool }

// Plays every match, and returns the item that follows `last`. It doesn't matter what the workspace
// holds.
internal fn build<S: Keys>(keys: S, layout: Layout, edit workspace: [u8], last: Size) -> Winner? {
  proved require last < keys.size() == layout.items and layout.used_bytes() <= workspace.size
  claim is_outcome(keys, layout, workspace, last, result)
  claim layout.has_all_changes(old workspace, workspace)

  spec var played = workspace
  next = bits.as_words(edit workspace, (edit words) => {
    found = play_all(keys, layout, edit words, last)
    spec played = words
    found
  })

  proof if next is some(found) { copying(keys, layout, played, workspace, found.position) }
  next
}

// Returns the item that follows `winner`, which has to be what the previous call returned for this
// workspace.
internal inline fn advance<S: Keys>(
  keys: S,
  layout: Layout,
  edit workspace: [u8],
  winner: Winner,
) -> Winner? {
  proved require keys.size() == layout.items and layout.used_bytes() <= workspace.size
  proved require is_won_by(keys, layout, workspace, winner.position)
  claim is_outcome(keys, layout, workspace, winner.position, result)
  claim layout.has_all_changes(old workspace, workspace)

  spec var played = workspace
  next = bits.as_words(edit workspace, (edit words) => {
    proof copying(keys, layout, played, words, winner.position)
    found = replace_winner(keys, layout, edit words, winner)
    spec played = words
    found
  })

  proof if next is some(found) { copying(keys, layout, played, workspace, found.position) }
  next
}

fn play_all<S: Keys>(keys: S, layout: Layout, edit workspace: [u8], after: Size) -> Winner? {
  proved require after < keys.size() == layout.items and layout.fits_words(workspace)
  claim is_outcome(keys, layout, workspace, after, result)
  claim layout.has_all_changes(old workspace, workspace)

  last = item_at(keys, after)
  spec all = standings(keys, last)
  proof nothing_is_built(layout, all, workspace)
  var bucket: Size = 0
  while bucket < layout.buckets {
    invariant bucket < layout.buckets and layout.has_all_changes(old workspace, workspace)
    invariant is_ready(Rung { layout, bucket, level: 0 }, all, workspace, :building)
    decreases layout.buckets - bucket

    (start, end) = layout.bucket_range(bucket)
    var best = if layout.bucket_size <= short_bucket {
      scan_short(keys, start, end, last)
    } else {
      scan(keys, start, end, last, nobody(start, last))
    }

    // A bucket's candidate goes up until it meets a side that's still to be scanned, and waits in
    // that match's own bits. So the winners of finished sides need no stack.
    var route = layout.route(bucket)
    proof {
      best_is_lowest(keys, last, best, nobody(start, last), start, end)
      rung_is_inside(route.rung)
      side_has_edges(layout, 0, bucket)
    }

    while route.side & 1 == 1 or not route.has_match() {
      invariant route.is_sound() and route.rung.layout == layout and route.rung.bucket == bucket
      invariant is_last_of_side(route.rung) and is_leading(keys, last, route.rung, best)
      invariant is_ready(route.rung, all, workspace, :building)
      invariant layout.has_all_changes(old workspace, workspace)
      decreases route.last_side

      if route.is_at_top() {
        proof winning(keys, last, route.rung, workspace, :building, best)
        return declare(keys, best, last)
      }

      spec before = workspace
      proof side_grows(route.rung, all)
      if route.has_match() {
        proof rival_is_stored(route.rung, all, workspace, :building, route.rung)
        best = if route.part_size == 1 {
          replay_exact(keys, edit workspace, route, last, best)
        } else {
          replay(keys, edit workspace, route, last, best)
        }
      }

      proof going_up(route.rung, all, before, workspace, :building)
      proof staying_last(route.rung)
      route.go_up()
    }

    spec before = workspace
    route.store(edit workspace, best.position)
    proof next_bucket(route.rung, all, before, workspace, best.position)
    bucket += 1
  }

  // The last bucket's candidate has no side to wait for, so it has reached the top.
  never
}

// Finds the next candidate of the winner's bucket, and takes it up through the winner's matches.
fn replace_winner<S: Keys>(
  keys: S,
  layout: Layout,
  edit workspace: [u8],
  winner: Winner,
) -> Winner? {
  proved require keys.size() == layout.items and layout.fits_words(workspace)
  proved require is_won_by(keys, layout, workspace, winner.position)
  claim is_outcome(keys, layout, workspace, winner.position, result)
  claim layout.has_all_changes(old workspace, workspace)

  last = item_at(keys, winner.position)
  bucket = winner.position / layout.bucket_size
  spec foot = layout.rung_of(winner.position)
  proof rung_is_inside(foot)
  best = rescan_bucket(keys, layout, bucket, last, winner.is_tie)
  if has_won_early(keys, best, last, winner.is_tie) {
    proof winning(keys, last, foot, workspace, :replaying, best)
    return declare(keys, best, last)
  }

  declare(keys, climb(keys, layout, edit workspace, bucket, last, best, winner.is_tie), last)
}

// A tie that leads the last item's side wins all the other matches that the last item did, and
// against the same losers. Asking costs a comparison, so it's only done in a run of ties.
inline fn has_won_early<S: Keys>(
  keys: S,
  best: Entrant<S.Key>,
  last: Item<S.Key>,
  is_in_ties: Bool,
) -> Bool {
  is_in_ties and ties_with(keys, best, last)
}

// Returns the candidate of the bucket that has the last item.
inline fn rescan_bucket<S: Keys>(
  keys: S,
  layout: Layout,
  bucket: Size,
  last: Item<S.Key>,
  is_in_ties: Bool,
) -> Entrant<S.Key> {
  from keys, last
  spec foot = layout.rung_of(last.position)
  proved require keys.size() == layout.items and is_real(keys, last) and bucket == foot.bucket
  claim foot.has_position(last.position) and is_leading(keys, last, foot, result)

  proof rung_is_inside(foot)
  (start, end) = layout.bucket_range(bucket)
  if layout.bucket_size <= (if is_in_ties { short_bucket_in_ties } else { short_bucket }) {
    whole = scan_short(keys, start, end, last)
    proof best_is_lowest(keys, last, whole, nobody(start, last), start, end)
    return whole
  }

  // The last item's ties are stored after it, so that part comes first.
  later = if is_in_ties {
    scan_for_tie(keys, end, last)
  } else {
    scan(keys, last.position + 1, end, last, nobody(last.position, last))
  }

  proof best_is_lowest(keys, last, later, nobody(last.position, last), last.position + 1, end)
  proof standings_are_in_order(keys, last, last.position, later.position)
  if has_won_early(keys, later, last, is_in_ties) {
    proof tie_is_lowest(keys, last, later, last.position + 1, end)
    return later
  }

  spec to_beat = later
  best = scan(keys, start, last.position, last, later)
  proof best_is_lowest(keys, last, best, to_beat, start, last.position)
  best
}

// Replays the matches above the last item's bucket, and returns their new winner.
inline fn climb<S: Keys>(
  keys: S,
  layout: Layout,
  edit workspace: [u8],
  bucket: Size,
  last: Item<S.Key>,
  take candidate: Entrant<S.Key>,
  is_in_ties: Bool,
) -> Entrant<S.Key> {
  from keys, last, candidate
  spec foot = Rung { layout, bucket, level: 0 }
  proved require bucket < layout.buckets and layout.fits_words(workspace)
  proved require foot.start() <= last.position and is_leading(keys, last, foot, candidate)
  proved require is_ready(foot, standings(keys, last), workspace, :replaying)
  claim is_next(keys, last, result.found()) and is_honest(keys, last, result)
  claim if result.is_pending { is_won_by(keys, layout, workspace, result.position) }
  claim layout.has_all_changes(old workspace, workspace)

  var best = candidate, route = layout.route(bucket)
  proof skipping_up(foot)
  proof skipping_stays_ready(foot, standings(keys, last), workspace)
  while not route.is_at_top() {
    invariant route.rung.layout == layout and is_climbing(keys, last, route, workspace, best)
    invariant layout.has_all_changes(old workspace, workspace)
    decreases route.last_side

    best = if route.part_size > 1 {
      climb_level(keys, edit workspace, edit route, last, best)
    } else {
      climb_batch(keys, edit workspace, edit route, last, best, is_in_ties)
    }

    if has_won_early(keys, best, last, is_in_ties) { break }
  }

  proof winning(keys, last, next_match(route.rung), workspace, :replaying, best)
  best
}

// Goes up one level, and returns the candidate of the side that it gets to.
inline fn climb_level<S: Keys>(
  keys: S,
  edit workspace: [u8],
  edit route: Route,
  last: Item<S.Key>,
  take candidate: Entrant<S.Key>,
) -> Entrant<S.Key> {
  from keys, last, candidate
  proved require is_climbing(keys, last, route, workspace, candidate)
  proved require route.last_side > 0 and route.part_size > 1
  claim is_climbing(keys, last, route, workspace, result)
  claim has_climbed(old route, route, old workspace, workspace)

  spec (all, rung, before) = (standings(keys, last), route.rung, workspace)
  var best = candidate
  proof rung_is_inside(rung)
  proof unfold next_match(rung)
  proof skipping_up(rung)
  proof side_grows(rung, all)
  if route.has_match() {
    proof rival_is_stored(rung, all, workspace, :replaying, rung)
    best = replay(keys, edit workspace, route, last, best)
    proof going_up(rung, all, before, workspace, :replaying)
    proof skipping_stays_ready(rung.above(), all, workspace)
  }

  proof skipping_up(rung.above())
  route.go_up()
  best
}

// Goes up several levels, where a part is one item. The matches near the top share bytes, and
// reading one just after writing another would stall the processor, so a batch of them is read
// before any is written.
inline fn climb_batch<S: Keys>(
  keys: S,
  edit workspace: [u8],
  edit route: Route,
  last: Item<S.Key>,
  take candidate: Entrant<S.Key>,
  is_in_ties: Bool,
) -> Entrant<S.Key> {
  from keys, last, candidate
  proved require is_climbing(keys, last, route, workspace, candidate)
  proved require route.last_side > 0 and route.part_size == 1
  claim is_climbing(keys, last, route, workspace, result)
  claim has_climbed(old route, route, old workspace, workspace)

  var batch = [Match { field: bits.Field {}, position: 0 }; max_batch]
  batch_size = if is_in_ties { batch_in_ties } else { max_batch }
  origin: ProofOnly<Batch> = proof_only(Batch { first: next_match(route.rung), workspace })
  count = read_matches(workspace, edit route, edit batch[..batch_size])
  best = play_matches(keys, edit batch[..count], last, candidate, origin)
  write_matches(edit workspace, batch[..count], origin)
  proof batch_is_written(origin, standings(keys, last), batch[..count], workspace)
  best
}

inline fn declare<S: Keys>(keys: S, best: Entrant<S.Key>, last: Item<S.Key>) -> Winner? {
  Winner { position: try best.found(), is_tie: ties_with(keys, best, last) }
}

// Plays a side's candidate against the other side's, and returns the winner.
inline fn replay<S: Keys>(
  keys: S,
  edit workspace: [u8],
  route: Route,
  last: Item<S.Key>,
  take candidate: Entrant<S.Key>,
) -> Entrant<S.Key> {
  from keys, last, candidate
  proved require can_play(keys, last, route, workspace, candidate) and route.part_size > 1
  claim is_leading(keys, last, route.rung.above(), result)
  claim is_played(route.rung, standings(keys, last), old workspace, workspace)

  spec all = standings(keys, last)
  spec entered = candidate
  challenger = candidate.position
  field = route.field(workspace)
  part = field.load(workspace)
  proof unfold route.rung.layout.stored(workspace, route.rung.level, route.rung.side())
  proof rival_is_in_table(route.rung, all, part)
  (start, end) = route.rival_range(part, keys.size())
  winner = scan(keys, start, end, last, candidate)
  proof best_is_lowest(keys, last, winner, entered, start, end)
  proof playing_settles(route.rung, all, part, challenger, winner.position)
  if winner.position != challenger {
    own_part = route.part_of(challenger)
    proof bits.flipping_the_difference(part, own_part, route.width)
    field.flip(edit workspace, part ^ own_part)
    proof unfold route.rung.layout.stored(workspace, route.rung.level, route.rung.side())
  }

  winner
}

// The same, where a part is one item.
fn replay_exact<S: Keys>(
  keys: S,
  edit workspace: [u8],
  route: Route,
  last: Item<S.Key>,
  take candidate: Entrant<S.Key>,
) -> Entrant<S.Key> {
  from keys, last, candidate
  proved require can_play(keys, last, route, workspace, candidate) and route.part_size == 1
  claim is_leading(keys, last, route.rung.above(), result)
  claim is_played(route.rung, standings(keys, last), old workspace, workspace)

  spec entered = candidate
  proof unfold route.rung.layout.stored(workspace, route.rung.level, route.rung.side())
  challenger = candidate.position
  field = route.field(workspace)
  winner = play(keys, last, candidate, item_at(keys, route.rival_at(field.load(workspace))))
  proof playing_one_settles(keys, last, route.rung, workspace, entered, winner)
  field.flip(edit workspace, challenger ^ winner.position)
  proof unfold route.rung.layout.stored(workspace, route.rung.level, route.rung.side())
  winner
}

// A match whose parts are single items. `position` is its loser's when it's read. Once it has been
// played, it's the bits in which the new loser's position differs from that.
data Match { field: bits.Field, position: Int }

// In a run of ties, one of the first few matches usually settles it.
const max_batch = 12
const batch_in_ties = 4

// Goes up the route until the batch is full, and returns how many matches it met.
simd fn read_matches(workspace: [u8], edit route: Route, edit batch: [Match]) -> Size {
  require workspace.size >= 8, route.last_side > 0, batch.size > 0
  proved require route.is_sound() and route.part_size == 1
  proved require route.rung.layout.fits_words(workspace)
  spec first = next_match((old route).rung)
  claim route.last_side < old route.last_side
  claim route.is_sound() and route.part_size == 1
  claim result <= batch.size and next_match(route.rung) == nth_match(first, result)
  claim every i in 0..result { batch[i].is_read(nth_match(first, i), workspace) }

  var count: Size = 0, here = copy route
  while count < batch.size and not here.is_at_top() {
    invariant next_match(here.rung) == nth_match(first, count)
    invariant every i in 0..count { batch[i].is_read(nth_match(first, i), workspace) }
    decreases here.last_side

    if here.has_match() {
      field = here.field(workspace)
      batch[count] = Match { field, position: here.rival_at(field.load(workspace)) }
      proof {
        unfold here.rung.layout.stored(workspace, here.rung.level, here.rung.side())
      }

      count += 1
    }

    here.go_up_exact()
  }

  route = here
  count
}

fn play_matches<S: Keys>(
  keys: S,
  edit batch: [Match],
  last: Item<S.Key>,
  take candidate: Entrant<S.Key>,
  origin: ProofOnly<Batch>,
) -> Entrant<S.Key> {
  from keys, last, candidate
  spec all = standings(keys, last)
  proved require origin.is_ready(all) and is_leading(keys, last, origin.first, candidate)
  proved require every i in 0..batch.size { batch[i].is_read(origin.rung(i), origin.workspace) }
  claim is_leading(keys, last, origin.rung(batch.size), result)
  claim origin.rung(batch.size).start() <= origin.first.start()
  claim origin.has_fields(batch) and origin.is_decided(Standings { all }, batch)

  var best = candidate
  for at, edit entry in batch {
    spec rung = origin.rung(at)

    invariant is_leading(keys, last, rung, best) and rung.start() <= origin.first.start()

    spec entered = best
    proof {
      prove entry.is_read(rung, origin.workspace)
      rival_is_stored(origin.first, all, origin.workspace, :replaying, rung)
      side_grows(rung, all)
      skipping_up(rung.above())
      unfold nth_match(origin.first, at + 1)
    }

    challenger = best.position
    best = play(keys, last, best, item_at(keys, entry.position))
    proof playing_one_settles(keys, last, rung, origin.workspace, entered, best)

    // In an upset, the old loser and the challenger change places. Otherwise this is 0.
    entry.position = challenger ^ best.position
    prove entry.is_decided(rung, all, origin.workspace)
  }

  proof batch_is_decided(origin, all, batch)
  best
}

simd fn write_matches(edit workspace: [u8], batch: [Match], origin: ProofOnly<Batch>) {
  require workspace.size >= 8
  proved require origin.first.is_valid()
    and origin.workspace == workspace
    and origin.has_fields(batch)
  claim origin.is_written(batch, batch.size, workspace)

  for at, entry in batch {
    // Each write settles one more match, and leaves those above it as they were read.
    invariant origin.is_written(batch, at, workspace)

    spec before = workspace
    entry.field.flip(edit workspace, entry.position)
    proof writing_a_match(origin, batch, at, before, workspace)
  }
}
