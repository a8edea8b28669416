part of tournament

proof fn every_match_is_ready(
  place: Place,
  all: [Int],
  workspace: [u8],
  stage: Stage,
  level: Int,
  side: Int,
) {
  require is_ready(place, all, workspace, stage)
  claim is_match_ready(place, all, workspace, stage, level, side)
}

proof fn nothing_is_built(layout: Layout, all: [Int], workspace: [u8]) {
  spec place = Place { layout, bucket: 0, level: 0 }
  claim is_ready(place, all, workspace, :building)
}

proof fn rival_is_stored(place: Place, all: [Int], workspace: [u8], stage: Stage, higher: Place) {
  require is_ready(place, all, workspace, stage), higher.has_match(), higher.level >= place.level
  require higher.layout == place.layout, higher.bucket == place.bucket
  require stage == :replaying or higher.side() % 2 == 1
  claim has_rival(higher, all, workspace)
}

// The side above has this side's items, and its rival's.
proof fn side_grows(place: Place, all: [Int]) {
  require place.is_valid(), place.level < place.layout.levels

  spec above = place.above()
  spec own = lowest(all, place.start(), place.end())
  claim above.is_valid() and above.start() <= place.start() and place.end() <= above.end()
  claim above.start() <= place.layout.edge(place.level, place.rival())
  claim place.layout.edge(place.level, place.rival() + 1) <= above.end()
  claim if place.has_match() {
    lowest(all, above.start(), above.end())
      == min(own, lowest_on(place.layout, all, place.level, place.rival()))
  } else {
    above.start() == place.start() and above.end() == place.end()
  }

  (layout, level, left) = (place.layout, place.level, 2 * (place.side() / 2))
  place_is_inside(place)
  side_has_edges(layout, level, place.side())
  sides_join(layout, level, place.side() / 2)
  sides_join(layout, level, place.side() / 2 + 1)
}

proof fn going_up(place: Place, all: [Int], before: [u8], after: [u8], stage: Stage) {
  require is_ready(place, all, before, stage), place.is_valid(), place.level < place.layout.levels
  require if place.has_match() { is_played(place, all, before, after) } else { before == after }
  claim is_ready(place.above(), all, after, stage)
  claim place.layout.has_all_changes(before, after)

  layout = place.layout
  place_is_inside(place)
  if place.has_match() { match_has_room(layout, place.level, place.side()) }
  prove every level in 0..layout.levels {
    every side in 0..layout.level(level).last_side + 1 {
      is_match_ready(place.above(), all, after, stage, level, side)
    }
  } by {
    every_match_is_ready(place, all, before, stage, level, side)
    if place.has_match() and layout.has_match(level, side) {
      if level != place.level or side / 2 != place.side() / 2 {
        other_match_is_kept(place, before, after, level, side)
      }
    }
  }
}

proof fn own_part_has_candidate(place: Place, all: [Int], position: Int) {
  require place.has_match(), is_candidate(place, all, position)

  spec part = place.layout.part_of(place.level, place.side(), position)
  claim has_candidate(place.layout, all, place.level, place.side(), part)

  part_has_position(place.layout, place.level, place.side(), position)
}

proof fn rival_is_in_table(place: Place, all: [Int], part: Int) {
  require place.has_match(), has_candidate(place.layout, all, place.level, place.rival(), part)

  spec start = place.layout.part_start(place.level, place.rival(), part)
  claim 0 <= start < place.layout.part_end(place.level, place.rival(), part) <= place.layout.items
}

// The match keeps its part if the challenger wins, and otherwise takes the challenger's.
proof fn playing_settles(place: Place, all: [Int], part: Int, challenger: Int, winner: Int) {
  require place.is_valid(),
    place.has_match(),
    is_candidate(place, all, challenger),
    0 <= winner < all.size
  require has_candidate(place.layout, all, place.level, place.rival(), part)

  spec start = place.layout.part_start(place.level, place.rival(), part)
  spec end = place.layout.part_end(place.level, place.rival(), part)

  require winner == challenger or start <= winner < end
  require all[winner] == min(all[challenger], lowest(all, start, end))

  spec own_part = place.layout.part_of(place.level, place.side(), challenger)
  claim is_settled(place, all, if winner == challenger { part } else { own_part })
  claim is_candidate(place.above(), all, winner)

  side_grows(place, all)
  own_part_has_candidate(place, all, challenger)
}

// The same, where a part is one item and the change is worked out from the two positions.
proof fn playing_one_settles<S: Keys>(
  keys: S,
  last: Item<S.Key>,
  place: Place,
  workspace: [u8],
  challenger: Entrant<S.Key>,
  winner: Entrant<S.Key>,
) {
  require place.is_valid(), place.has_match(), place.layout.level(place.level).part_size == 1
  require is_leading(keys, last, place, challenger),
    has_rival(place, standings(keys, last), workspace)

  spec rival = place.layout.part_start(place.level, place.rival(), place.stored(workspace))

  require is_best_of(keys, last, winner, challenger, rival, rival + 1)

  spec change = bits.low(challenger.position ^ winner.position, place.width())
  claim is_settled(place, standings(keys, last), place.stored(workspace) ^ change)
  claim is_leading(keys, last, place.above(), winner)

  (all, part) = (standings(keys, last), place.stored(workspace))
  best_is_lowest(keys, last, winner, challenger, rival, rival + 1)
  playing_settles(place, all, part, challenger.position, winner.position)
  swapping_positions(place, workspace, challenger.position, winner.position)
}

proof fn next_bucket(place: Place, all: [Int], before: [u8], after: [u8], position: Int) {
  require is_ready(place, all, before, :building), place.is_valid(), is_last_of_side(place)
  require place.has_match(), place.side() % 2 == 0, is_candidate(place, all, position)
  require place.has_only_change(before, after)
  require place.stored(after) == place.layout.part_of(place.level, place.side(), position)

  spec next = Place {
    layout: place.layout,
    bucket: min(place.bucket + 1, place.layout.buckets),
    level: 0,
  }

  claim place.bucket + 1 < place.layout.buckets and is_ready(next, all, after, :building)
  claim place.layout.has_all_changes(before, after)

  layout = place.layout
  place_is_inside(place)
  match_has_room(layout, place.level, place.side())
  own_part_has_candidate(place, all, position)
  prove next.bucket == place.bucket + 1
  prove every level in 0..layout.levels {
    every side in 0..layout.level(level).last_side + 1 {
      is_match_ready(next, all, after, :building, level, side)
    }
  } by {
    every_match_is_ready(place, all, before, :building, level, side)
    if level > place.level {
      routes_merge(place.bucket, next.bucket, place.level + 1, level)
    }

    if layout.has_match(level, side) {
      if level != place.level or side / 2 != place.side() / 2 {
        other_match_is_kept(place, before, after, level, side)
      }
    }
  }
}

proof fn staying_last(place: Place) {
  require place.is_valid(), place.level < place.layout.levels, is_last_of_side(place)
  require place.side() % 2 == 1 or not place.has_match()
  claim is_last_of_side(place.above())
}

// Yielding the winner changes nothing on a side that doesn't have it.
proof fn side_is_kept(
  layout: Layout,
  all: [Int],
  rest: [Int],
  winner: Int,
  level: Int,
  side: Int,
  part: Int,
) {
  require is_yielded(all, rest, winner), layout.items == all.size, 0 <= level <= layout.levels
  claim if side == side_at(layout.place_of(winner).bucket, level) {
    lowest_on(layout, all, level, side) == all[winner]
  } else {
    lowest_on(layout, all, level, side) > all[winner]
      and lowest_on(layout, rest, level, side) == lowest_on(layout, all, level, side)
      and if has_candidate(layout, all, level, side, part) {
        has_candidate(layout, rest, level, side, part)
      }
  }

  one_side_has_position(layout, winner, level, side)
}

// Each match that the winner won names the side that it beat, so it's ready to be replayed.
proof fn yielding(
  place: Place,
  all: [Int],
  rest: [Int],
  workspace: [u8],
  stage: Stage,
  winner: Int,
) {
  require is_ready(place, all, workspace, stage), place.is_valid(), place.layout.items == all.size
  require stage == :replaying
    or (place.level == place.layout.levels and place.bucket == place.layout.buckets - 1)
  require is_yielded(all, rest, winner), place.has_position(winner)

  spec next = place.layout.place_of(winner)
  claim is_ready(next, rest, workspace, :replaying)

  layout = place.layout
  one_side_has_position(layout, winner, place.level, place.side())
  prove every level in 0..layout.levels {
    every side in 0..layout.level(level).last_side + 1 {
      is_match_ready(next, rest, workspace, :replaying, level, side)
    }
  } by {
    every_match_is_ready(place, all, workspace, stage, level, side)
    place_is_inside(Place { ..place, level })
    if level >= place.level { routes_merge(place.bucket, next.bucket, place.level, level) }
    part = layout.stored(workspace, level, side)
    side_is_kept(layout, all, rest, winner, level, side, part)
    side_is_kept(layout, all, rest, winner, level, rival_of(side), part)
  }
}

// A candidate has won once it's at the top, or if it ties with the last item and shares its side.
proof fn winning<S: Keys>(
  keys: S,
  last: Item<S.Key>,
  place: Place,
  workspace: [u8],
  stage: Stage,
  best: Entrant<S.Key>,
) {
  require is_ready(place, standings(keys, last), workspace, stage),
    place.is_valid(),
    is_leading(keys, last, place, best)
  require stage == :replaying or (place.level == place.layout.levels and is_last_of_side(place))
  require place.level == place.layout.levels
    or (ties_with(keys, best, last) and place.start() <= last.position)
  claim is_next(keys, last, best.found())
  claim if best.is_pending { is_won_by(keys, place.layout, workspace, best.position) }

  all = standings(keys, last)
  place_is_inside(place)
  side_has_edges(place.layout, place.level, place.side())
  if place.level < place.layout.levels {
    tie_is_lowest(keys, last, best, place.start(), place.end())
  }

  lowest_is_next(keys, last, best)
  if best.is_pending {
    yielding(
      place,
      all,
      standings(keys, item_of(keys, best.position)),
      workspace,
      stage,
      best.position,
    )
  }
}

// Going up past levels that have no match changes nothing.
proof fn skipping_up(place: Place) {
  require place.is_valid()
  decreases 64 - place.level
  claim next_match(place).start() == place.start() and next_match(place).end() == place.end()

  if place.level < place.layout.levels and not place.has_match() {
    side_grows(place, [])
    skipping_up(place.above())
  }
}

proof fn skipping_stays_ready(place: Place, all: [Int], workspace: [u8]) {
  require place.is_valid(), is_ready(place, all, workspace, :replaying)
  decreases 64 - place.level
  claim is_ready(next_match(place), all, workspace, :replaying)

  if place.level < place.layout.levels and not place.has_match() {
    skipping_stays_ready(place.above(), all, workspace)
  }
}

proof fn batch_is_decided(origin: Batch, all: [Int], batch: [Match]) {
  require origin.is_ready(all)
  require every i in 0..batch.size { batch[i].is_decided(origin.place(i), all, origin.workspace) }
  claim origin.has_fields(batch) and origin.is_decided(Standings { all }, batch)
}

proof fn writing_a_match(origin: Batch, batch: [Match], at: Int, before: [u8], after: [u8]) {
  require origin.first.is_valid(), origin.has_fields(batch), 0 <= at < batch.size
  require origin.is_written(batch, at, before)
  require bits.is_flipped(before, after, batch[at].field, batch[at].position)
  claim origin.is_written(batch, at + 1, after)

  (layout, place) = (origin.first.layout, origin.place(at))
  match_has_room(layout, place.level, place.side())
  levels_are_in_order(layout, place.level + 1, origin.place(at + 1).level)
  written = layout.level(place.level).first_bit
  bits.other_field_is_kept(origin.workspace, before, 0, written, place.first_bit(), place.width())
  unfold layout.stored(origin.workspace, place.level, place.side())
  prove every order: Standings {
    if origin.is_decided(order, batch) {
      is_ready(origin.place(at + 1), order.all, after, :replaying)
    }
  } by {
    unfold batch[at].is_decided(place, order.all, origin.workspace)
    going_up(place, order.all, before, after, :replaying)
    skipping_stays_ready(place.above(), order.all, after)
  }
}

proof fn batch_is_written(origin: Batch, all: [Int], batch: [Match], workspace: [u8]) {
  require origin.first.is_valid(), origin.is_decided(Standings { all }, batch)
  require origin.is_written(batch, batch.size, workspace)
  claim is_ready(origin.place(batch.size), all, workspace, :replaying)
  claim origin.first.layout.has_all_changes(origin.workspace, workspace)

  levels_are_in_order(
    origin.first.layout,
    origin.place(batch.size).level,
    origin.first.layout.levels,
  )
}

proof fn copying<S: Keys>(keys: S, layout: Layout, from: [u8], to: [u8], winner: Int) {
  require is_won_by(keys, layout, from, winner), bits.agree_below(from, to, 8 * layout.used_bytes())
  claim is_won_by(keys, layout, to, winner)

  copying_stays_ready(layout.place_of(winner), standings(keys, item_of(keys, winner)), from, to)
}

proof fn copying_stays_ready(place: Place, all: [Int], from: [u8], to: [u8]) {
  require is_ready(place, all, from, :replaying),
    bits.agree_below(from, to, 8 * place.layout.used_bytes())
  claim is_ready(place, all, to, :replaying)

  layout = place.layout
  prove every level in 0..layout.levels {
    every side in 0..layout.level(level).last_side + 1 {
      is_match_ready(place, all, to, :replaying, level, side)
    }
  } by {
    if layout.has_match(level, side) { match_is_copied(layout, from, to, level, side) }
  }
}
