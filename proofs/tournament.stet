part of tournament

proof fn every_match_is_ready(
  rung: Rung,
  all: [Int],
  workspace: [u8],
  stage: Stage,
  level: Int,
  side: Int,
) {
  require is_ready(rung, all, workspace, stage)
  claim is_match_ready(rung, all, workspace, stage, level, side)
}

proof fn nothing_is_built(layout: Layout, all: [Int], workspace: [u8]) {
  spec rung = Rung { layout, bucket: 0, level: 0 }
  claim is_ready(rung, all, workspace, :building)
}

proof fn rival_is_stored(rung: Rung, all: [Int], workspace: [u8], stage: Stage, higher: Rung) {
  require is_ready(rung, all, workspace, stage), higher.has_match(), higher.level >= rung.level
  require higher.layout == rung.layout, higher.bucket == rung.bucket
  require stage == :replaying or higher.side() % 2 == 1
  claim has_rival(higher, all, workspace)
}

// The side above has this side's items, and its rival's.
proof fn side_grows(rung: Rung, all: [Int]) {
  require rung.is_valid(), rung.level < rung.layout.levels

  spec above = rung.above()
  spec own = lowest(all, rung.start(), rung.end())
  claim above.is_valid() and above.start() <= rung.start() and rung.end() <= above.end()
  claim above.start() <= rung.layout.edge(rung.level, rung.rival())
  claim rung.layout.edge(rung.level, rung.rival() + 1) <= above.end()
  claim if rung.has_match() {
    lowest(all, above.start(), above.end())
      == min(own, lowest_on(rung.layout, all, rung.level, rung.rival()))
  } else {
    above.start() == rung.start() and above.end() == rung.end()
  }

  (layout, level, left) = (rung.layout, rung.level, 2 * (rung.side() / 2))
  rung_is_inside(rung)
  side_has_edges(layout, level, rung.side())
  sides_join(layout, level, rung.side() / 2)
  sides_join(layout, level, rung.side() / 2 + 1)
}

proof fn going_up(rung: Rung, all: [Int], before: [u8], after: [u8], stage: Stage) {
  require is_ready(rung, all, before, stage), rung.is_valid(), rung.level < rung.layout.levels
  require if rung.has_match() { is_played(rung, all, before, after) } else { before == after }
  claim is_ready(rung.above(), all, after, stage)
  claim rung.layout.has_all_changes(before, after)

  layout = rung.layout
  rung_is_inside(rung)
  if rung.has_match() { match_has_room(layout, rung.level, rung.side()) }
  prove every level in 0..layout.levels {
    every side in 0..layout.level(level).last_side + 1 {
      is_match_ready(rung.above(), all, after, stage, level, side)
    }
  } by {
    every_match_is_ready(rung, all, before, stage, level, side)
    if rung.has_match() and layout.has_match(level, side) {
      if level != rung.level or side / 2 != rung.side() / 2 {
        other_match_is_kept(rung, before, after, level, side)
      }
    }
  }
}

proof fn own_part_has_candidate(rung: Rung, all: [Int], position: Int) {
  require rung.has_match(), is_candidate(rung, all, position)

  spec part = rung.layout.part_of(rung.level, rung.side(), position)
  claim has_candidate(rung.layout, all, rung.level, rung.side(), part)

  part_has_position(rung.layout, rung.level, rung.side(), position)
}

proof fn rival_is_in_table(rung: Rung, all: [Int], part: Int) {
  require rung.has_match(), has_candidate(rung.layout, all, rung.level, rung.rival(), part)

  spec start = rung.layout.part_start(rung.level, rung.rival(), part)
  claim 0 <= start < rung.layout.part_end(rung.level, rung.rival(), part) <= rung.layout.items
}

// The match keeps its part if the challenger wins, and otherwise takes the challenger's.
proof fn playing_settles(rung: Rung, all: [Int], part: Int, challenger: Int, winner: Int) {
  require rung.is_valid(),
    rung.has_match(),
    is_candidate(rung, all, challenger),
    0 <= winner < all.size
  require has_candidate(rung.layout, all, rung.level, rung.rival(), part)

  spec start = rung.layout.part_start(rung.level, rung.rival(), part)
  spec end = rung.layout.part_end(rung.level, rung.rival(), part)

  require winner == challenger or start <= winner < end
  require all[winner] == min(all[challenger], lowest(all, start, end))

  spec own_part = rung.layout.part_of(rung.level, rung.side(), challenger)
  claim is_settled(rung, all, if winner == challenger { part } else { own_part })
  claim is_candidate(rung.above(), all, winner)

  side_grows(rung, all)
  own_part_has_candidate(rung, all, challenger)
}

// The same, where a part is one item and the change is worked out from the two positions.
proof fn playing_one_settles<S: Keys>(
  keys: S,
  last: Item<S.Key>,
  rung: Rung,
  workspace: [u8],
  challenger: Entrant<S.Key>,
  winner: Entrant<S.Key>,
) {
  require rung.is_valid(), rung.has_match(), rung.layout.level(rung.level).part_size == 1
  require is_leading(keys, last, rung, challenger),
    has_rival(rung, standings(keys, last), workspace)

  spec rival = rung.layout.part_start(rung.level, rung.rival(), rung.stored(workspace))

  require is_best_of(keys, last, winner, challenger, rival, rival + 1)

  spec change = bits.low(challenger.position ^ winner.position, rung.width())
  claim is_settled(rung, standings(keys, last), rung.stored(workspace) ^ change)
  claim is_leading(keys, last, rung.above(), winner)

  (all, part) = (standings(keys, last), rung.stored(workspace))
  best_is_lowest(keys, last, winner, challenger, rival, rival + 1)
  playing_settles(rung, all, part, challenger.position, winner.position)
  swapping_positions(rung, workspace, challenger.position, winner.position)
}

proof fn next_bucket(rung: Rung, all: [Int], before: [u8], after: [u8], position: Int) {
  require is_ready(rung, all, before, :building), rung.is_valid(), is_last_of_side(rung)
  require rung.has_match(), rung.side() % 2 == 0, is_candidate(rung, all, position)
  require rung.has_only_change(before, after)
  require rung.stored(after) == rung.layout.part_of(rung.level, rung.side(), position)

  spec next = Rung {
    layout: rung.layout,
    bucket: min(rung.bucket + 1, rung.layout.buckets),
    level: 0,
  }

  claim rung.bucket + 1 < rung.layout.buckets and is_ready(next, all, after, :building)
  claim rung.layout.has_all_changes(before, after)

  layout = rung.layout
  rung_is_inside(rung)
  match_has_room(layout, rung.level, rung.side())
  own_part_has_candidate(rung, all, position)
  prove next.bucket == rung.bucket + 1
  prove every level in 0..layout.levels {
    every side in 0..layout.level(level).last_side + 1 {
      is_match_ready(next, all, after, :building, level, side)
    }
  } by {
    every_match_is_ready(rung, all, before, :building, level, side)
    if level > rung.level {
      routes_merge(rung.bucket, next.bucket, rung.level + 1, level)
    }

    if layout.has_match(level, side) {
      if level != rung.level or side / 2 != rung.side() / 2 {
        other_match_is_kept(rung, before, after, level, side)
      }
    }
  }
}

proof fn staying_last(rung: Rung) {
  require rung.is_valid(), rung.level < rung.layout.levels, is_last_of_side(rung)
  require rung.side() % 2 == 1 or not rung.has_match()
  claim is_last_of_side(rung.above())
}

// Yielding the winner changes nothing on a side that doesn't have it.
proof fn side_is_kept(
  layout: Layout,
  all: [Int],
  rest: [Int],
  winner: Int,
  level: Int,
  side: Int,
  part: Int,
) {
  require is_yielded(all, rest, winner), layout.items == all.size, 0 <= level <= layout.levels
  claim if side == side_at(layout.rung_of(winner).bucket, level) {
    lowest_on(layout, all, level, side) == all[winner]
  } else {
    lowest_on(layout, all, level, side) > all[winner]
      and lowest_on(layout, rest, level, side) == lowest_on(layout, all, level, side)
      and if has_candidate(layout, all, level, side, part) {
        has_candidate(layout, rest, level, side, part)
      }
  }

  one_side_has_position(layout, winner, level, side)
}

// Each match that the winner won names the side that it beat, so it's ready to be replayed.
proof fn yielding(rung: Rung, all: [Int], rest: [Int], workspace: [u8], stage: Stage, winner: Int) {
  require is_ready(rung, all, workspace, stage), rung.is_valid(), rung.layout.items == all.size
  require stage == :replaying
    or (rung.level == rung.layout.levels and rung.bucket == rung.layout.buckets - 1)
  require is_yielded(all, rest, winner), rung.has_position(winner)

  spec next = rung.layout.rung_of(winner)
  claim is_ready(next, rest, workspace, :replaying)

  layout = rung.layout
  one_side_has_position(layout, winner, rung.level, rung.side())
  prove every level in 0..layout.levels {
    every side in 0..layout.level(level).last_side + 1 {
      is_match_ready(next, rest, workspace, :replaying, level, side)
    }
  } by {
    every_match_is_ready(rung, all, workspace, stage, level, side)
    rung_is_inside(Rung { ..rung, level })
    if level >= rung.level { routes_merge(rung.bucket, next.bucket, rung.level, level) }
    part = layout.stored(workspace, level, side)
    side_is_kept(layout, all, rest, winner, level, side, part)
    side_is_kept(layout, all, rest, winner, level, rival_of(side), part)
  }
}

// A candidate has won once it's at the top, or if it ties with the last item and shares its side.
proof fn winning<S: Keys>(
  keys: S,
  last: Item<S.Key>,
  rung: Rung,
  workspace: [u8],
  stage: Stage,
  best: Entrant<S.Key>,
) {
  require is_ready(rung, standings(keys, last), workspace, stage),
    rung.is_valid(),
    is_leading(keys, last, rung, best)
  require stage == :replaying or (rung.level == rung.layout.levels and is_last_of_side(rung))
  require rung.level == rung.layout.levels
    or (ties_with(keys, best, last) and rung.start() <= last.position)
  claim is_next(keys, last, best.found())
  claim if best.is_pending { is_won_by(keys, rung.layout, workspace, best.position) }

  all = standings(keys, last)
  rung_is_inside(rung)
  side_has_edges(rung.layout, rung.level, rung.side())
  if rung.level < rung.layout.levels { tie_is_lowest(keys, last, best, rung.start(), rung.end()) }

  lowest_is_next(keys, last, best)
  if best.is_pending {
    yielding(
      rung,
      all,
      standings(keys, item_of(keys, best.position)),
      workspace,
      stage,
      best.position,
    )
  }
}

// Going up past levels that have no match changes nothing.
proof fn skipping_up(rung: Rung) {
  require rung.is_valid()
  decreases 64 - rung.level
  claim next_match(rung).start() == rung.start() and next_match(rung).end() == rung.end()

  if rung.level < rung.layout.levels and not rung.has_match() {
    side_grows(rung, [])
    skipping_up(rung.above())
  }
}

proof fn skipping_stays_ready(rung: Rung, all: [Int], workspace: [u8]) {
  require rung.is_valid(), is_ready(rung, all, workspace, :replaying)
  decreases 64 - rung.level
  claim is_ready(next_match(rung), all, workspace, :replaying)

  if rung.level < rung.layout.levels and not rung.has_match() {
    skipping_stays_ready(rung.above(), all, workspace)
  }
}

proof fn batch_is_decided(origin: Batch, all: [Int], batch: [Match]) {
  require origin.is_ready(all)
  require every i in 0..batch.size { batch[i].is_decided(origin.rung(i), all, origin.workspace) }
  claim origin.has_fields(batch) and origin.is_decided(Standings { all }, batch)
}

proof fn writing_a_match(origin: Batch, batch: [Match], at: Int, before: [u8], after: [u8]) {
  require origin.first.is_valid(), origin.has_fields(batch), 0 <= at < batch.size
  require origin.is_written(batch, at, before)
  require bits.is_flipped(before, after, batch[at].field, batch[at].position)
  claim origin.is_written(batch, at + 1, after)

  (layout, rung) = (origin.first.layout, origin.rung(at))
  match_has_room(layout, rung.level, rung.side())
  levels_are_in_order(layout, rung.level + 1, origin.rung(at + 1).level)
  written = layout.level(rung.level).first_bit
  bits.other_field_is_kept(origin.workspace, before, 0, written, rung.first_bit(), rung.width())
  unfold layout.stored(origin.workspace, rung.level, rung.side())
  prove every order: Standings {
    if origin.is_decided(order, batch) {
      is_ready(origin.rung(at + 1), order.all, after, :replaying)
    }
  } by {
    unfold batch[at].is_decided(rung, order.all, origin.workspace)
    going_up(rung, order.all, before, after, :replaying)
    skipping_stays_ready(rung.above(), order.all, after)
  }
}

proof fn batch_is_written(origin: Batch, all: [Int], batch: [Match], workspace: [u8]) {
  require origin.first.is_valid(), origin.is_decided(Standings { all }, batch)
  require origin.is_written(batch, batch.size, workspace)
  claim is_ready(origin.rung(batch.size), all, workspace, :replaying)
  claim origin.first.layout.has_all_changes(origin.workspace, workspace)

  levels_are_in_order(
    origin.first.layout,
    origin.rung(batch.size).level,
    origin.first.layout.levels,
  )
}

proof fn copying<S: Keys>(keys: S, layout: Layout, from: [u8], to: [u8], winner: Int) {
  require is_won_by(keys, layout, from, winner), bits.agree_below(from, to, 8 * layout.used_bytes())
  claim is_won_by(keys, layout, to, winner)

  copying_stays_ready(layout.rung_of(winner), standings(keys, item_of(keys, winner)), from, to)
}

proof fn copying_stays_ready(rung: Rung, all: [Int], from: [u8], to: [u8]) {
  require is_ready(rung, all, from, :replaying),
    bits.agree_below(from, to, 8 * rung.layout.used_bytes())
  claim is_ready(rung, all, to, :replaying)

  layout = rung.layout
  prove every level in 0..layout.levels {
    every side in 0..layout.level(level).last_side + 1 {
      is_match_ready(rung, all, to, :replaying, level, side)
    }
  } by {
    if layout.has_match(level, side) { match_is_copied(layout, from, to, level, side) }
  }
}
