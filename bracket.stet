// What the workspace has to hold for the tournament to be right, in words for proofs.

part of tournament

spec fn lowest_on(layout: Layout, all: [Int], level: Int, side: Int) -> Int {
  lowest(all, layout.edge(level, side), layout.edge(level, side + 1))
}

// Whether a part of a side has that side's candidate.
spec fn has_candidate(layout: Layout, all: [Int], level: Int, side: Int, part: Int) -> Bool {
  opaque

  (start, end) = (layout.part_start(level, side, part), layout.part_end(level, side, part))
  layout.edge(level, side) <= start < end
    and lowest(all, start, end) == lowest_on(layout, all, level, side)
}

// If this side wins its match, the part has the loser.
spec fn has_loser(layout: Layout, all: [Int], level: Int, side: Int, part: Int) -> Bool {
  lowest_on(layout, all, level, side) >= lowest_on(layout, all, level, rival_of(side))
    or has_candidate(layout, all, level, rival_of(side), part)
}

spec fn is_settled(rung: Rung, all: [Int], part: Int) -> Bool {
  has_loser(rung.layout, all, rung.level, rung.side(), part)
    and has_loser(rung.layout, all, rung.level, rung.rival(), part)
}

type Stage = building | replaying

// A bucket's candidate has come up to `rung`. Each match that it has yet to play names its rival
// there, and every other match names its loser. While building, later sides have no entries yet.
spec fn is_ready(rung: Rung, all: [Int], workspace: [u8], stage: Stage) -> Bool {
  opaque

  every level in 0..rung.layout.levels {
    every side in 0..rung.layout.level(level).last_side + 1 {
      is_match_ready(rung, all, workspace, stage, level, side)
    }
  }
}

spec fn is_match_ready(
  rung: Rung,
  all: [Int],
  workspace: [u8],
  stage: Stage,
  level: Int,
  side: Int,
) -> Bool {
  opaque

  layout = rung.layout
  if not layout.has_match(level, side) { return true }
  own = side_at(rung.bucket, level)
  part = layout.stored(workspace, level, side)
  if level >= rung.level and side / 2 == own / 2 {
    side != own
      or (stage == :building and own % 2 == 0)
      or has_candidate(layout, all, level, rival_of(own), part)
  } else {
    (stage == :building and side / 2 > own / 2) or has_loser(layout, all, level, side, part)
  }
}

// Whether the workspace holds the tournament that this position has just won.
internal spec fn is_won_by<S: Keys>(keys: S, layout: Layout, workspace: [u8], winner: Int) -> Bool {
  opaque

  claim if result { 0 <= winner < keys.size() }

  search.has_key(keys, winner)
    and is_ready(
      layout.rung_of(winner),
      standings(keys, item_of(keys, winner)),
      workspace,
      :replaying,
    )
}

// Whether this is the item that follows `last`, with the workspace ready to find the one after it.
internal spec fn is_outcome<S: Keys>(
  keys: S,
  layout: Layout,
  workspace: [u8],
  last: Int,
  winner: Winner?,
) -> Bool {
  search.has_key(keys, last)
    and is_next(keys, item_of(keys, last), winner?.position)
    and if winner is some(next) { is_won_by(keys, layout, workspace, next.position) }
}

// Whether a position is the candidate of a rung's side, or is on a side that has none.
spec fn is_candidate(rung: Rung, all: [Int], position: Int) -> Bool {
  rung.has_position(position)
    and 0 <= position < all.size
    and all[position] == lowest(all, rung.start(), rung.end())
}

spec fn is_leading<S: Keys>(keys: S, last: Item<S.Key>, rung: Rung, best: Entrant<S.Key>) -> Bool {
  rung.layout.items == keys.size()
    and is_honest(keys, last, best)
    and is_candidate(rung, standings(keys, last), best.position)
}

spec fn has_rival(rung: Rung, all: [Int], workspace: [u8]) -> Bool {
  has_candidate(rung.layout, all, rung.level, rung.rival(), rung.stored(workspace))
}

spec fn can_play<S: Keys>(
  keys: S,
  last: Item<S.Key>,
  route: Route,
  workspace: [u8],
  best: Entrant<S.Key>,
) -> Bool {
  route.is_at_match()
    and route.rung.layout.fits_words(workspace)
    and is_leading(keys, last, route.rung, best)
    and has_rival(route.rung, standings(keys, last), workspace)
}

// Whether a rung's match has been settled, and no other bit has changed.
spec fn is_played(rung: Rung, all: [Int], before: [u8], after: [u8]) -> Bool {
  is_settled(rung, all, rung.stored(after)) and rung.has_only_change(before, after)
}

// Whether a candidate has come up a route as far as its next match. The matches below are settled,
// and each one from there up still names this side's rival.
spec fn is_climbing<S: Keys>(
  keys: S,
  last: Item<S.Key>,
  route: Route,
  workspace: [u8],
  best: Entrant<S.Key>,
) -> Bool {
  next = next_match(route.rung)
  route.is_sound()
    and route.rung.layout.fits_words(workspace)
    and next.start() <= last.position
    and is_leading(keys, last, next, best)
    and is_ready(next, standings(keys, last), workspace, :replaying)
}

// Whether a route has gone up, and every write on the way has stayed in its layout's bytes.
spec fn has_climbed(from: Route, to: Route, before: [u8], after: [u8]) -> Bool {
  to.last_side < from.last_side
    and to.rung.layout == from.rung.layout
    and from.rung.layout.has_all_changes(before, after)
}

// While building, a candidate only goes up if its bucket is the last of its side.
spec fn is_last_of_side(rung: Rung) -> Bool {
  if rung.bucket == rung.layout.buckets - 1 { return true }
  rung.side() < rung.layout.level(rung.level).last_side
    and side_at(rung.bucket + 1, rung.level) == rung.side() + 1
    and every level in 0..rung.level {
      side_at(rung.bucket, level) % 2 == 1
        and side_at(rung.bucket + 1, level) == side_at(rung.bucket, level) + 1
    }
}

// The first rung from here up that has a match, or else the top.
spec fn next_match(rung: Rung) -> Rung {
  opaque

  decreases 64 - rung.level
  claim result.layout == rung.layout and result.bucket == rung.bucket and result.level >= rung.level
  claim if rung.is_valid() { result.is_valid() }

  if not (0 <= rung.level < rung.layout.levels) or rung.has_match() { return rung }
  next_match(rung.above())
}

// The rung of a batch's match, given that of its first.
spec fn nth_match(first: Rung, index: Int) -> Rung {
  opaque

  decreases index
  claim result.layout == first.layout
    and result.bucket == first.bucket
    and result.level >= first.level
  claim if first.is_valid() { result.is_valid() }
  claim if index == 0 { result == first }

  if index <= 0 { return first }
  below = nth_match(first, index - 1)
  if below.has_match() { next_match(below.above()) } else { below }
}

// Where a batch was read from.
spec data Batch { first: Rung, workspace: List<u8> }

spec fn Batch.rung(self, index: Int) -> Rung { nth_match(@first, index) }

spec fn Batch.is_ready(self, all: [Int]) -> Bool {
  @first.is_valid() and is_ready(@first, all, @workspace, :replaying)
}

spec fn Batch.has_fields(self, batch: [Match]) -> Bool {
  every i in 0..batch.size {
    @rung(i).has_match() and @rung(i).has_field(batch[i].field, @workspace.size)
  }
}

// Writing a batch doesn't read the keys, so its claim is about any standings.
spec data Standings { all: List<Int> }

spec fn Batch.is_decided(self, order: Standings, batch: [Match]) -> Bool {
  opaque

  @is_ready(order.all)
    and every i in 0..batch.size { batch[i].is_decided(@rung(i), order.all, @workspace) }
}

// Whether the first few matches have been written, and nothing above them.
spec fn Batch.is_written(self, batch: [Match], count: Int, workspace: [u8]) -> Bool {
  rung = @rung(count)
  bits.agree_outside(@workspace, workspace, 0, rung.layout.level(rung.level).first_bit)
    and every order: Standings {
      if @is_decided(order, batch) { is_ready(rung, order.all, workspace, :replaying) }
    }
}

spec fn Match.is_read(self, rung: Rung, workspace: [u8]) -> Bool {
  opaque

  rung.has_match()
    and rung.has_field(@field, workspace.size)
    and rung.layout.level(rung.level).part_size == 1
    and @position == rung.layout.part_start(rung.level, rung.rival(), rung.stored(workspace))
}

spec fn Match.is_decided(self, rung: Rung, all: [Int], workspace: [u8]) -> Bool {
  opaque

  rung.has_match()
    and rung.has_field(@field, workspace.size)
    and is_settled(rung, all, rung.stored(workspace) ^ bits.low(@position, rung.width()))
}
