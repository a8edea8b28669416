// What the workspace has to hold for the tournament to be right, in words for proofs.

part of tournament

spec fn lowest_on(layout: Layout, all: [Int], level: Int, side: Int) -> Int {
  lowest(all, layout.edge(level, side), layout.edge(level, side + 1))
}

// Whether a part of a side has that side's candidate.
spec fn has_candidate(layout: Layout, all: [Int], level: Int, side: Int, part: Int) -> Bool {
  opaque

  (start, end) = (layout.part_start(level, side, part), layout.part_end(level, side, part))
  layout.edge(level, side) <= start < end
    and lowest(all, start, end) == lowest_on(layout, all, level, side)
}

// If this side wins its match, the part has the loser.
spec fn has_loser(layout: Layout, all: [Int], level: Int, side: Int, part: Int) -> Bool {
  lowest_on(layout, all, level, side) >= lowest_on(layout, all, level, rival_of(side))
    or has_candidate(layout, all, level, rival_of(side), part)
}

spec fn is_settled(place: Place, all: [Int], part: Int) -> Bool {
  has_loser(place.layout, all, place.level, place.side(), part)
    and has_loser(place.layout, all, place.level, place.rival(), part)
}

type Stage = building | replaying

// A bucket's candidate has come up to `place`. Each match that it has yet to play names its rival
// there, and every other match names its loser. While building, later sides have no entries yet.
spec fn is_ready(place: Place, all: [Int], workspace: [u8], stage: Stage) -> Bool {
  opaque

  every level in 0..place.layout.levels {
    every side in 0..place.layout.level(level).last_side + 1 {
      is_match_ready(place, all, workspace, stage, level, side)
    }
  }
}

spec fn is_match_ready(
  place: Place,
  all: [Int],
  workspace: [u8],
  stage: Stage,
  level: Int,
  side: Int,
) -> Bool {
  opaque

  layout = place.layout
  if not layout.has_match(level, side) { return true }
  own = side_at(place.bucket, level)
  part = layout.stored(workspace, level, side)
  if level >= place.level and side / 2 == own / 2 {
    side != own
      or (stage == :building and own % 2 == 0)
      or has_candidate(layout, all, level, rival_of(own), part)
  } else {
    (stage == :building and side / 2 > own / 2) or has_loser(layout, all, level, side, part)
  }
}

// Whether the workspace holds the tournament that this position has just won.
internal spec fn is_won_by<S: Keys>(keys: S, layout: Layout, workspace: [u8], winner: Int) -> Bool {
  opaque

  claim if result { 0 <= winner < keys.size() }

  search.has_key(keys, winner)
    and is_ready(
      layout.place_of(winner),
      standings(keys, item_of(keys, winner)),
      workspace,
      :replaying,
    )
}

// Whether this is the item that follows `last`, with the workspace ready to find the one after it.
internal spec fn is_outcome<S: Keys>(
  keys: S,
  layout: Layout,
  workspace: [u8],
  last: Int,
  winner: Winner?,
) -> Bool {
  search.has_key(keys, last)
    and is_next(keys, item_of(keys, last), winner?.position)
    and if winner is some(next) { is_won_by(keys, layout, workspace, next.position) }
}

// Whether a position is the candidate of a place's side, or is on a side that has none.
spec fn is_candidate(place: Place, all: [Int], position: Int) -> Bool {
  place.has_position(position)
    and 0 <= position < all.size
    and all[position] == lowest(all, place.start(), place.end())
}

spec fn is_leading<S: Keys>(
  keys: S,
  last: Item<S.Key>,
  place: Place,
  best: Entrant<S.Key>,
) -> Bool {
  place.layout.items == keys.size()
    and is_honest(keys, last, best)
    and is_candidate(place, standings(keys, last), best.position)
}

spec fn has_rival(place: Place, all: [Int], workspace: [u8]) -> Bool {
  has_candidate(place.layout, all, place.level, place.rival(), place.stored(workspace))
}

spec fn can_play<S: Keys>(
  keys: S,
  last: Item<S.Key>,
  route: Route,
  workspace: [u8],
  best: Entrant<S.Key>,
) -> Bool {
  route.is_at_match()
    and route.place.layout.fits_words(workspace)
    and is_leading(keys, last, route.place, best)
    and has_rival(route.place, standings(keys, last), workspace)
}

// Whether a place's match has been settled, and no other bit has changed.
spec fn is_played(place: Place, all: [Int], before: [u8], after: [u8]) -> Bool {
  is_settled(place, all, place.stored(after)) and place.has_only_change(before, after)
}

// While building, a candidate only goes up if its bucket is the last of its side.
spec fn is_last_of_side(place: Place) -> Bool {
  if place.bucket == place.layout.buckets - 1 { return true }
  place.side() < place.layout.level(place.level).last_side
    and side_at(place.bucket + 1, place.level) == place.side() + 1
    and every level in 0..place.level {
      side_at(place.bucket, level) % 2 == 1
        and side_at(place.bucket + 1, level) == side_at(place.bucket, level) + 1
    }
}

// The first place from here up that has a match, or else the top.
spec fn next_match(place: Place) -> Place {
  opaque

  decreases 64 - place.level
  claim result.layout == place.layout
    and result.bucket == place.bucket
    and result.level >= place.level
  claim if place.is_valid() { result.is_valid() }

  if not (0 <= place.level < place.layout.levels) or place.has_match() { return place }
  next_match(place.above())
}

// The place of a batch's match, given that of its first.
spec fn nth_match(first: Place, index: Int) -> Place {
  opaque

  decreases index
  claim result.layout == first.layout
    and result.bucket == first.bucket
    and result.level >= first.level
  claim if first.is_valid() { result.is_valid() }
  claim if index == 0 { result == first }

  if index <= 0 { return first }
  below = nth_match(first, index - 1)
  if below.has_match() { next_match(below.above()) } else { below }
}

// Where a batch was read from.
spec data Batch { first: Place, workspace: List<u8> }

spec fn Batch.place(self, index: Int) -> Place { nth_match(@first, index) }

spec fn Batch.is_ready(self, all: [Int]) -> Bool {
  @first.is_valid() and is_ready(@first, all, @workspace, :replaying)
}

spec fn Batch.has_fields(self, batch: [Match]) -> Bool {
  every i in 0..batch.size {
    @place(i).has_match() and @place(i).has_field(batch[i].field, @workspace.size)
  }
}

// Writing a batch doesn't read the keys, so its claim is about any standings.
spec data Standings { all: List<Int> }

spec fn Batch.is_decided(self, order: Standings, batch: [Match]) -> Bool {
  opaque

  @is_ready(order.all)
    and every i in 0..batch.size { batch[i].is_decided(@place(i), order.all, @workspace) }
}

// Whether the first few matches have been written, and nothing above them.
spec fn Batch.is_written(self, batch: [Match], count: Int, workspace: [u8]) -> Bool {
  place = @place(count)
  bits.agree_outside(@workspace, workspace, 0, place.layout.level(place.level).first_bit)
    and every order: Standings {
      if @is_decided(order, batch) { is_ready(place, order.all, workspace, :replaying) }
    }
}

spec fn Match.is_read(self, place: Place, workspace: [u8]) -> Bool {
  opaque

  place.has_match()
    and place.has_field(@field, workspace.size)
    and place.layout.level(place.level).part_size == 1
    and @position == place.layout.part_start(place.level, place.rival(), place.stored(workspace))
}

spec fn Match.is_decided(self, place: Place, all: [Int], workspace: [u8]) -> Bool {
  opaque

  place.has_match()
    and place.has_field(@field, workspace.size)
    and is_settled(place, all, place.stored(workspace) ^ bits.low(@position, place.width()))
}
