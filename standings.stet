// Words for proofs, which turn questions about keys into ones about numbers.
//
// An item's standing is its rank in the whole listing if it's pending, and otherwise the table's
// size. So a range's candidate is the item that has its lowest standing.

import ./search {
  Entrant, Item, Keys, comes_after, is_best_of, is_next, is_pending, item_of, may_win, ties_with,
}

// The lowest standing in a range, or the table's size if it's empty.
pub spec fn lowest(standings: [Int], start: Int, end: Int) -> Int {
  opaque

  decreases end - start
  claim result <= standings.size
  claim every at in max(start, 0)..min(end, standings.size) { result <= standings[at] }
  claim result == standings.size
    or any at in max(start, 0)..min(end, standings.size) { result == standings[at] }

  if end <= start { return standings.size }
  min(lowest(standings, start, end - 1), standings.get(end - 1) else standings.size)
}

internal proof fn lowest_joins(standings: [Int], start: Int, middle: Int, end: Int) {
  require start <= middle <= end
  claim lowest(standings, start, end)
    == min(lowest(standings, start, middle), lowest(standings, middle, end))
}

// How many items come before one.
pub spec fn rank<S: Keys>(keys: S, position: Int) -> Int {
  opaque

  claim result >= 0

  count_before(keys, position, keys.size())
}

spec fn count_before<S: Keys>(keys: S, position: Int, end: Int) -> Int {
  decreases end
  claim 0 <= result <= max(end, 0) - Int(0 <= position < end)

  if end <= 0 { return 0 }
  count_before(keys, position, end - 1) + Int(comes_after(keys, end - 1, position))
}

proof fn counts_are_in_order<S: Keys>(keys: S, a: Int, b: Int, end: Int) {
  require comes_after(keys, a, b)
  decreases end
  claim count_before(keys, a, end) + Int(a < end) <= count_before(keys, b, end)

  if end > 0 { counts_are_in_order(keys, a, b, end - 1) }
}

internal proof fn ranks_are_in_order<S: Keys>(keys: S, a: Int, b: Int) {
  require 0 <= a < keys.size(), 0 <= b < keys.size()
  claim 0 <= rank(keys, a) < keys.size() and 0 <= rank(keys, b) < keys.size()
  claim (rank(keys, a) < rank(keys, b)) == comes_after(keys, a, b)
  claim (rank(keys, a) == rank(keys, b)) == (a == b)

  // Whatever comes before the earlier item comes before the later one, and so does that item.
  unfold rank(keys, a)
  unfold rank(keys, b)
  if comes_after(keys, a, b) { counts_are_in_order(keys, a, b, keys.size()) }
  if comes_after(keys, b, a) { counts_are_in_order(keys, b, a, keys.size()) }
}

pub spec fn standings<S: Keys>(keys: S, last: Item<S.Key>) -> [Int] {
  opaque

  claim result.size == keys.size()

  range_list(0, keys.size())
    .map(at => if is_pending(keys, last, at) { rank(keys, at) } else { keys.size() })
}

// Whether an entrant is in the table, and is right about being pending.
pub spec fn is_honest<S: Keys>(keys: S, last: Item<S.Key>, best: Entrant<S.Key>) -> Bool {
  0 <= best.position < keys.size()
    and may_win(keys, best, last)
    and best.is_pending == is_pending(keys, last, best.position)
}

internal proof fn standings_are_in_order<S: Keys>(keys: S, last: Item<S.Key>, a: Int, b: Int) {
  require 0 <= a < keys.size(), 0 <= b < keys.size()

  spec all = standings(keys, last)
  claim all[a] <= keys.size() and (all[a] < keys.size()) == is_pending(keys, last, a)
  claim all[b] <= keys.size() and (all[b] < keys.size()) == is_pending(keys, last, b)
  claim if all[b] < keys.size() {
    (all[a] < all[b]) == (all[a] < keys.size() and comes_after(keys, a, b))
      and (all[a] == all[b]) == (a == b)
  }

  ranks_are_in_order(keys, a, b)
}

// What a scan finds has the lowest standing.
internal proof fn best_is_lowest<S: Keys>(
  keys: S,
  last: Item<S.Key>,
  best: Entrant<S.Key>,
  to_beat: Entrant<S.Key>,
  start: Int,
  end: Int,
) {
  require 0 <= start <= end <= keys.size(), is_best_of(keys, last, best, to_beat, start, end)
  require is_honest(keys, last, to_beat)
    or (not to_beat.is_pending and to_beat.position == start < end)

  spec all = standings(keys, last)
  claim is_honest(keys, last, best)
  claim all[best.position] == min(all[to_beat.position], lowest(all, start, end))

  prove every other in start..end { all[best.position] <= all[other] }
}

// A tie can only be beaten by one that's stored between it and the last item.
internal proof fn tie_is_lowest<S: Keys>(
  keys: S,
  last: Item<S.Key>,
  best: Entrant<S.Key>,
  start: Int,
  end: Int,
) {
  require is_honest(keys, last, best), ties_with(keys, best, last)
  require start <= last.position + 1, best.position < end
  require standings(keys, last)[best.position] <= lowest(standings(keys, last), start, end)

  spec all = standings(keys, last)
  claim all[best.position] == lowest(all, 0, keys.size())

  prove every other in 0..keys.size() { all[best.position] <= all[other] } by {
    standings_are_in_order(keys, last, other, best.position)
  }
}

// Whether yielding an item that stood before all the others has changed only its own standing.
pub spec fn is_yielded(before: [Int], after: [Int], winner: Int) -> Bool {
  0 <= winner < before.size
    and after.size == before.size
    and before[winner] < before.size
    and every other in 0..before.size {
      other == winner or (before[winner] < before[other] and after[other] == before[other])
    }
}

internal proof fn lowest_is_next<S: Keys>(keys: S, last: Item<S.Key>, best: Entrant<S.Key>) {
  require is_honest(keys, last, best)
  require standings(keys, last)[best.position] == lowest(standings(keys, last), 0, keys.size())

  spec all = standings(keys, last)
  claim is_next(keys, last, best.found())
  claim if best.is_pending {
    is_yielded(all, standings(keys, item_of(keys, best.position)), best.position)
  }

  if best.is_pending {
    winner = item_of(keys, best.position)
    prove every other in 0..keys.size() {
      other == best.position
        or (all[best.position] < all[other] and standings(keys, winner)[other] == all[other])
    } by {
      standings_are_in_order(keys, last, other, best.position)
    }
  }
}

internal proof fn lowest_is_kept(before: [Int], after: [Int], winner: Int, start: Int, end: Int) {
  require is_yielded(before, after, winner)
  claim if start <= winner < end {
    lowest(before, start, end) == before[winner]
  } else {
    lowest(before, start, end) > before[winner]
      and lowest(after, start, end) == lowest(before, start, end)
  }
}
