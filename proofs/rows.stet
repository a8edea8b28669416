part of rows

// Whether a bound, if there is one, is a row.
spec fn is_bound<S: Keys>(keys: S, bound: Item<S.Key>?) -> Bool {
  if bound is some(item) { is_real(keys, item) and has_row(keys, item.position) } else { true }
}

spec fn is_inside<S: Keys>(keys: S, low: Int?, position: Int, high: Int?) -> Bool {
  has_row(keys, position)
    and (if low is some(bound) { comes_after(keys, bound, position) })
    and (if high is some(bound) { comes_after(keys, position, bound) })
}

// Whether the winner is one of the first few positions' rows that are between the bounds, and is
// only missing if there are none.
spec fn Draw.is_among<S: Keys>(self, keys: S, low: Int?, high: Int?, end: Int) -> Bool {
  match @winner {
    some(position) => is_inside(keys, low, position, high)
    none => every position in 0..end { not is_inside(keys, low, position, high) }
  }
}

// How far apart the bounds are in the listing of all the items.
spec fn distance<S: Keys>(keys: S, low: Int?, high: Int?) -> Int {
  (if high is some(bound) { rank(keys, bound) } else { keys.size() })
    - (if low is some(bound) { rank(keys, bound) } else { -1 })
}

proof fn closing_in<S: Keys>(keys: S, low: Int?, position: Int, high: Int?) {
  require is_inside(keys, low, position, high)
  claim 0 < distance(keys, low, position) < distance(keys, low, high)
  claim 0 < distance(keys, position, high) < distance(keys, low, high)

  // A row that's between the bounds has a rank between theirs.
  ranks_are_in_order(keys, position, position)
  if low is some(bound) { ranks_are_in_order(keys, bound, position) }
  if high is some(bound) { ranks_are_in_order(keys, position, bound) }
}

// With no row between the bounds, the higher one's number is just one more than the lower one's.
proof fn bounds_meet<S: Keys>(keys: S, low: Int?, high: Int?, end: Int) {
  require 0 <= end <= keys.size(), if low is some(bound) { has_row(keys, bound) }
  require every position in 0..keys.size() { not is_inside(keys, low, position, high) }
  decreases end
  claim (if high is some(bound) { rows_before(keys, bound, end) } else { rows_below(keys, end) })
    <= (if low is some(bound) { rows_before(keys, bound, end) + Int(bound < end) } else { 0 })

  if end > 0 {
    bounds_meet(keys, low, high, end - 1)
    prove not is_inside(keys, low, end - 1, high)
  }
}

proof fn number_is_below_count<S: Keys>(keys: S, position: Int, end: Int) {
  require has_row(keys, position)
  decreases end
  claim rows_before(keys, position, end) + Int(position < end) <= rows_below(keys, end)

  if end > 0 { number_is_below_count(keys, position, end - 1) }
}
