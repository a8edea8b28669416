// Relates rows to their numbers. It's all done by passes over the table, and needs no workspace.

import ./search { Item, Keys, comes_after, follows, has_row, is_pending, is_real, item_at }
import ./standings { rank, ranks_are_in_order }

part proofs/rows

// Counts the rows that don't follow `last`.
internal fn count_passed<S: Keys>(keys: S, last: Item<S.Key>) -> Size {
  claim result == rows_passed(keys, last, keys.size())

  var count: Size = 0
  for position in 0..keys.size() {
    invariant count == rows_passed(keys, last, position)

    if keys.is_row(position) {
      count += Int(not follows(keys, item_at(keys, position), last))
    }
  }

  count
}

// A bound that an item follows, as do just the items that come after it.
internal inline fn just_before<S: Keys>(keys: S, position: Int) -> Item<S.Key> {
  require 0 <= position < keys.size()

  Item { position: position - 1, key: keys.key(position) }
}

// Returns the position of the row that has this number, or none if there are too few rows.
//
// This is quickselect, with two bounds in place of moving the items. Each pass finds one row's
// number, which makes that row a bound, and draws the next row to try from between the bounds.
internal fn find<S: Keys>(keys: S, number: Size) -> Size? {
  claim is_numbered(keys, number, result)

  var draw = Draw {}
  for position in 0..keys.size() {
    invariant draw.is_among(keys, none, none, position)

    if keys.is_row(position) { draw.enter(position) }
  }

  var low: Item<S.Key>? = none, high: Item<S.Key>? = none

  // No row is tried twice.
  for tried in 0..keys.size() {
    invariant is_bound(keys, low) and is_bound(keys, high)
    invariant draw.is_among(keys, low?.position, high?.position, keys.size())
    invariant if low is some(bound) { rows_before(keys, bound.position, keys.size()) < number }
    invariant if high is some(bound) { number < rows_before(keys, bound.position, keys.size()) }
    invariant distance(keys, low?.position, high?.position) <= keys.size() + 1 - tried

    position = draw.winner else break
    proof closing_in(keys, low?.position, position, high?.position)
    proof number_is_below_count(keys, position, keys.size())
    pivot = item_at(keys, position)
    split = split_at(keys, low, pivot, high)
    if split.number == number { return position }
    if split.number < number {
      (low, draw) = (pivot, split.later)
    } else {
      (high, draw) = (pivot, split.earlier)
    }
  }

  proof if draw.winner is some(position) {
    closing_in(keys, low?.position, position, high?.position)
  }

  proof bounds_meet(keys, low?.position, high?.position, keys.size())
  none
}

// A row's number, and a draw of the rows between it and each bound.
data Split { number: Size = 0, earlier: Draw = Draw {}, later: Draw = Draw {} }

// It's only known afterward which side is wanted, so one pass draws from both.
fn split_at<S: Keys>(keys: S, low: Item<S.Key>?, pivot: Item<S.Key>, high: Item<S.Key>?) -> Split {
  proved require is_bound(keys, low) and is_bound(keys, high) and is_real(keys, pivot)
  proved require is_inside(keys, low?.position, pivot.position, high?.position)
  claim result.number == rows_before(keys, pivot.position, keys.size())
  claim result.earlier.is_among(keys, low?.position, pivot.position, keys.size())
  claim result.later.is_among(keys, pivot.position, high?.position, keys.size())

  var split = Split {}
  for position in 0..keys.size() {
    invariant split.number == rows_before(keys, pivot.position, position)
    invariant split.earlier.is_among(keys, low?.position, pivot.position, position)
    invariant split.later.is_among(keys, pivot.position, high?.position, position)

    if position == pivot.position or not keys.is_row(position) { continue }
    item = item_at(keys, position)
    is_earlier = follows(keys, pivot, item)
    split.number += Int(is_earlier)

    // Each half is hard to predict, but it's rare for both to hold, so they share a branch.
    is_above = if low is some(bound) { follows(keys, item, bound) } else { true }
    is_below = if high is some(bound) { follows(keys, bound, item) } else { true }
    if not (is_above & is_below) { continue }
    if is_earlier { split.earlier.enter(position) } else { split.later.enter(position) }
  }

  split
}

// Picks one of the positions that are entered, as if at random: the one with the lowest lot.
data Draw { winner: Size? = none, lot: u64 = 0 }

inline fn Draw.enter(edit self, position: Size) {
  lot = lot_of(position)
  if @winner is none or lot < @lot { self = Draw { winner: position, lot } }
}

// This was drawn at random, so that no table's keys follow the lots by accident.
const lot_seed: u64 = 0xc8b5_238e_8784_6e6a

// This is SplitMix64. A plain multiple wouldn't do, as a table's keys can follow one too.
inline fn lot_of(position: Size) -> u64 {
  var bits = lot_seed +% u64(position) *% 0x9e37_79b9_7f4a_7c15
  bits = (bits ^ (bits >> 30)) *% 0xbf58_476d_1ce4_e5b9
  bits = (bits ^ (bits >> 27)) *% 0x94d0_49bb_1331_11eb
  bits ^ (bits >> 31)
}

// These three count among the positions below `end`.
internal spec fn rows_below<S: Keys>(keys: S, end: Int) -> Int {
  range_list(0, end).count(at => has_row(keys, at))
}

internal spec fn rows_before<S: Keys>(keys: S, position: Int, end: Int) -> Int {
  range_list(0, end).count(at => has_row(keys, at) and comes_after(keys, at, position))
}

internal spec fn rows_passed<S: Keys>(keys: S, last: Item<S.Key>, end: Int) -> Int {
  range_list(0, end).count(at => has_row(keys, at) and not is_pending(keys, last, at))
}

// Whether this is the row that has a number, or none because there isn't one.
internal spec fn is_numbered<S: Keys>(keys: S, number: Int, found: Size?) -> Bool {
  count = rows_below(keys, keys.size())
  position = found else return count <= number
  has_row(keys, position) and rows_before(keys, position, keys.size()) == number < count
}
