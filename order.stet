// What a listing and a bookmark mean, in words for claims. They're from the spec, and share nothing
// with the searches. No workspace comes into them.
//
// A key function or a filter may panic on an item that a call never gives it. For the claims to
// hold then too, an item that has no key comes before all those that have one, and an item that the
// filter panics on isn't a row.

import ./bookmark { Bookmark }
import ./filter { Filter }
import ./view { Source }

// Whether an item is in the table, and the caller's key function doesn't panic on it.
pub spec fn has_key<T, K>(source: Source<T, K>, index: Int) -> Bool {
  0 <= index < source.table.size and ask_for_key(source, source.table[index]) returns _
}

// A proof can't ask whether a stored function returns, but it can of this.
fn ask_for_key<T, K>(source: Source<T, K>, item: T) -> Bool {
  _ = source.key_of(item)
  true
}

// Whether one item is listed before another, facing the way that a bookmark does.
pub spec fn is_before<T, K: Ordered + Copy>(
  source: Source<T, K>,
  place: Bookmark,
  first: Int,
  second: Int,
) -> Bool {
  if not (0 <= first < source.table.size and 0 <= second < source.table.size) { return false }
  wins_ties = if place.is_turned { first > second } else { first < second }
  if not has_key(source, first) { return has_key(source, second) or wins_ties }
  if not has_key(source, second) { return false }
  a = source.key_of(source.table[first])
  b = source.key_of(source.table[second])
  if a == b { wins_ties } else if place.direction == :forward { a < b } else { a > b }
}

// Whether an item is still to come after a bookmark.
pub spec fn is_ahead<T, K: Ordered + Copy>(
  source: Source<T, K>,
  place: Bookmark,
  index: Int,
) -> Bool {
  0 <= index < source.table.size and match place.gap {
    :start => true
    :after(last) => is_before(source, place, last, index)
    :before(next) => index == next or is_before(source, place, next, index)
    :end => false
  }
}

// Whether an item is in the listing. The order, and what's ahead, don't depend on that.
pub spec fn is_row<T, F: Filter<T>>(table: [T], filter: F, index: Int) -> Bool {
  0 <= index < table.size and filter.passes(table[index]) returns _ and filter.passes(table[index])
}

pub spec fn rows_in<T, F: Filter<T>>(table: [T], filter: F) -> Int {
  range_list(0, table.size).count(index => is_row(table, filter, index))
}

// A place's row number.
pub spec fn rows_behind<T, K: Ordered + Copy, F: Filter<T>>(
  source: Source<T, K>,
  filter: F,
  place: Bookmark,
) -> Int {
  range_list(0, source.table.size)
    .count(index => is_row(source.table, filter, index) and not is_ahead(source, place, index))
}

// Whether a bookmark is just before the row that has this number, or is at the end because there
// are too few rows.
pub spec fn is_at_row<T, K: Ordered + Copy, F: Filter<T>>(
  source: Source<T, K>,
  filter: F,
  place: Bookmark,
  row: Int,
) -> Bool {
  count = rows_in(source.table, filter)
  rows_behind(source, filter, place) == min(row, count)
    and if row < count {
      place.gap is :before(index) and is_row(source.table, filter, index)
    } else {
      place.gap == :end
    }
}

// Whether a step from one bookmark to another has yielded the first row that was ahead and passed
// no other, or has found that there are none.
pub spec fn is_step<T, K: Ordered + Copy, F: Filter<T>>(
  source: Source<T, K>,
  filter: F,
  from: Bookmark,
  yielded: Size?,
  to: Bookmark,
) -> Bool {
  opaque

  claim if result {
    faces_alike(from, to) and last_index(to) == yielded and to.is_within(source.table.size)
  }

  faces_alike(from, to) and match yielded {
    some(index) => to.gap == :after(index)
      and is_row(source.table, filter, index)
      and is_ahead(source, from, index)
      and every other in 0..source.table.size {
        if is_row(source.table, filter, other) {
          is_ahead(source, from, other) == (other == index or is_before(source, from, index, other))
        }
      }
    none => to.gap == :end and every other in 0..source.table.size {
      not (is_row(source.table, filter, other) and is_ahead(source, from, other))
    }
  }
}

// Whether the items that are ahead are just those whose keys don't come before this one.
pub spec fn is_at_key<T, K: Ordered + Copy>(source: Source<T, K>, place: Bookmark, key: K) -> Bool {
  every index in 0..source.table.size {
    if has_key(source, index) {
      own = source.key_of(source.table[index])
      is_ahead(source, place, index)
        == if place.direction == :forward { own >= key } else { own <= key }
    }
  }
}

// Whether no item's key is less than that of the item stored before it.
pub spec fn is_log<T, K: Ordered + Copy>(source: Source<T, K>) -> Bool {
  every index in 1..source.table.size {
    has_key(source, index - 1)
      and has_key(source, index)
      and not (source.key_of(source.table[index]) < source.key_of(source.table[index - 1]))
  }
}

pub spec fn faces_alike(a: Bookmark, b: Bookmark) -> Bool {
  a.direction == b.direction and a.is_turned == b.is_turned
}

// The item that a bookmark is just after.
pub spec fn last_index(place: Bookmark) -> Size? {
  if place.gap is :after(index) { index } else { none }
}
