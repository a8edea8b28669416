part of listing

spec fn view_from<T, K, F>(source: Source<T, K>, filter: F, place: Bookmark) -> View<T, K, F> {
  View { source, filter, direction: place.direction, is_turned: place.is_turned }
}

spec fn count_ahead<T, K: Ordered + Copy, F: Filter<T>>(
  source: Source<T, K>,
  filter: F,
  place: Bookmark,
) -> Int {
  keys = view_from(source, filter, place)
  match place.gap {
    :start => keys.size()
    :after(last) => keys.size() - 1 - rank(keys, keys.mirror(last))
    :before(next) => keys.size() - rank(keys, keys.mirror(next))
    :end => 0
  }
}

spec fn Listing.is_seen_as(self, keys: View<T, K, F>, layout: Layout) -> Bool {
  identical(keys, view_from(@source, @filter, @bookmark)) and layout == @layout()
}

proof fn workspace_is_ready<T, K: Ordered + Key + Copy, F: Filter<T>>(
  listing: Listing<T, K, F>,
  workspace: [u8],
  keys: View<T, K, F>,
  layout: Layout,
  position: Int,
) {
  require listing.is_using(workspace), listing.is_seen_as(keys, layout)
  require listing.bookmark.gap is :after(index) | :before(index) and position == keys.mirror(index)
  claim 0 <= position < keys.size() and listing.finder.is_after(keys, layout, workspace, position)
}

proof fn workspace_is_left_ready<T, K: Ordered + Key + Copy, F: Filter<T>>(
  listing: Listing<T, K, F>,
  workspace: [u8],
  keys: View<T, K, F>,
  layout: Layout,
  found: Size?,
) {
  require listing.is_seen_as(keys, layout), layout.used_bytes() <= workspace.size
  require listing.bookmark.gap is not :before(_) or not listing.finder.has_tournament()
  require if found is some(position) {
    listing.bookmark.gap is :after(index) | :before(index)
      and index == keys.mirror(position)
      and listing.finder.is_after(keys, layout, workspace, position)
  } else {
    listing.bookmark.gap == :end
  }

  claim listing.is_using(workspace)
}

// The searches' order of positions is the listing's order of indexes.
proof fn orders_agree<T, K: Ordered + Copy, F: Filter<T>>(
  source: Source<T, K>,
  filter: F,
  place: Bookmark,
  a: Size,
  b: Size,
) {
  spec keys = view_from(source, filter, place)
  claim is_before(source, place, a, b) == search.comes_after(keys, keys.mirror(a), keys.mirror(b))
}

proof fn seeking<T, K: Ordered + Copy, F: Filter<T>>(
  source: Source<T, K>,
  filter: F,
  place: Bookmark,
  key: K,
  found: Size?,
) {
  spec keys = view_from(source, filter, place)

  require filter.passes_everything(), is_next(keys, Item { position: -1, key }, found)
  require if found is some(position) {
    place.gap is :before(index) and index == keys.mirror(position)
  } else {
    place.gap == :end
  }

  claim is_at_key(source, place, key)

  prove every index in 0..source.table.size {
    is_ahead(source, place, index)
      == search.is_pending(keys, Item { position: -1, key }, keys.mirror(index))
  }
}

proof fn stepping<T, K: Ordered + Copy, F: Filter<T>>(
  source: Source<T, K>,
  filter: F,
  from: Bookmark,
  found: Size?,
  next: Size?,
  to: Bookmark,
) {
  spec keys = view_from(source, filter, from)

  require from.is_within(keys.size()), faces_alike(from, to)
  require match from.gap {
    :start => search.is_first(keys, found)
    :before(index) if keys.is_row(keys.mirror(index)) =>
      found is some(position) and position == keys.mirror(index)
    :after(last) | :before(last) => search.has_key(keys, keys.mirror(last))
      and is_next(keys, item_of(keys, keys.mirror(last)), found)
    :end => found is none
  }

  require if found is some(position) {
    next is some(index) and index == keys.mirror(position) and to.gap == :after(index)
  } else {
    next is none and to.gap == :end
  }

  claim is_step(source, filter, from, next, to)
  claim next is none or 0 <= count_ahead(source, filter, to) < count_ahead(source, filter, from)

  if next is some(index) {
    ranks_are_in_order(keys, keys.mirror(index), keys.mirror(index))
    if from.gap is :after(last) | :before(last) {
      ranks_are_in_order(keys, keys.mirror(last), keys.mirror(index))
    }

    prove every other in 0..keys.size() {
      if is_row(source.table, filter, other) {
        is_ahead(source, from, other) == (other == index or is_before(source, from, index, other))
      }
    } by {
      orders_agree(source, filter, from, other, index)
    }
  } else {
    prove every other in 0..keys.size() {
      not (is_row(source.table, filter, other) and is_ahead(source, from, other))
    } by {
      if from.gap is :start { prove not search.has_row(keys, keys.mirror(other)) }
      if from.gap is :after(last) | :before(last) {
        prove not search.is_pending(keys, item_of(keys, keys.mirror(last)), keys.mirror(other))
      }
    }
  }
}

// Positions are indexes in another order, so there are as many of either that pass a test.
proof fn counts_agree(
  size: Int,
  is_turned: Bool,
  by_index: fn(Int) -> Bool,
  by_position: fn(Int) -> Bool,
) {
  require 0 <= size
  require every at in 0..size {
    by_index(at) == by_position(if is_turned { size - 1 - at } else { at })
  }

  claim range_list(0, size).count(by_index) == range_list(0, size).count(by_position)

  if is_turned { counting_from_the_end(size, size, by_index, by_position) }
}

proof fn counting_from_the_end(
  size: Int,
  done: Int,
  by_index: fn(Int) -> Bool,
  by_position: fn(Int) -> Bool,
) {
  require 0 <= done <= size, every at in 0..size { by_index(at) == by_position(size - 1 - at) }
  decreases done
  claim range_list(0, done).count(by_index) + range_list(0, size - done).count(by_position)
    == range_list(0, size).count(by_position)

  if done > 0 { counting_from_the_end(size, done - 1, by_index, by_position) }
}

// The rows that don't follow a bound are those that are behind its bookmark.
proof fn numbering<T, K: Ordered + Copy, F: Filter<T>>(
  source: Source<T, K>,
  filter: F,
  place: Bookmark,
  last: Item<K>,
) {
  spec keys = view_from(source, filter, place)

  require place.is_within(keys.size())
  require place.gap is :after(index) | :before(index)
    and search.has_key(keys, keys.mirror(index))
    and last.key == keys.key(keys.mirror(index))
    and last.position == keys.mirror(index) - Int(place.gap is :before(_))

  claim rows_behind(source, filter, place) == rows.rows_passed(keys, last, keys.size())

  counts_agree(
    keys.size(),
    place.is_turned,
    index => is_row(source.table, filter, index) and not is_ahead(source, place, index),
    at => search.has_row(keys, at) and not search.is_pending(keys, last, at),
  )
}

proof fn jumping<T, K: Ordered + Copy, F: Filter<T>>(
  source: Source<T, K>,
  filter: F,
  place: Bookmark,
  row: Size,
  found: Size?,
) {
  spec keys = view_from(source, filter, place)

  require rows.is_numbered(keys, row, found)
  require if found is some(position) {
    place.gap is :before(index) and index == keys.mirror(position)
  } else {
    place.gap == :end
  }

  claim is_at_row(source, filter, place, row)

  counts_agree(
    keys.size(),
    place.is_turned,
    index => is_row(source.table, filter, index),
    at => search.has_row(keys, at),
  )

  if found is some(position) {
    counts_agree(
      keys.size(),
      place.is_turned,
      index => is_row(source.table, filter, index) and not is_ahead(source, place, index),
      at => search.has_row(keys, at) and search.comes_after(keys, at, position),
    )
  }
}
