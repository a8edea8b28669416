part of proved

// The calls that both readers have, so that one function can make them on either.
trait AnyReader<T>: Iterator {
  type SortKey: Ordered + Key + Copy
  type RowFilter: Filter<T> + Copy
  spec source(self) -> Source<T, Self.SortKey>
  spec row_filter(self) -> Self.RowFilter
  spec items_left(self) -> Int
  next_index(edit self) -> Size?
  seek(edit self, key: Self.SortKey)
  jump(edit self, row: Size)
  bookmark(self) -> Bookmark
  resume(edit self, place: Bookmark) fails OutsideTable
  row_count(self) -> Size
  row_number(self) -> Size
  layout(self) -> Layout
}

Reader<T, K, n> is AnyReader<T> {
  RowFilter = Everything
  spec fn source(self) -> Source<T, K> { @source() }
  spec fn row_filter(self) -> Everything { @row_filter() }
  spec fn items_left(self) -> Int { @items_left() }
  fn next_index(edit self) -> Size? { @next_index() }
  fn seek(edit self, key: K) { @seek(key) }
  fn jump(edit self, row: Size) { @jump(row) }
  fn bookmark(self) -> Bookmark { @bookmark() }
  fn resume(edit self, place: Bookmark) fails OutsideTable { @resume(place) }
  fn row_count(self) -> Size { @row_count() }
  fn row_number(self) -> Size { @row_number() }
  fn layout(self) -> Layout { @layout() }
}

FilteredReader<T, K, n, F: Filter<T> + Copy> is AnyReader<T> {
  RowFilter = F
  spec fn source(self) -> Source<T, K> { @source() }
  spec fn row_filter(self) -> F { @row_filter() }
  spec fn items_left(self) -> Int { @items_left() }
  fn next_index(edit self) -> Size? { @next_index() }
  fn seek(edit self, key: K) { @seek(key) }
  fn jump(edit self, row: Size) { @jump(row) }
  fn bookmark(self) -> Bookmark { @bookmark() }
  fn resume(edit self, place: Bookmark) fails OutsideTable { @resume(place) }
  fn row_count(self) -> Size { @row_count() }
  fn row_number(self) -> Size { @row_number() }
  fn layout(self) -> Layout { @layout() }
}

// Two places that face alike and have one row number have the same rows ahead of them.
proof fn a_number_settles_the_rows(
  source: Source<Part, u32>,
  filter: Search,
  a: Bookmark,
  b: Bookmark,
) {
  require faces_alike(a, b), a.is_within(source.table.size), b.is_within(source.table.size)
  require rows_behind(source, filter, a) == rows_behind(source, filter, b)
  claim every index in 0..source.table.size {
    if is_row(source.table, filter, index) {
      is_ahead(source, a, index) == is_ahead(source, b, index)
    }
  } by {
    if is_row(source.table, filter, index) {
      if is_ahead(source, a, index) and not is_ahead(source, b, index) {
        more_are_behind(source, filter, a, b, index, source.table.size)
      }

      if is_ahead(source, b, index) and not is_ahead(source, a, index) {
        more_are_behind(source, filter, b, a, index, source.table.size)
      }
    }
  }
}

proof fn more_are_behind(
  source: Source<Part, u32>,
  filter: Search,
  earlier: Bookmark,
  later: Bookmark,
  between: Int,
  end: Int,
) {
  require faces_alike(earlier, later),
    earlier.is_within(source.table.size),
    later.is_within(source.table.size)
  require is_row(source.table, filter, between),
    is_ahead(source, earlier, between),
    not is_ahead(source, later, between)
  decreases end
  claim range_list(0, end)
        .count(at => is_row(source.table, filter, at) and not is_ahead(source, earlier, at))
      + Int(between < end)
    <= range_list(0, end)
      .count(at => is_row(source.table, filter, at) and not is_ahead(source, later, at))

  if end > 0 {
    more_are_behind(source, filter, earlier, later, between, end - 1)
  }
}
