// The calls that list just the items that pass a filter. Those items are the rows. `Reader` and
// `read_from` are these, with a filter that passes everything.

part of sortedread

// Its calls are described on `Reader`.
pub type FilteredReader<T, K: Ordered + Key + Copy, n, F: Filter<T>> {
  listing: Listing<T, K, F>,
  workspace: [u8; n],
}
  claim @listing.is_using(@workspace)
  claim @listing.layout() == Layout.choose(@listing.source.table.size, n)

pub fn FilteredReader.new(
  table: [T],
  take key_of: fn(T) -> K,
  workspace: [u8; n],
  take filter: F,
  direction: Direction = :forward,
) -> FilteredReader<T, K, n, F> {
  claim identical(result.source(), Source { table, key_of })
    and identical(result.row_filter(), filter)
  claim result.bookmark() == Bookmark.start(direction)

  FilteredReader { listing: Listing(table, key_of, n, direction, filter), workspace }
}

pub fn FilteredReader.next_index(edit self) -> Size? {
  claim is_step(@source(), @row_filter(), (old self).bookmark(), result, @bookmark())
  claim @has_same_rows(old self)

  // `must terminate` doesn't look inside `items_left()`, so an importer's loop needs both.
  claim result is none or @items_left() < (old self).items_left()
  claim result is none or @listing.max_left < old @listing.max_left

  claim if is_walked(@source(), @row_filter()) { reads() + @reserve() <= (old self).reserve() + 5 }

  @listing.next(edit @workspace)
}

pub FilteredReader<T, K, n, F> is Iterator {
  fn next(edit self) -> read T? {
    claim is_step(
      @source(),
      @row_filter(),
      (old self).bookmark(),
      last_index(@bookmark()),
      @bookmark(),
    )
    claim match last_index(@bookmark()) {
      some(index) => result is some(item) and identical(item, @source().table[index])
      none => result is none
    }

    claim @has_same_rows(old self)

    // `must terminate` doesn't look inside `items_left()`, so an importer's loop needs both.
    claim result is none or @items_left() < (old self).items_left()
    claim result is none or @listing.max_left < old @listing.max_left

    claim if is_walked(@source(), @row_filter()) {
      reads() + @reserve() <= (old self).reserve() + 5
    }

    index = try @next_index()
    @listing.source.table[index]
  }
}

// The bookmark is the same with any filter, so the item that it names may not be a row.
pub fn FilteredReader.seek(edit self, key: K) {
  claim is_at_key(@source(), @bookmark(), key) and faces_alike(@bookmark(), (old self).bookmark())
  claim @has_same_rows(old self)

  @listing.seek(edit @workspace, key)
}

pub fn FilteredReader.jump(edit self, row: Size) {
  claim is_at_row(@source(), @row_filter(), @bookmark(), row)
    and faces_alike(@bookmark(), (old self).bookmark())
  claim @has_same_rows(old self)

  @listing.jump(row)
}

pub fn FilteredReader.bookmark(self) -> Bookmark { @listing.bookmark }

// The bookmark may be from a listing with another filter, or with none.
pub fn FilteredReader.resume(edit self, place: Bookmark) fails OutsideTable {
  claim fails == not place.is_within(@source().table.size)
  claim if fails { identical(self, old self) } else { @bookmark() == place }
  claim @has_same_rows(old self)

  @listing.resume(place)
}

// This tests every item, each time that it's called.
pub fn FilteredReader.row_count(self) -> Size {
  claim result == rows_in(@source().table, @row_filter())

  listing.count_rows(@listing.source.table, @listing.filter)
}

pub fn FilteredReader.row_number(self) -> Size {
  claim result == rows_behind(@source(), @row_filter(), @bookmark())

  listing.count_behind(@listing.source, @listing.filter, @listing.bookmark)
}

pub fn FilteredReader.layout(self) -> Layout {
  claim result == Layout.choose(@source().table.size, n)

  @listing.layout()
}

internal spec fn FilteredReader.source(self) -> Source<T, K> { @listing.source }
internal spec fn FilteredReader.row_filter(self) -> F { @listing.filter }

internal spec fn FilteredReader.has_same_rows(self, other: FilteredReader<T, K, n, F>) -> Bool {
  identical(@source(), other.source()) and identical(@row_filter(), other.row_filter())
}

// The rest of a log takes at most five reads for each item, and this many more. It's at most 2n.
internal spec fn FilteredReader.reserve(self) -> Int { @listing.reserve() }

pub spec fn FilteredReader.items_left(self) -> Int { @listing.max_left }

// Calls `visit` with each row after a bookmark, as `read_from` does with each item.
pub fn read_filtered<T, K: Ordered + Key + Copy, E>(
  table: [T],
  take key_of: fn(T) -> K,
  edit workspace: [u8],
  place: Bookmark,
  take filter: any Filter<T>,
  visit: fn(Size, T) -> Bool fails E,
) -> Bookmark fails OutsideTable | E {
  spec used = Layout.choose(table.size, (old workspace).size).bytes()
  spec source = Source { table, key_of: old key_of }

  claim workspace[used..] == (old workspace)[used..]
  claim if not place.is_within(table.size) { fails OutsideTable }
  claim fails == (not place.is_within(table.size) or offer failed _) except [visit]

  claim before offer(index) {
    place.is_within(table.size)
      and index < table.size
      and is_step(source, old filter, reached(place), index, place.moved_past(index))
      and not offer returned false
  } except [visit]

  claim if succeeds {
    if last offer returned false {
      result == reached(place)
    } else {
      is_step(source, old filter, reached(place), none, result)
    }
  } except [visit]

  claim before offer(_) {
    if is_walked(source, old filter) { reads() <= 2 * table.size + 5 * (offer.calls.size + 1) }
  } except [visit]

  var pass = Listing(table, key_of, workspace.size, place.direction, filter)
  spec opened = pass
  pass.resume(place)
  while pass.next(edit workspace) is some(index) {
    invariant pass.bookmark == reached(place)
      and faces_alike(place, pass.bookmark)
      and not offer returned false
    invariant if is_walked(source, old filter) {
      reads() + pass.reserve() <= 2 * table.size + 5 * offer.calls.size
    }

    decreases pass.max_left

    proof bits.later_bytes_are_kept(old workspace, workspace, opened.layout().used_bytes())
    if not offer(index, table, visit) { break }
  }

  proof bits.later_bytes_are_kept(old workspace, workspace, opened.layout().used_bytes())
  pass.bookmark
}
