// Yields a read-only array's items in sorted order, using whatever tiny workspace it gets.
//
//     for part in Reader(parts, name_of, workspace: [u8(0); 16]) { Console.print(part.name) }
//
// With n items and w bytes of workspace, yielding an item reads about 0.75 n / w + log2(w) keys.

pub module

// An importer may say this too, and then needs each loop to end without the help of the claims
// about the order.
must terminate

import ./bits
import ./bookmark
import ./filter
import ./finder { is_walked }
import ./layout
import ./listing { Listing }
import ./order {
  faces_alike, is_at_key, is_at_row, is_log, is_step, last_index, rows_behind, rows_in,
}
import ./view { Source, reads }

part filtered, proofs/sortedread

pub type Bookmark = bookmark.Bookmark
pub type Direction = bookmark.Direction
pub type Everything = filter.Everything
pub trait Filter<T> = filter.Filter<T>
pub type Layout = layout.Layout
pub type OutsideTable = listing.OutsideTable

// Reads a table of T in order of a key K, with a workspace of n bytes.
//
// `Key` rules out floats, since a NaN has no place in an order, and items would be lost.
//
// It passes its calls on to a `FilteredReader`. An alias of that couldn't have a `new` of its
// own, and if the filter had a default, every importer would have to trust this package.
pub type Reader<T, K: Ordered + Key + Copy, n> { all: FilteredReader<T, K, n, Everything> }

// `key_of` is a named function, and is called each time that an item is reread. It doesn't matter
// what the workspace holds.
pub fn Reader.new(
  table: [T],
  take key_of: fn(T) -> K,
  workspace: [u8; n],
  direction: Direction = :forward,
) -> Reader<T, K, n> {
  claim identical(result.source(), Source { table, key_of })
  claim result.bookmark() == Bookmark.start(direction)

  Reader { all: FilteredReader(table, key_of, workspace, Everything {}, direction) }
}

// Returns the next item's index in the table, or none once they've all been yielded.
pub fn Reader.next_index(edit self) -> Size? {
  // It's the first item that was still to come, so none is skipped or repeated.
  claim is_step(@source(), @row_filter(), (old self).bookmark(), result, @bookmark())
  claim @has_same_rows(old self)

  // `must terminate` doesn't look inside `items_left()`, so an importer's loop needs both.
  claim result is none or @items_left() < (old self).items_left()
  claim result is none or @all.listing.max_left < old @all.listing.max_left

  claim if is_log(@source()) { reads() + @reserve() <= (old self).reserve() + 5 }

  @all.next_index()
}

pub Reader<T, K, n> is Iterator {
  // Returns the next item, which is borrowed from the table.
  fn next(edit self) -> read T? {
    claim is_step(
      @source(),
      @row_filter(),
      (old self).bookmark(),
      last_index(@bookmark()),
      @bookmark(),
    )
    claim match last_index(@bookmark()) {
      some(index) => result is some(item) and identical(item, @source().table[index])
      none => result is none
    }

    claim @has_same_rows(old self)

    // `must terminate` doesn't look inside `items_left()`, so an importer's loop needs both.
    claim result is none or @items_left() < (old self).items_left()
    claim result is none or @all.listing.max_left < old @all.listing.max_left

    claim if is_log(@source()) { reads() + @reserve() <= (old self).reserve() + 5 }

    @all.next()
  }
}

// Moves to the first item that has this key, or to where it would be. Going forward, what's left is
// then every item whose key is at least this, and going backward, at most this.
pub fn Reader.seek(edit self, key: K) {
  claim is_at_key(@source(), @bookmark(), key) and faces_alike(@bookmark(), (old self).bookmark())
  claim @has_same_rows(old self)

  @all.seek(key)
}

// Moves to just before a row, or to the end if there are too few. Rows are numbered from 0, the way
// that the reader faces. It takes about 2 ln(n) passes over the table, whatever the workspace.
pub fn Reader.jump(edit self, row: Size) {
  claim is_at_row(@source(), @row_filter(), @bookmark(), row)
    and faces_alike(@bookmark(), (old self).bookmark())
  claim @has_same_rows(old self)

  @all.jump(row)
}

// The place just before the next item, and the direction.
pub fn Reader.bookmark(self) -> Bookmark { @all.bookmark() }

// Moves to a bookmark, and takes its direction. It has to be from the same table and key, but its
// reader's workspace may have had any size. A failure leaves the reader as it was.
pub fn Reader.resume(edit self, place: Bookmark) fails OutsideTable {
  claim fails == not place.is_within(@source().table.size)
  claim if fails { identical(self, old self) } else { @bookmark() == place }
  claim @has_same_rows(old self)

  @all.resume(place)
}

// How many rows there are. With no filter, every item is one, so this takes no pass.
pub fn Reader.row_count(self) -> Size {
  claim result == rows_in(@source().table, @row_filter())

  @all.listing.source.table.size
}

// How many rows are behind the reader, the way that it faces. It takes a pass over the table.
pub fn Reader.row_number(self) -> Size {
  claim result == rows_behind(@source(), @row_filter(), @bookmark())

  @all.row_number()
}

// How the table has been divided, and what that costs.
pub fn Reader.layout(self) -> Layout {
  claim result == Layout.choose(@source().table.size, n)

  @all.layout()
}

// These are a `FilteredReader`'s words for claims.
internal spec fn Reader.source(self) -> Source<T, K> { @all.source() }
internal spec fn Reader.row_filter(self) -> Everything { Everything {} }

internal spec fn Reader.has_same_rows(self, other: Reader<T, K, n>) -> Bool {
  @all.has_same_rows(other.all)
}

internal spec fn Reader.reserve(self) -> Int { @all.reserve() }

// At most this many items are left. It falls with each, so it can be a loop's `decreases`.
pub spec fn Reader.items_left(self) -> Int { @all.items_left() }

// Calls `visit` with each index and item after a bookmark, until it returns false or there are no
// more. Returns the bookmark after the last item that it was called with. If `visit` fails, so does
// this, and no bookmark is returned.
//
// This is for a workspace whose size is only known as the program runs, or that has other uses
// between calls. It's only borrowed, so each call begins with a pass over the table.
pub fn read_from<T, K: Ordered + Key + Copy, E>(
  table: [T],
  take key_of: fn(T) -> K,
  edit workspace: [u8],
  place: Bookmark,
  visit: fn(Size, T) -> Bool fails E,
) -> Bookmark fails OutsideTable | E {
  spec used = Layout.choose(table.size, (old workspace).size).bytes()
  spec source = Source { table, key_of: old key_of }

  // The bytes past the layout's are left alone.
  claim workspace[used..] == (old workspace)[used..]

  // It fails for a bookmark that's outside the table, or if `visit` does, and for nothing else.
  claim if not place.is_within(table.size) { fails OutsideTable }
  claim fails == (not place.is_within(table.size) or offer failed _) except [visit]

  // Each item that's offered is the first one ahead, and that goes on until `visit` says to stop.
  claim before offer(index) {
    place.is_within(table.size)
      and index < table.size
      and is_step(source, Everything {}, reached(place), index, place.moved_past(index))
      and not offer returned false
  } except [visit]

  claim if succeeds {
    if last offer returned false {
      result == reached(place)
    } else {
      is_step(source, Everything {}, reached(place), none, result)
    }
  } except [visit]

  // A log's next k items take at most 2n + 5k reads.
  claim before offer(_) {
    if is_log(source) { reads() <= 2 * table.size + 5 * (offer.calls.size + 1) }
  } except [visit]

  read_filtered(table, key_of, edit workspace, place, Everything {}, visit)
}

// A claim can't ask about the calls of a closure, so they all go through here.
inline fn offer<T, E>(index: Size, table: [T], visit: fn(Size, T) -> Bool fails E) -> Bool fails E {
  visit(index, table[index])
}

// Where the offers so far have led from a bookmark.
spec fn reached(start: Bookmark) -> Bookmark {
  if last offer(index) returned _ and index >= 0 { start.moved_past(index) } else { start }
}

// The calls below are a reader's, for a caller who has only a bookmark. They need no workspace.
// For a listing that has no filter, pass `Everything {}`.

// How many rows there are.
pub fn row_count<T>(table: [T], filter: any Filter<T>) -> Size {
  claim result == rows_in(table, filter)

  listing.count_rows(table, filter)
}

// How many rows are behind a bookmark, the way that it faces.
pub fn row_number<T, K: Ordered + Key + Copy>(
  table: [T],
  take key_of: fn(T) -> K,
  place: Bookmark,
  filter: any Filter<T>,
) -> Size fails OutsideTable {
  claim fails == not place.is_within(table.size)
  claim if succeeds {
    result == rows_behind(Source { table, key_of: old key_of }, filter, place)
  }

  if not place.is_within(table.size) { fail OutsideTable {} }
  listing.count_behind(Source { table, key_of }, filter, place)
}

// Returns the place just before a row, or the end if there are too few. It faces the way that the
// bookmark does, and rows are numbered that way.
pub fn jump_from<T, K: Ordered + Key + Copy>(
  table: [T],
  take key_of: fn(T) -> K,
  place: Bookmark,
  row: Size,
  filter: any Filter<T>,
) -> Bookmark fails OutsideTable {
  claim fails == not place.is_within(table.size)
  claim if succeeds {
    is_at_row(Source { table, key_of: old key_of }, filter, result, row)
      and faces_alike(result, place)
  }

  if not place.is_within(table.size) { fail OutsideTable {} }
  listing.place_at_row(Source { table, key_of }, filter, place, row)
}

// Returns the place just before the first item that has this key, or where it would be, facing the
// way that the bookmark does. It takes no filter, since a place doesn't depend on one.
pub fn seek_from<T, K: Ordered + Key + Copy>(
  table: [T],
  take key_of: fn(T) -> K,
  place: Bookmark,
  key: K,
) -> Bookmark fails OutsideTable {
  claim fails == not place.is_within(table.size)
  claim if succeeds {
    is_at_key(Source { table, key_of: old key_of }, result, key) and faces_alike(result, place)
  }

  if not place.is_within(table.size) { fail OutsideTable {} }
  listing.place_at_key(Source { table, key_of }, place, key)
}
