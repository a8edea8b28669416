// Yields a read-only array's items in sorted order, using whatever tiny workspace it gets.
//
//     for part in Reader(parts, name_of, workspace: [u8(0); 16]) { Console.print(part.name) }
//
// With n items and w bytes of workspace, yielding an item reads about 0.75 n / w + log2(w) keys.

pub module

import ./bookmark
import ./layout
import ./listing { Listing }

pub type Bookmark = bookmark.Bookmark
pub type Direction = bookmark.Direction
pub type Layout = layout.Layout
pub type OutsideTable = listing.OutsideTable

// Reads a table of T in order of a key K, with a workspace of n bytes.
//
// `Key` rules out floats, since a NaN has no place in an order, and items would be lost.
pub type Reader<T, K: Ordered + Key + Copy, n> { listing: Listing<T, K>, workspace: [u8; n] }

// `key_of` is a named function, and is called each time that an item is reread. It doesn't matter
// what the workspace holds.
pub fn Reader.new(
  table: [T],
  take key_of: fn(T) -> K,
  workspace: [u8; n],
  direction: Direction = :forward,
) -> Reader<T, K, n> {
  Reader { listing: Listing(table, key_of, n, direction), workspace }
}

// Returns the next item's index in the table, or none once they've all been yielded.
pub fn Reader.next_index(edit self) -> Size? { @listing.next(edit @workspace) }

pub Reader<T, K, n> is Iterator {
  // Returns the next item, which is borrowed from the table.
  fn next(edit self) -> read T? {
    index = try @next_index()
    @listing.source.table[index]
  }
}

// Moves to the first item that has this key, or to where it would be. Going forward, what's left is
// then every item whose key is at least this, and going backward, at most this.
pub fn Reader.seek(edit self, key: K) { @listing.seek(edit @workspace, key) }

// The place just before the next item, and the direction.
pub fn Reader.bookmark(self) -> Bookmark { @listing.bookmark }

// Moves to a bookmark, and takes its direction. It has to be from the same table and key, but its
// reader's workspace may have had any size. A failure leaves the reader as it was.
pub fn Reader.resume(edit self, place: Bookmark) fails OutsideTable { @listing.resume(place) }

// How the table has been divided, and what that costs.
pub fn Reader.layout(self) -> Layout { @listing.layout() }

// Calls `visit` with each index and item after a bookmark, until it returns false or there are no
// more. Returns the bookmark after the last item that it was called with.
//
// This is for a workspace whose size is only known as the program runs, or that has other uses
// between calls. It's only borrowed, so each call begins with a pass over the table.
pub fn read_from<T, K: Ordered + Key + Copy, E>(
  table: [T],
  take key_of: fn(T) -> K,
  edit workspace: [u8],
  place: Bookmark,
  visit: fn(Size, T) -> Bool fails E,
) -> Bookmark fails OutsideTable | E {
  var pass = Listing(table, key_of, workspace.size, place.direction)
  pass.resume(place)
  while pass.next(edit workspace) is some(index) {
    if not visit(index, table[index]) { break }
  }

  pass.bookmark
}
