// What the tests of the public calls share.

import sortedread { Bookmark, Filter, FilteredReader, Reader }

pub data Fault { key: Int, severity: Int }

pub fn key_of(fault: Fault) -> Int { fault.key }

pub data AtLeast { severity: Int }

pub AtLeast is Filter<Fault> {
  fn passes(self, fault: Fault) -> Bool { fault.severity >= @severity }
}

pub fn saved(number: u64) -> Bookmark {
  Bookmark.from_u64(number) else panic("it isn't a bookmark")
}

// These two return the indexes that a reader has still to give.
pub fn rest<T, K: Ordered + Key + Copy, n>(take reader: Reader<T, K, n>) -> List<Int> {
  var remaining = take reader, indexes = List<Int>()
  while remaining.next_index() is some(index) { indexes.push(index) }
  indexes
}

pub fn rest_of_rows<T, K: Ordered + Key + Copy, n, F: Filter<T>>(
  take reader: FilteredReader<T, K, n, F>,
) -> List<Int> {
  var remaining = take reader, indexes = List<Int>()
  while remaining.next_index() is some(index) { indexes.push(index) }
  indexes
}
