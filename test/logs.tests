// Logs, and tables that nearly are, as a caller sees them. test/reads.sh counts their reads.

import sortedread {
  Bookmark, Direction, Everything, Filter, FilteredReader, Reader, jump_from, read_filtered,
  read_from, row_count, row_number, seek_from,
}
import ./support/helpers { saved }

const tens: List<Int> = [10, 20, 30, 40, 50]

fn time_of(entry: Int) -> Int { entry }

data Page { indexes: List<Int>, end: Bookmark }

fn kept_page<n>(table: [Int], workspace: [u8; n], place: Bookmark, size: Size) -> Page {
  var reader = Reader(table, time_of, workspace), indexes = List<Int>()
  reader.resume(place)
  while indexes.size < size and reader.next_index() is some(index) { indexes.push(index) }
  Page { indexes, end: reader.bookmark() }
}

// Reads up to so many items, which have to be the same with any workspace, kept or borrowed.
fn page(table: [Int], place: Bookmark, size: Size) -> Page {
  found = kept_page(table, [u8(0xff); 0], place, size)
  expect kept_page(table, [u8(0xff); 1], place, size) == found
  expect kept_page(table, [u8(0xff); 16], place, size) == found
  expect kept_page(table, [u8(0xff); 125], place, size) == found
  for bytes in [0, 1, 16, 125] {
    var scratch = List.filled(bytes, u8(0xff)), indexes = List<Int>()
    end = read_from(table, time_of, edit scratch, place, (index, _) => {
      indexes.push(index)
      indexes.size < size
    })

    expect Page { indexes, end } == found
  }

  found
}

fn rest(table: [Int], place: Bookmark) -> List<Int> { page(table, place, table.size + 1).indexes }

test "a log is listed from either end" {
  expect rest(tens, Bookmark.start()) == [0, 1, 2, 3, 4]
  expect rest(tens, Bookmark.start(:backward)) == [4, 3, 2, 1, 0]
}

test "a log's bookmark can be resumed or turned" {
  expect page(tens, Bookmark.start(:backward), 2) == Page { indexes: [4, 3], end: saved(53) }
  expect row_number(tens, time_of, saved(53), Everything {}) == 2
  expect rest(tens, saved(53)) == [2, 1, 0]
  expect rest(tens, saved(53).turned()) == [3, 4]
}

fn expect_seek_and_jump<n>(workspace: [u8; n]) {
  var reader = Reader(tens, time_of, workspace, :backward)
  reader.seek(35)
  expect reader.bookmark() == saved(41)
  for index in [2, 1, 0] { expect reader.next_index() == index }
  reader.jump(3)
  expect reader.bookmark() == saved(25)
  for index in [1, 0] { expect reader.next_index() == index }
  expect reader.next_index() is none
}

test "a seek and a jump find their places in a log" {
  expect_seek_and_jump([u8(0xff); 0])
  expect_seek_and_jump([u8(0xff); 1])
  expect_seek_and_jump([u8(0xff); 16])
  expect seek_from(tens, time_of, Bookmark.start(:backward), 35) == saved(41)
  expect rest(tens, saved(41)) == [2, 1, 0]
  expect jump_from(tens, time_of, saved(41), 3, Everything {}) == saved(25)
  expect rest(tens, saved(25)) == [1, 0]
}

data Twenties {}

Twenties is Filter<Int> {
  fn passes(self, entry: Int) -> Bool { entry % 20 == 0 }
}

fn expect_filtered<n>(workspace: [u8; n]) {
  var reader = FilteredReader(tens, time_of, workspace, Twenties {}, :backward)
  expect reader.row_count() == 2 and row_count(tens, Twenties {}) == 2
  expect reader.next_index() == 3 and reader.next_index() == 1 and reader.next_index() is none

  var scratch = copy workspace, seen = List<Int>()
  start = Bookmark.start(:backward)
  _ = read_filtered(tens, time_of, edit scratch, start, Twenties {}, (index, _) => {
    seen.push(index)
    true
  })

  expect seen == [3, 1]
}

test "a log can be filtered" {
  expect_filtered([u8(0xff); 0])
  expect_filtered([u8(0xff); 1])
  expect_filtered([u8(0xff); 16])
}

test "a log's ties stay in stored order going backward, unless it's turned" {
  expect rest([10, 20, 20, 30], Bookmark.start(:backward)) == [3, 1, 2, 0]
  expect rest([10, 20, 20, 30], Bookmark.end().turned()) == [3, 2, 1, 0]
  expect rest([10, 20, 20, 30], Bookmark.end(:backward).turned()) == [0, 2, 1, 3]
}

test "a long log is listed in order, whole and in pages" {
  indexes = List.filled_by(1000, i => i)
  log = indexes.map(i => 3 * i)
  expect rest(log, Bookmark.start()) == indexes
  expect rest(log, Bookmark.start(:backward)) == indexes.reversed()

  first = page(log, Bookmark.start(:backward), 8)
  expect first == Page { indexes: indexes[992..].reversed(), end: saved(15_877) }
  expect page(log, first.end, 8).indexes == indexes[984..992].reversed()
}

test "a table whose clock was set back is still sorted" {
  expect rest([10, 20, 30, 40, 5], Bookmark.start()) == [4, 0, 1, 2, 3]
  expect rest([10, 20, 30, 40, 5], Bookmark.start(:backward)) == [3, 2, 1, 0, 4]
}

test "a long table with one entry out of place is still sorted" {
  var table = List.filled_by(1000, i => 3 * i)
  table[500] = 1
  expected = [0, 500] + List.filled_by(1000, i => i).filter(i => i != 0 and i != 500)
  expect rest(table, Bookmark.start()) == expected
  expect rest(table, Bookmark.start(:backward)) == expected.reversed()
}

test "any one entry may be out of place, wherever the listing resumes" {
  var table = List.filled_by(9, i => i / 2)
  table[each(0..9)] = each(-1, 2, 5)
  direction = each(Direction.all)
  sign = if direction == :forward { 1 } else { -1 }
  expected = List.filled_by(9, i => i).sorted_by(i => sign * table[i])
  for passed in 1..=9 {
    first = page(table, Bookmark.start(direction), passed)
    expect first.indexes + rest(table, first.end) == expected
    expect rest(table, first.end.turned()) == first.indexes.reversed()
  }
}
