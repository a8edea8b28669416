// Filters, row numbers and jumps, as a caller sees them.

import sortedread {
  Bookmark, Direction, Everything, Filter, FilteredReader, OutsideTable, Reader, jump_from,
  read_filtered, row_count, row_number, seek_from,
}
import ./support/helpers { AtLeast, Fault, key_of, rest_of_rows, saved }

const faults: List<Fault> = [
  (30, 3),
  (10, 1),
  (20, 2),
  (10, 3),
  (30, 1),
  (20, 1),
  (10, 2),
  (40, 1),
].map(((key, severity)) => Fault { key, severity })

const serious = AtLeast { severity: 2 }

fn reader_at<n, F: Filter<Fault>>(
  table: [Fault],
  workspace: [u8; n],
  place: Bookmark,
  take filter: F,
) -> FilteredReader<Fault, Int, n, F> {
  var reader = FilteredReader(table, key_of, workspace, filter)
  reader.resume(place)
  reader
}

// Reads these rows, and asks for the row number before and after each.
fn expect_numbered<n, F: Filter<Fault>>(
  take reader: FilteredReader<Fault, Int, n, F>,
  first: Int,
  rows: [Int],
) {
  expect reader.row_number() == first and reader.row_count() == first + rows.size
  for done, index in rows {
    expect reader.next_index() == index and reader.row_number() == first + done + 1
  }

  expect reader.next_index() is none and reader.row_number() == reader.row_count()
}

// Expects a place to have this row number, and these rows after it. That's with 0, 1 and 16 bytes
// of workspace, kept and borrowed.
fn expect_rows<F: Filter<Fault> + Copy>(
  table: [Fault],
  filter: F,
  place: Bookmark,
  number: Int,
  rows: [Int],
) {
  expect_numbered(reader_at(table, [u8(0xff); 0], place, filter), number, rows)
  expect_numbered(reader_at(table, [u8(0xff); 1], place, filter), number, rows)
  expect_numbered(reader_at(table, [u8(0xff); 16], place, filter), number, rows)

  expect row_count(table, filter) == number + rows.size
  expect row_number(table, key_of, place, filter) == number
  expect row_number(table, key_of, place.turned(), filter) == rows.size
  for bytes in [0, 1, 16] {
    var scratch = List.filled(bytes, u8(0xff)), seen = List<Int>()
    _ = read_filtered(table, key_of, edit scratch, place, filter, (index, _) => {
      seen.push(index)
      true
    })

    expect seen == rows
  }
}

test "the rows are the items that pass, in their usual order" {
  expect_rows(faults, serious, Bookmark.start(), 0, [3, 6, 2, 0])
  expect_rows(faults, serious, Bookmark.start(:backward), 0, [0, 2, 3, 6])
  expect_rows(faults, serious, Bookmark.end().turned(), 0, [0, 2, 6, 3])
  expect rest_of_rows(FilteredReader(faults, key_of, [u8(0); 1], serious, :backward))
    == [0, 2, 3, 6]
}

fn after_jump<n, F: Filter<Fault>>(
  take reader: FilteredReader<Fault, Int, n, F>,
  row: Size,
) -> Bookmark {
  reader.jump(row)
  reader.bookmark()
}

// Returns where a jump leads, which has to be the same with any workspace, kept or borrowed.
fn jumped<F: Filter<Fault> + Copy>(
  table: [Fault],
  filter: F,
  place: Bookmark,
  row: Size,
) -> Bookmark {
  landed = jump_from(table, key_of, place, row, filter)
  expect after_jump(reader_at(table, [u8(0xff); 0], place, filter), row) == landed
  expect after_jump(reader_at(table, [u8(0xff); 1], place, filter), row) == landed
  expect after_jump(reader_at(table, [u8(0xff); 16], place, filter), row) == landed
  landed
}

test "a jump moves to just before a row, from anywhere" {
  all = Everything {}
  expect jumped(faults, all, Bookmark.start(), 4) == saved(88)
  expect_rows(faults, all, saved(88), 4, [5, 0, 4, 7])
  expect_rows(faults, all, jumped(faults, all, Bookmark.end(), 1), 1, [3, 6, 2, 5, 0, 4, 7])
  expect_rows(faults, all, jumped(faults, all, Bookmark.start(:backward), 5), 5, [1, 3, 6])
}

fn expect_plain_jumps<n>(workspace: [u8; n]) {
  var reader = Reader(faults, key_of, workspace)
  reader.jump(4)
  expect reader.bookmark() == saved(88) and reader.row_number() == 4 and reader.row_count() == 8
  for index in [5, 0, 4, 7] { expect reader.next_index() == index }
  expect reader.next_index() is none and reader.row_number() == 8
  reader.jump(1)
  expect reader.next_index() == 3

  var backward = Reader(faults, key_of, workspace, :backward)
  backward.jump(5)
  for index in [1, 3, 6] { expect backward.next_index() == index }

  var empty = Reader(faults[..0], key_of, workspace)
  expect empty.row_count() == 0 and empty.row_number() == 0
  empty.jump(0)
  expect empty.next_index() is none and empty.row_number() == 0
}

test "with no filter, every item is a row" {
  expect_plain_jumps([u8(0xff); 0])
  expect_plain_jumps([u8(0xff); 1])
  expect_plain_jumps([u8(0xff); 16])
}

test "a jump counts only rows, and keeps the way that ties are listed" {
  expect_rows(faults, serious, jumped(faults, serious, Bookmark.start(:backward), 2), 2, [3, 6])
  expect_rows(faults, serious, jumped(faults, serious, Bookmark.end().turned(), 2), 2, [6, 3])
}

test "a jump to the count or beyond goes to the end" {
  expect jumped(faults, serious, Bookmark.start(), each(4, 1000, 1 << 56)) == saved(12)
  expect_rows(faults, serious, saved(12), 4, [])
}

test "a bookmark can be resumed under a filter that its item doesn't pass" {
  var reader = Reader(faults, key_of, [u8(0); 1])
  for index in [1, 3, 6, 2, 5] { expect reader.next_index() == index }
  expect reader.bookmark().to_u64() == 84 and reader.row_number() == 5
  expect row_number(faults, key_of, saved(84), Everything {}) == 5
  expect row_count(faults, Everything {}) == 8
  expect_rows(faults, serious, saved(84), 3, [0])
  expect_rows(faults, serious, saved(84).turned(), 1, [2, 6, 3])
}

fn expect_seek<n>(workspace: [u8; n], key: Int, number: u64, rows: [Int]) {
  var reader = FilteredReader(faults, key_of, workspace, serious)
  reader.seek(key)
  expect reader.bookmark().to_u64() == number and rest_of_rows(reader) == rows
}

test "starting at a key gives the same bookmark with a filter" {
  (key, number, rows) = each((10, u64(24), [3, 6, 2, 0].list()), (35, u64(120), List<Int>()))
  expect_seek([u8(0); 0], key, number, rows)
  expect_seek([u8(0); 1], key, number, rows)
  expect_seek([u8(0); 16], key, number, rows)
  expect seek_from(faults, key_of, Bookmark.start(), key) == saved(number)
  expect_rows(faults, serious, saved(number), 4 - rows.size, rows)
  expect_rows(faults, Everything {}, saved(24), 0, [1, 3, 6, 2, 5, 0, 4, 7])
}

test "a listing may have no rows" {
  direction = each(Direction.all)
  place = each(Bookmark.start(direction), Bookmark.end(direction))
  expect_rows(faults, AtLeast { severity: 4 }, place, 0, [])
  expect_rows([], Everything {}, place, 0, [])
  expect jumped(faults, AtLeast { severity: 4 }, place, 0) == Bookmark.end(direction)
  expect jumped([], Everything {}, place, 0) == Bookmark.end(direction)
}

test "a bookmark that's outside the table is refused with a filter too" {
  var scratch = [u8(0); 16], reader = FilteredReader(faults, key_of, scratch, serious)
  expect reader.resume(saved(132)) fails OutsideTable {}
  expect rest_of_rows(reader) == [3, 6, 2, 0]

  expect row_number(faults, key_of, saved(132), serious) fails OutsideTable {}
  expect jump_from(faults, key_of, saved(132), 0, serious) fails OutsideTable {}
  expect seek_from(faults, key_of, saved(132), 10) fails OutsideTable {}

  bytes = each(0, 1, 16)
  expect read_filtered(
    faults,
    key_of,
    edit scratch[..bytes],
    saved(132),
    serious,
    (_, _) => true,
  ) fails OutsideTable {}
}

data Containing { letters: Str }

Containing is Filter<Text> {
  fn passes(self, name: Text) -> Bool { name.contains(@letters) }
}

fn whole(name: Text) -> Str { name }

test "a filter can borrow the letters that have been typed" {
  names: List<Text> = ["washer", "bolt", "nut", "rivet", "bracket"]
  var typed = ""
  for (letter, expected) in [("e", "bracket rivet washer"), ("t", "bracket rivet")] {
    typed.add(letter)
    reader = FilteredReader(names, whole, [u8(0); 1], Containing { letters: typed })
    expect reader.map(name => copy name).join(" ") == expected
  }
}

data Mistaken {}

Mistaken is Filter<Fault> {
  fn passes(self, fault: Fault) -> Bool { serious.passes(fault) }
  fn passes_everything(self) -> Bool { true }
}

test "a filter that wrongly says that everything passes still gets just its rows" {
  (run, shift, direction) = (each(1, 20), each(0, 2), each(Direction.all))
  log = List.filled_by(600, i => Fault { key: i / run, severity: (i + shift) % 3 })
  var reader = FilteredReader(log, key_of, [u8(0); 16], Mistaken {}, direction)
  var honest = FilteredReader(log, key_of, [u8(0); 16], serious, direction)
  if each(false, true) {
    reader.seek(log[500].key)
    honest.seek(log[500].key)
  }

  expect rest_of_rows(reader) == rest_of_rows(honest)
}
