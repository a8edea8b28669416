// Odd keys, tables and uses. Each test is run with a workspace of 0, 1 and 16 bytes.

import sortedread { Bookmark, Filter, FilteredReader, Reader }
import ./support/helpers { rest, rest_of_rows, saved }

fn number_of(number: Int) -> Int { number }
fn flag_of(flag: Bool) -> Bool { flag }
fn text_of(text: Text) -> Str { text }

fn expect_text_order<n>(workspace: [u8; n]) {
  table: List<Text> = ["b", "", "B", "é", "a", "ab", ""]
  expect rest(Reader(table, text_of, workspace)) == [1, 6, 2, 4, 5, 0, 3]

  var backward = Reader(table, text_of, workspace, :backward)
  expect rest(backward) == [3, 0, 5, 4, 2, 1, 6]
  backward.seek("")
  expect backward.bookmark() == saved(25) and rest(backward) == [1, 6]
}

test "texts are in order of their bytes, and the empty one can be sought" {
  expect_text_order([u8(0xff); 0])
  expect_text_order([u8(0xff); 1])
  expect_text_order([u8(0xff); 16])
}

fn expect_extremes<n>(workspace: [u8; n]) {
  table = [Int.max_value(), 0, Int.min_value(), -1, Int.max_value()]
  var forward = Reader(table, number_of, workspace)
  expect rest(forward) == [2, 3, 1, 0, 4]
  forward.seek(Int.max_value())
  expect forward.bookmark() == saved(8) and rest(forward) == [0, 4]

  var backward = Reader(table, number_of, workspace, :backward)
  backward.seek(Int.min_value())
  expect backward.bookmark() == saved(41) and rest(backward) == [2]
}

test "the largest and the smallest integers can be listed and sought" {
  expect_extremes([u8(0xff); 0])
  expect_extremes([u8(0xff); 1])
  expect_extremes([u8(0xff); 16])
}

fn expect_flag_order<n>(workspace: [u8; n]) {
  table = [true, false, true, false]
  expect rest(Reader(table, flag_of, workspace)) == [1, 3, 0, 2]
  expect rest(Reader(table, flag_of, workspace, :backward)) == [0, 2, 1, 3]
}

test "a key of false comes before one of true" {
  expect_flag_order([u8(0xff); 0])
  expect_flag_order([u8(0xff); 1])
  expect_flag_order([u8(0xff); 16])
}

fn expect_ring_order<n>(workspace: [u8; n]) {
  table = [40, 50, 10, 20, 40]
  expect rest(Reader(table, number_of, workspace)) == [2, 3, 0, 4, 1]
  expect rest(Reader(table, number_of, workspace, :backward)) == [1, 0, 4, 3, 2]
}

test "a tie across the ends of a ring buffer stays in stored order" {
  expect_ring_order([u8(0xff); 0])
  expect_ring_order([u8(0xff); 1])
  expect_ring_order([u8(0xff); 16])
}

fn expect_copies_apart<n>(workspace: [u8; n], passed: Int, expected: [Int]) {
  table = List.filled_by(300, i => 7 * i % 300)
  var reader = Reader(table, number_of, workspace)
  for _ in 0..passed { _ = reader.next() }

  var seeker = copy reader
  seeker.seek(299)
  expect seeker.next_index() == 257 and seeker.next_index() is none

  var follower = copy reader
  for index in expected { expect reader.next_index() == index }
  for index in expected { expect follower.next_index() == index }
}

// After three items a reader may have a shortlist, and after twenty it has a tournament.
test "a copy of a reader moves by itself" {
  (passed, expected) = each((3, [129, 172]), (20, [260, 3]))
  expect_copies_apart([u8(0xff); 0], passed, expected)
  expect_copies_apart([u8(0xff); 1], passed, expected)
  expect_copies_apart([u8(0xff); 16], passed, expected)
}

data Typed { letters: Str }

Typed is Filter<Text> {
  fn passes(self, name: Text) -> Bool { name.contains(@letters) }
  fn passes_everything(self) -> Bool { @letters.is_empty() }
}

fn expect_typing<n>(workspace: [u8; n]) {
  names: List<Text> = ["bolt", "nut", "nut", "pin", "rivet"]
  var all = FilteredReader(names, text_of, workspace, Typed { letters: "" }, :backward)
  expect rest_of_rows(all) == [4, 3, 1, 2, 0]
  for _ in 0..2 { _ = all.next() }
  expect all.bookmark() == saved(53)

  var matches = FilteredReader(names, text_of, workspace, Typed { letters: "t" })
  matches.resume(all.bookmark())
  expect matches.row_number() == 1 and matches.row_count() == 4
  expect rest_of_rows(matches) == [1, 2, 0]
}

test "a bookmark from a filter that passes everything can be resumed once it doesn't" {
  expect_typing([u8(0xff); 0])
  expect_typing([u8(0xff); 1])
  expect_typing([u8(0xff); 16])
}

fn expect_last_bookmark<n>(workspace: [u8; n], size: Size, number: u64) {
  table = List.filled_by(size, i => i)
  var reader = Reader(table, number_of, workspace)
  reader.jump(size - 1)
  expect reader.next_index() == size - 1 and reader.bookmark().turned().to_u64() == number

  var later = Reader(table, number_of, workspace)
  later.resume(saved(number))
  expect later.next_index() == size - 1 and later.next_index() == size - 2
}

test "the largest bookmark fits in 16 bits with 4,096 items, but not with 4,097" {
  (size, number) = each((4096, u64(65_531)), (4097, u64(65_547)))
  expect_last_bookmark([u8(0xff); 0], size, number)
  expect_last_bookmark([u8(0xff); 1], size, number)
  expect_last_bookmark([u8(0xff); 16], size, number)
}
