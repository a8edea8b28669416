// The limits with a filter, and those on a count and a row number.

import random
import sortedread {
  Bookmark, Filter, FilteredReader, jump_from, read_filtered, row_count, row_number, seek_from,
}
import /test/support/tables { Shape, table_of }
import ./limits { counted_key, counted_test, hold_to, opening, read_items, start_total, starts }

data Multiples { of: Int } where of >= 1

Multiples is Filter<Int> {
  fn passes(self, item: Int) -> Bool { counted_test(item) % @of == 0 }
}

pub fn check_all() {
  for start in starts() {
    for shape in Shape.all { check_shape(shape, start) }
  }

  table = List.filled_by(10_000, i => 7919 * i % 10_000)
  check_twenty_rows(table)
  check_bookmark_calls(table, Multiples { of: 500 })
}

// The low bits are only for the filter, so that it can leave out some of a run of ties.
fn tagged(keys: [Int]) -> List<Int> {
  var rng = random.new(1)
  keys.map(key => key * 256 + rng.below(256))
}

fn key_above_tag(item: Int) -> Int { counted_key(item >> 8) }

fn check_shape(shape: Shape, start: Bookmark) {
  table = tagged(table_of(shape, 300))
  for filter in [Multiples { of: 2 }, Multiples { of: 16 }] {
    name = "{shape}, from bookmark {start.to_u64()}, 1 in {filter.of}"
    filter_every_way(table, [u8(0xff); 3], start, filter, name)
    filter_every_way(table, [u8(0xff); 16], start, filter, name)
  }
}

// A filter adds nothing to the limits.
fn filter_every_way<n>(
  table: [Int],
  workspace: [u8; n],
  start: Bookmark,
  filter: Multiples,
  table_name: Str,
) {
  name = "{table_name}, {n} bytes"
  var reader = FilteredReader(table, key_above_tag, workspace, filter)
  start_total()
  reader.resume(start)
  read_and_count(edit reader, name)

  start_total()
  reader.seek(table[table.size / 2] >> 8)
  hold_to(:total(reader.layout().max_reads_until_built()), "{name}: a seek")
  read_and_count(edit reader, "{name}, from a key")

  reader.jump(2)
  hold_to(:step(table.size * table.size), "{name}: a jump")
  start_total()
  read_and_count(edit reader, "{name}, from a jump")
}

// Asking for the count or the row number mustn't cost the next row its tournament.
fn read_and_count<n>(edit reader: FilteredReader<Int, Int, n, Multiples>, name: Str) {
  layout = reader.layout()
  read_items(edit reader, layout, 1, opening, name)
  _ = reader.row_count()
  hold_to(:step(layout.items), "{name}: the count")
  _ = reader.row_number()
  hold_to(:step(layout.items + 1), "{name}: the row number")
  read_items(edit reader, layout, opening + 1, opening + 20, name)
}

fn check_twenty_rows(table: [Int]) {
  filter = Multiples { of: 500 }
  expected = List.filled_by(20, row => (10_000 - 500 * row) % 10_000)
  var reader = FilteredReader(table, counted_key, [u8(0xff); 16], filter), seen = List<Int>()
  if reader.row_count() != 20 { panic("the count is wrong") }
  hold_to(:step(table.size), "a reader's count")
  while reader.next_index() is some(index) { seen.push(index) }
  hold_to(:step(100_000), "a reader's 20 rows")

  var workspace = [u8(0xff); 16]
  _ = read_filtered(table, counted_key, edit workspace, Bookmark.start(), filter, (index, _) => {
    seen.push(index)
    true
  })

  hold_to(:step(100_000), "read_filtered's 20 rows")
  if seen != expected + expected { panic("the 20 rows are wrong") }
}

fn check_bookmark_calls(table: [Int], filter: Multiples) {
  _ = row_count(table, filter)
  hold_to(:step(table.size), "the count")
  place = jump_from(table, counted_key, Bookmark.start(), 12, filter)
  hold_to(:step(500_000), "a jump from a bookmark")
  _ = row_number(table, counted_key, place, filter)
  hold_to(:step(table.size + 1), "a bookmark's row number")
  _ = seek_from(table, counted_key, place, 5000)
  hold_to(:step(table.size), "a seek from a bookmark")
}
