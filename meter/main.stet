// Makes the public calls, and after each step prints how many calls of the key function README.md
// allows it. The same goes for calls of a filter's test. test/reads.sh runs this, and does the
// counting.

import random
import sortedread {
  Bookmark, Direction, Filter, FilteredReader, Layout, Reader, jump_from, read_filtered, read_from,
  row_count, row_number, seek_from,
}
import /test/support/tables { Shape, table_of }

fn traced(row: Int) -> Int { row }
fn tested(item: Int) -> Int { item }

fn allow(reads: Int, step: Str) { Log.line("allow {reads} {step}") }

// The steps after this may go over their limits, but only within so many calls from here.
fn allow_until_built(layout: Layout) { Log.line("until {layout.max_reads_until_built()}") }

fn expect_built() { Log.line("until 0") }

// A limit on all the reads since the last mark, which holds beside each step's own.
fn allow_since_mark(reads: Int, step: Str) { Log.line("since {reads} {step}") }

fn mark() { Log.line("mark") }

fn item_limit(items: Size, bytes: Size) -> Int { Layout.choose(items, bytes).max_reads_per_item() }

fn pass_limit(items: Size, bytes: Size) -> Int {
  index_bits = max(items - 1, 0).bit_width()
  has_room = 9 * index_bits <= 8 * Layout.choose(items, bytes).bytes()
  if items >= 256 and has_room { 2 * items + 162 * index_bits } else { 0 }
}

// By the eleventh item the tournament has been built, at the latest.
const opening = 11

// The pass and the first item.
fn finding_limit(items: Size, bytes: Size) -> Int { pass_limit(items, bytes) + items }

// The tournament, and the opening's items.
fn building_limit(items: Size, bytes: Size) -> Int {
  2 * items + opening * max(item_limit(items, bytes), 2)
}

fn opening_limit(items: Size, bytes: Size) -> Int {
  finding_limit(items, bytes) + building_limit(items, bytes)
}

fn read_on<n>(edit reader: Reader<Int, Int, n>, items: Size, opening_reads: Int, name: Str) {
  for _ in 0..opening { _ = reader.next() }
  allow(opening_reads, "{name}: the opening")

  limit = item_limit(items, n)
  for _ in 0..40 {
    // Resuming where it already is keeps the tournament.
    reader.resume(reader.bookmark())
    _ = reader.next()
    allow(limit, "{name}: an item")
  }
}

fn start_and_seek<n>(table: [Int], workspace: [u8; n], start: Bookmark, name: Str) {
  var reader = Reader(table, traced, workspace)
  reader.resume(start)
  allow(0, "{name}: making a reader")
  read_on(edit reader, table.size, opening_limit(table.size, n), "{name}, {n} bytes")

  // The seek makes the pass, so the items after it mustn't make another.
  building = building_limit(table.size, n)
  for tenths in [1, 5, 9] {
    step = "{name}, {n} bytes, from the key at {tenths} tenths"
    reader.seek(table[table.size * tenths / 10])
    allow(finding_limit(table.size, n), "{step}: the seek")
    found = reader.bookmark()
    read_on(edit reader, table.size, building, step)

    reader.resume(found)
    read_on(edit reader, table.size, pass_limit(table.size, n) + building, "{step}, resumed")
  }
}

fn list_all(table: [Int], bytes: Size, start: Bookmark, name: Str) {
  var workspace = List.filled(bytes, u8(0xff)), rows = 0
  limit = item_limit(table.size, bytes)
  _ = read_from(table, traced, edit workspace, start, (_, _) => {
    rows += 1
    if rows == opening {
      allow(opening_limit(table.size, bytes), "{name}: read_from's opening")
    }

    if rows > opening { allow(limit, "{name}: read_from's item, {bytes} bytes") }
    true
  })

  allow(limit, "{name}: read_from's end")
}

// Each of the opening's items keeps to its own limit, or to the one on all the reads so far.
fn read_opening<n>(edit reader: Reader<Int, Int, n>, name: Str) {
  for _ in 0..opening {
    _ = reader.next()
    allow(reader.layout().max_reads_per_item(), "{name}, {n} bytes: an item of the opening")
  }

  expect_built()
}

fn open_every_way<n>(table: [Int], workspace: [u8; n], start: Bookmark, name: Str) {
  var reader = Reader(table, traced, workspace)
  allow_until_built(reader.layout())
  reader.resume(start)
  read_opening(edit reader, name)

  allow_until_built(reader.layout())
  reader.seek(table[table.size / 2])
  allow(0, "{name}, {n} bytes: a seek")
  read_opening(edit reader, "{name}, from a key")

  allow_until_built(reader.layout())
  reader.resume(reader.bookmark().turned())
  read_opening(edit reader, "{name}, turned")
}

// In a table that's in no particular order, a page's pass takes the most reads at the middle key,
// a little over 1.5 n. Building the tournament as well would take over 2 n.
fn read_pages<n>(table: [Int], workspace: [u8; n], direction: Direction) {
  one_pass = 5 * table.size / 3
  var reader = Reader(table, traced, workspace, direction)
  reader.seek(500)
  for _ in 0..9 { _ = reader.next() }
  allow(one_pass, "a page from a key, {n} bytes")

  var later = Reader(table, traced, workspace)
  later.resume(reader.bookmark())
  _ = later.next()
  allow(one_pass, "a page from a bookmark, {n} bytes")
  for _ in 1..9 {
    _ = later.next()
    allow(2, "the rest of that page")
  }
}

// A log is stored oldest first and shown newest first, so a seek's pass gives up.
fn read_log_page() {
  log = table_of(:rising, 300)
  var reader = Reader(log, traced, [u8(0xff); 16], :backward)
  reader.seek(250)
  for _ in 0..2 { _ = reader.next() }
  allow(pass_limit(300, 16) + 3 * 300, "one pass, the first item and the check of a log")
}

// If the log has a page of rows for each key, they need no other pass even so.
fn read_log_ties() {
  log = table_of(:long_runs, 10_000)
  var reader = Reader(log, traced, [u8(0xff); 16], :backward)
  reader.seek(500)
  allow(finding_limit(log.size, 16), "a seek in a log with ties")
  for _ in 0..10 { _ = reader.next() }
  allow(0, "a page of a log's ties")
}

fn allow_log_item(items: Size, bytes: Size, count: Int, name: Str) {
  allow_since_mark(2 * items + 5 * count, "{name}, {bytes} bytes: {count} items")
  allow(item_limit(items, bytes), "{name}, {bytes} bytes: item {count}")
  if count == opening { expect_built() }
}

fn walk_on<n>(edit reader: Reader<Int, Int, n>, name: Str) {
  mark()
  allow_until_built(reader.layout())
  for count in 1..=reader.row_count() + 1 {
    next = reader.next_index()
    allow_log_item(reader.row_count(), n, count, name)
    if next is none { break }
  }
}

// Each way in gets a new reader, which has still to notice that it has a log.
fn walk_every_way<n>(log: [Int], workspace: [u8; n], start: Bookmark, name: Str) {
  var fresh = Reader(log, traced, workspace)
  fresh.resume(start)

  var reader = copy fresh
  walk_on(edit reader, name)

  reader = copy fresh
  expect_built()
  reader.seek(log[log.size * 2 / 3])
  allow(finding_limit(log.size, n), "{name}: a seek")
  walk_on(edit reader, "{name}, from a key")

  reader = copy fresh
  reader.jump(log.size / 2)
  allow(log.size * (log.size + 1), "{name}: a jump")
  middle = reader.bookmark()
  walk_on(edit reader, "{name}, from a jump")

  reader = copy fresh
  reader.resume(middle.turned())
  walk_on(edit reader, "{name}, turned")

  var scratch = copy workspace, count = 0
  mark()
  allow_until_built(fresh.layout())
  _ = read_from(log, traced, edit scratch, middle, (_, _) => {
    count += 1
    allow_log_item(log.size, n, count, "{name}, borrowed")
    true
  })
}

fn read_long_log<n>(workspace: [u8; n]) {
  log = List.filled_by(1000, i => 3 * i)
  for (saved, wanted, limit) in [
    (0, 1001, 7000),
    (1, 1001, 7000),
    (1, 8, 2040),
    (15_877, 8, 2040),
  ] {
    place = Bookmark.from_u64(u64(saved)) else panic("it isn't a bookmark")
    var reader = Reader(log, traced, workspace), scratch = copy workspace, count = 0
    reader.resume(place)
    for _ in 0..wanted { _ = reader.next() }
    allow(limit, "a long log from bookmark {saved}, {n} bytes")

    _ = read_from(log, traced, edit scratch, place, (_, _) => {
      count += 1
      count < wanted
    })

    allow(limit, "a long log from bookmark {saved}, {n} bytes borrowed")
  }
}

// It takes a whole pass to find that this isn't a log, and a reader only makes that pass once.
fn read_set_back(start: Bookmark) {
  for size in [255, 300] {
    table = table_of(:rising, size - 1) + [0]
    open_every_way(table, [u8(0xff); 0], start, "set back")
    open_every_way(table, [u8(0xff); 16], start, "set back")
    open_every_way(table, [u8(0xff); 100], start, "set back")

    var reader = Reader(table, traced, [u8(0xff); 16])
    for passes in [2, 1] {
      reader.resume(start)
      _ = reader.next()
      allow(passes * size, "set back: the first item")
    }
  }
}

fn read_logs(start: Bookmark) {
  for shape in [Shape.rising, :short_runs, :long_runs, :all_equal] {
    for size in [1, 5, 256] {
      log = table_of(shape, size)
      name = "a log of {size}, {shape}, from bookmark {start.to_u64()}"
      walk_every_way(log, [u8(0xff); 0], start, name)
      walk_every_way(log, [u8(0xff); 16], start, name)
      walk_every_way(log, [u8(0xff); 100], start, name)
    }
  }

  expect_built()
}

fn start_shuffled(table: [Int], direction: Direction) {
  var reader = Reader(table, traced, [u8(0xff); 16], direction)
  _ = reader.next()
  allow(table.size + 5, "the first item of a shuffled table")
}

data Multiples { of: Int } where of >= 1

Multiples is Filter<Int> {
  fn passes(self, item: Int) -> Bool { tested(item) % @of == 0 }
}

// The low bits are only for the filter, so that it can leave out some of a run of ties.
fn traced_above_tag(row: Int) -> Int { traced(row >> 8) }

fn tagged(keys: [Int]) -> List<Int> {
  var rng = random.new(1)
  keys.map(key => key * 256 + rng.below(256))
}

// Asking for the count or the row number mustn't cost the next row its tournament.
fn read_rows<n>(edit reader: FilteredReader<Int, Int, n, Multiples>, items: Size, name: Str) {
  for _ in 0..opening {
    _ = reader.next()
    allow(item_limit(items, n), "{name}, {n} bytes: a row of the opening")
  }

  expect_built()
  _ = reader.row_count()
  allow(items, "{name}: the count")
  _ = reader.row_number()
  allow(items + 1, "{name}: the row number")
  for _ in 0..20 {
    _ = reader.next()
    allow(item_limit(items, n), "{name}, {n} bytes: a row")
  }
}

// A filter adds nothing to the limits.
fn filter_every_way<n>(
  table: [Int],
  workspace: [u8; n],
  start: Bookmark,
  filter: Multiples,
  name: Str,
) {
  var reader = FilteredReader(table, traced_above_tag, workspace, filter)
  allow_until_built(reader.layout())
  reader.resume(start)
  read_rows(edit reader, table.size, name)

  allow_until_built(reader.layout())
  reader.seek(table[table.size / 2] >> 8)
  allow(0, "{name}: a seek")
  read_rows(edit reader, table.size, "{name}, from a key")

  reader.jump(2)
  allow(table.size * table.size, "{name}: a jump")
  allow_until_built(reader.layout())
  read_rows(edit reader, table.size, "{name}, from a jump")
}

fn jump_in(table: [Int]) {
  var reader = Reader(table, traced, [u8(0); 0])
  reader.jump(4321)
  if reader.next_index() != 959 { panic("the jump went to the wrong row") }
  allow(500_000, "a jump to row 4,321")
}

fn list_twenty_of(table: [Int]) {
  filter = Multiples { of: 500 }
  expected = List.filled_by(20, row => (10_000 - 500 * row) % 10_000)
  var reader = FilteredReader(table, traced, [u8(0xff); 16], filter), seen = List<Int>()
  if reader.row_count() != 20 { panic("the count is wrong") }
  allow(table.size, "a reader's count")
  while reader.next_index() is some(index) { seen.push(index) }
  allow(100_000, "a reader's 20 rows")

  var workspace = [u8(0xff); 16]
  _ = read_filtered(table, traced, edit workspace, Bookmark.start(), filter, (index, _) => {
    seen.push(index)
    true
  })

  allow(100_000, "read_from's 20 rows")
  if seen != expected + expected { panic("the 20 rows are wrong") }

  _ = row_count(table, filter)
  allow(table.size, "the count")
  place = jump_from(table, traced, Bookmark.start(), 12, filter)
  allow(500_000, "a jump from a bookmark")
  _ = row_number(table, traced, place, filter)
  allow(table.size + 1, "a bookmark's row number")
  _ = seek_from(table, traced, place, 5000)
  allow(table.size, "a seek from a bookmark")
}

fn main() {
  multiplied = List.filled_by(10_000, i => 7919 * i % 10_000)
  jump_in(multiplied)
  list_twenty_of(multiplied)
  read_log_page()
  read_log_ties()
  read_long_log([u8(0xff); 0])
  read_long_log([u8(0xff); 1])
  read_long_log([u8(0xff); 16])
  read_long_log([u8(0xff); 125])
  for direction in Direction.all {
    long = table_of(:thousand_keys, 10_000)
    read_pages(long, [u8(0xff); 16], direction)  // Nine indexes of 14 bits only just fit.
    read_pages(long, [u8(0xff); 500], direction)
    start_shuffled(long, direction)

    for start in [Bookmark.start(direction), Bookmark.end(direction).turned()] {
      read_logs(start)
      read_set_back(start)
      for shape in Shape.all {
        table = table_of(shape, 300)
        name = "{shape}, from bookmark {start.to_u64()}"
        start_and_seek(table, [u8(0xff); 0], start, name)
        start_and_seek(table, [u8(0xff); 3], start, name)
        start_and_seek(table, [u8(0xff); 16], start, name)
        for bytes in [6, 12, 60] { list_all(table, bytes, start, name) }

        // The shorter table has no room for a page's pass in its limit.
        for size in [255, 300] {
          open_every_way(table[..size], [u8(0xff); 0], start, name)
          open_every_way(table[..size], [u8(0xff); 16], start, name)
          open_every_way(table[..size], [u8(0xff); 100], start, name)
        }

        for filter in [Multiples { of: 2 }, Multiples { of: 16 }] {
          filter_every_way(tagged(table), [u8(0xff); 3], start, filter, "{name}, 1 in {filter.of}")
          filter_every_way(tagged(table), [u8(0xff); 16], start, filter, "{name}, 1 in {filter.of}")
        }
      }
    }
  }

  Log.line("done")
}
