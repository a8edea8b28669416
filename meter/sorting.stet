// The limits for any table, with no filter.

import sortedread { Bookmark, Direction, Layout, Reader, read_from }
import /test/support/tables { Shape, table_of }
import ./limits {
  counted_key, finding_reads, hold_to, item_limit, opening, pass_reads, read_items, start_total,
  starts,
}

pub fn check_all() {
  for start in starts() {
    for shape in Shape.all { check_shape(shape, start) }
    check_set_back(255, start)
    check_set_back(300, start)
  }

  shuffled = table_of(:thousand_keys, 10_000)
  for direction in Direction.all {
    check_first_item(shuffled, direction)
    check_pages(shuffled, [u8(0xff); 16], direction)  // Nine indexes of 14 bits only just fit.
    check_pages(shuffled, [u8(0xff); 500], direction)
  }

  check_long_jump()
}

fn check_shape(shape: Shape, start: Bookmark) {
  table = table_of(shape, 300)
  name = "{shape}, from bookmark {start.to_u64()}"

  // The shorter table has no room for a page's pass in its limit.
  check_openings(table[..255], start, name)
  check_openings(table, start, name)

  check_stages(table, [u8(0xff); 0], start, name)
  check_stages(table, [u8(0xff); 3], start, name)
  check_stages(table, [u8(0xff); 16], start, name)
  for bytes in [6, 12, 60] {
    check_read_from(table, bytes, start, "{name}, {bytes} bytes")
  }
}

fn check_openings(table: [Int], start: Bookmark, name: Str) {
  open_every_way(table, [u8(0xff); 0], start, name)
  open_every_way(table, [u8(0xff); 16], start, name)
  open_every_way(table, [u8(0xff); 100], start, name)
}

fn open_every_way<n>(table: [Int], workspace: [u8; n], start: Bookmark, table_name: Str) {
  name = "{table_name}, {table.size} items, {n} bytes"
  var reader = Reader(table, counted_key, workspace)
  layout = reader.layout()
  start_total()
  reader.resume(start)
  read_items(edit reader, layout, 1, opening, name)

  start_total()
  reader.seek(table[table.size / 2])
  hold_to(:total(layout.max_reads_until_built()), "{name}: a seek")
  read_items(edit reader, layout, 1, opening, "{name}, from a key")

  start_total()
  reader.resume(reader.bookmark().turned())
  read_items(edit reader, layout, 1, opening, "{name}, turned")
}

// The limit on building the tournament, and on the opening's items.
fn building_reads(layout: Layout) -> Int {
  2 * layout.items + opening * max(layout.max_reads_per_item(), 2)
}

// Each way in is allowed only the stages of the opening that it needs.
fn check_stages<n>(table: [Int], workspace: [u8; n], start: Bookmark, table_name: Str) {
  name = "{table_name}, {n} bytes"
  var reader = Reader(table, counted_key, workspace)
  layout = reader.layout()
  reader.resume(start)
  hold_to(:step(0), "{name}: making a reader")
  read_past_opening(edit reader, finding_reads(layout) + building_reads(layout), name)

  for tenths in [1, 5, 9] {
    from_key = "{name}, from the key at {tenths} tenths"
    reader.seek(table[table.size * tenths / 10])
    hold_to(:step(finding_reads(layout)), "{from_key}: the seek")
    found = reader.bookmark()

    // The seek made the pass, so the items after it mustn't make another.
    read_past_opening(edit reader, building_reads(layout), from_key)

    reader.resume(found)
    read_past_opening(edit reader, pass_reads(layout) + building_reads(layout), "{from_key}, again")
  }
}

// Reads the whole opening as one step, and then 40 more items.
fn read_past_opening<n>(edit reader: Reader<Int, Int, n>, opening_reads: Int, name: Str) {
  for _ in 0..opening { _ = reader.next() }
  hold_to(:step(opening_reads), "{name}: the opening")

  layout = reader.layout()
  for number in opening + 1..=opening + 40 {
    // Resuming where it already is keeps the tournament.
    reader.resume(reader.bookmark())
    read_items(edit reader, layout, number, number, name)
  }
}

fn check_read_from(table: [Int], bytes: Size, start: Bookmark, name: Str) {
  var workspace = List.filled(bytes, u8(0xff)), number = 0
  layout = Layout.choose(table.size, bytes)
  _ = read_from(table, counted_key, edit workspace, start, (_, _) => {
    number += 1
    if number == opening {
      hold_to(:step(finding_reads(layout) + building_reads(layout)), "{name}: read_from's opening")
    } else if number > opening {
      hold_to(item_limit(layout, number), "{name}: read_from's item {number}")
    }

    true
  })

  hold_to(:step(layout.max_reads_per_item()), "{name}: read_from's end")
}

// It takes a whole pass to find that this isn't a log, and a reader only makes that pass once.
fn check_set_back(size: Size, start: Bookmark) {
  table = table_of(:rising, size - 1) + [0]
  check_openings(table, start, "set back")

  var reader = Reader(table, counted_key, [u8(0xff); 16])
  for passes in [2, 1] {
    reader.resume(start)
    _ = reader.next()
    hold_to(:step(passes * size), "set back: the first item")
  }
}

fn check_first_item(shuffled: [Int], direction: Direction) {
  var reader = Reader(shuffled, counted_key, [u8(0xff); 16], direction)
  _ = reader.next()
  hold_to(:step(shuffled.size + 5), "the first item of a shuffled table")
}

// A page's pass takes the most reads at the middle key, a little over 1.5 n. Building the
// tournament as well would take over 2 n.
fn check_pages<n>(shuffled: [Int], workspace: [u8; n], direction: Direction) {
  one_pass = 5 * shuffled.size / 3
  var reader = Reader(shuffled, counted_key, workspace, direction)
  reader.seek(500)
  for _ in 0..9 { _ = reader.next() }
  hold_to(:step(one_pass), "a page from a key, {n} bytes")

  var later = Reader(shuffled, counted_key, workspace)
  later.resume(reader.bookmark())
  _ = later.next()
  hold_to(:step(one_pass), "a page from a bookmark, {n} bytes")
  for _ in 1..9 {
    _ = later.next()
    hold_to(:step(2), "the rest of that page")
  }
}

fn check_long_jump() {
  table = List.filled_by(10_000, i => 7919 * i % 10_000)
  var reader = Reader(table, counted_key, [u8(0); 0])
  reader.jump(4321)
  if reader.next_index() != 959 { panic("the jump went to the wrong row") }
  hold_to(:step(500_000), "a jump to row 4,321")
}
