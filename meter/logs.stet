// The limits for a log, which is in order already.

import sortedread { Bookmark, Layout, Reader, read_from }
import /test/support/tables { Shape, table_of }
import ./limits { counted_key, finding_reads, hold_to, item_limit, pass_reads, start_total, starts }

pub fn check_all() {
  for start in starts() {
    for shape in [Shape.rising, :short_runs, :long_runs, :all_equal] { check_shape(shape, start) }
  }

  check_long_log([u8(0xff); 0])
  check_long_log([u8(0xff); 1])
  check_long_log([u8(0xff); 16])
  check_long_log([u8(0xff); 125])
  check_newest_first()
  check_page_of_ties()
}

fn check_shape(shape: Shape, start: Bookmark) {
  for size in [1, 5, 256] {
    log = table_of(shape, size)
    name = "a log of {size}, {shape}, from bookmark {start.to_u64()}"
    walk_every_way(log, [u8(0xff); 0], start, name)
    walk_every_way(log, [u8(0xff); 16], start, name)
    walk_every_way(log, [u8(0xff); 100], start, name)
  }
}

// Each way in gets a new reader, which has still to notice that it has a log.
fn walk_every_way<n>(log: [Int], workspace: [u8; n], start: Bookmark, log_name: Str) {
  name = "{log_name}, {n} bytes"
  var fresh = Reader(log, counted_key, workspace)
  fresh.resume(start)

  var reader = copy fresh
  walk_to_end(edit reader, name)

  reader = copy fresh
  reader.seek(log[log.size * 2 / 3])
  hold_to(:step(finding_reads(fresh.layout())), "{name}: a seek")
  walk_to_end(edit reader, "{name}, from a key")

  reader = copy fresh
  reader.jump(log.size / 2)
  hold_to(:step(log.size * (log.size + 1)), "{name}: a jump")
  middle = reader.bookmark()
  walk_to_end(edit reader, "{name}, from a jump")

  reader = copy fresh
  reader.resume(middle.turned())
  walk_to_end(edit reader, "{name}, turned")

  var scratch = copy workspace, number = 0
  start_total()
  _ = read_from(log, counted_key, edit scratch, middle, (_, _) => {
    number += 1
    hold_log_item(fresh.layout(), number, "{name}, borrowed")
    true
  })
}

fn walk_to_end<n>(edit reader: Reader<Int, Int, n>, name: Str) {
  start_total()
  for number in 1..=reader.row_count() + 1 {
    next = reader.next_index()
    hold_log_item(reader.layout(), number, name)
    if next is none { break }
  }
}

// A log keeps to any table's limit for an item, and to 2n + 5k as well.
fn hold_log_item(layout: Layout, number: Int, name: Str) {
  hold_to(item_limit(layout, number), "{name}: item {number}")
  hold_to(:total(2 * layout.items + 5 * number), "{name}: {number} items")
}

fn check_long_log<n>(workspace: [u8; n]) {
  log = List.filled_by(1000, i => 3 * i)
  for (saved, wanted, most) in [(0, 1001, 7000), (1, 1001, 7000), (1, 8, 2040), (15_877, 8, 2040)] {
    place = Bookmark.from_u64(u64(saved)) else panic("it isn't a bookmark")
    var reader = Reader(log, counted_key, workspace), scratch = copy workspace, count = 0
    reader.resume(place)
    for _ in 0..wanted { _ = reader.next() }
    hold_to(:step(most), "a long log from bookmark {saved}, {n} bytes")

    _ = read_from(log, counted_key, edit scratch, place, (_, _) => {
      count += 1
      count < wanted
    })

    hold_to(:step(most), "a long log from bookmark {saved}, {n} bytes borrowed")
  }
}

// A log is stored oldest first and shown newest first, so a seek's pass gives up.
fn check_newest_first() {
  log = table_of(:rising, 300)
  var reader = Reader(log, counted_key, [u8(0xff); 16], :backward)
  reader.seek(250)
  for _ in 0..2 { _ = reader.next() }
  most = pass_reads(reader.layout()) + 3 * log.size
  hold_to(:step(most), "one pass, the first item and the check of a log")
}

// If the log has a page of items for each key, they need no other pass even so.
fn check_page_of_ties() {
  log = table_of(:long_runs, 10_000)
  var reader = Reader(log, counted_key, [u8(0xff); 16], :backward)
  reader.seek(500)
  hold_to(:step(finding_reads(reader.layout())), "a seek in a log with ties")
  for _ in 0..10 { _ = reader.next() }
  hold_to(:step(0), "a page of a log's ties")
}
