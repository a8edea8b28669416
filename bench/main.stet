// Times a whole listing with workspaces of several sizes.

import random
import sortedread { Bookmark, Layout, read_from }

data Row { serial: u32, group: u8, name: Text }

fn serial_of(row: Row) -> u32 { row.serial }
fn group_of(row: Row) -> u8 { row.group }
fn name_of(row: Row) -> Str { row.name }

fn random_rows(size: Size) -> List<Row> {
  var rng = random.new(1)
  List.filled_by(size, _ => {
    serial = u32(rng.below(1 << 32))
    Row { serial, group: u8(rng.below(16)), name: serial.hex(8) }
  })
}

// Returns the nanoseconds for each item, in the fastest of three runs.
fn time<K: Ordered + Key + Copy>(
  rows: [Row],
  take key_of: fn(Row) -> K,
  bytes: Size,
  start: Bookmark,
) -> Int {
  var workspace = List.filled(bytes, u8(0)), fastest = Int.max_value()
  for _ in 0..3 {
    var index_sum = 0
    began = Clock.monotonic()
    _ = read_from(rows, key_of, edit workspace, start, (index, _) => {
      index_sum += index
      true
    })

    fastest = min(fastest, (Clock.monotonic() - began).micros())
    if index_sum != rows.size * (rows.size - 1) / 2 { panic("the listing is wrong") }
  }

  fastest * 1000 / rows.size
}

fn print_row(cells: [Text]) {
  Console.print(cells.map(cell => cell.pad_start(10)).join(""))
}

fn main() {
  Console.print("The last four columns are nanoseconds for each item.")
  print_row(["items", "bytes", "max reads", "u32", "turned", "16 keys", "text"])
  for (size, workspaces) in [
    (10_000, [0, 4, 16, 64, 256, 1250].list()),
    (1_000_000, [4096, 32_768, 125_000].list()),
  ] {
    rows = random_rows(size)
    for bytes in workspaces {
      numbers = [
        size,
        bytes,
        Layout.choose(size, bytes).max_reads_per_item(),
        time(rows, serial_of, bytes, Bookmark.start()),
        time(rows, serial_of, bytes, Bookmark.end().turned()),
        time(rows, group_of, bytes, Bookmark.start()),
        time(rows, name_of, bytes, Bookmark.start()),
      ]

      print_row(numbers.map(number => number.with_commas()))
    }
  }
}
