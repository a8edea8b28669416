// Times a whole listing with workspaces of several sizes.

import random
import sortedread { Bookmark, Layout, read_from }

data Record { serial: u32, group: u8, name: Text }

fn serial_of(record: Record) -> u32 { record.serial }
fn group_of(record: Record) -> u8 { record.group }
fn name_of(record: Record) -> Str { record.name }

fn random_table(size: Size) -> List<Record> {
  var rng = random.new(1)
  List.filled_by(size, _ => {
    serial = u32(rng.below(1 << 32))
    Record { serial, group: u8(rng.below(16)), name: serial.hex(8) }
  })
}

// Returns the nanoseconds for each item, in the fastest of three runs.
fn time<K: Ordered + Key + Copy>(
  table: [Record],
  take key_of: fn(Record) -> K,
  bytes: Size,
  start: Bookmark,
) -> Int {
  var workspace = List.filled(bytes, u8(0)), fastest = Int.max_value()
  for _ in 0..3 {
    var index_sum = 0
    began = Clock.monotonic()
    _ = read_from(table, key_of, edit workspace, start, (index, _) => {
      index_sum += index
      true
    })

    fastest = min(fastest, (Clock.monotonic() - began).micros())
    if index_sum != table.size * (table.size - 1) / 2 { panic("the listing is wrong") }
  }

  fastest * 1000 / table.size
}

fn print_row(cells: [Text]) {
  Console.print(cells.map(cell => cell.pad_start(10)).join(""))
}

fn main() {
  Console.print("The last four columns are nanoseconds for each item.")
  print_row(["items", "bytes", "max reads", "u32", "turned", "16 keys", "text"])
  for (size, workspaces) in [
    (10_000, [0, 4, 16, 64, 256, 1250].list()),
    (1_000_000, [4096, 32_768, 125_000].list()),
  ] {
    table = random_table(size)
    for bytes in workspaces {
      numbers = [
        size,
        bytes,
        Layout.choose(size, bytes).max_reads_per_item(),
        time(table, serial_of, bytes, Bookmark.start()),
        time(table, serial_of, bytes, Bookmark.end().turned()),
        time(table, group_of, bytes, Bookmark.start()),
        time(table, name_of, bytes, Bookmark.start()),
      ]

      print_row(numbers.map(number => number.with_commas()))
    }
  }
}
