// Whether a call allocates depends on the caller's key function, so it can only be claimed in a
// whole program. This one makes every kind of call, with a text key and a number key.

import sortedread { Bookmark, Reader, read_from }

data Row { serial: u32, name: Text }

fn serial_of(row: Row) -> u32 { row.serial }
fn name_of(row: Row) -> Str { row.name }

// Counts the rows that come after the named one in order of serial number.
fn count_newer(table: [Row], name: Str, edit spare: [u8]) -> Int? {
  claim never allocates

  var by_name = Reader(table, name_of, [u8(0); 16])
  by_name.seek(name)
  row = try by_name.next()

  var by_serial = Reader(table, serial_of, [u8(0); 16], :backward)
  by_serial.seek(row.serial)
  by_serial.resume(try Bookmark.from_u64(by_serial.bookmark().turned().to_u64()))

  var count = 0
  _ = read_from(table, serial_of, edit spare, by_serial.bookmark(), (_, _) => {
    count += 1
    true
  })

  count
}

fn main() -> u8 {
  table = List.filled_by(100, i => Row { serial: u32(i), name: "unit {i}" })
  var spare = [u8(0); 4]
  if count_newer(table, "unit 42", edit spare) == 57 { 0 } else { 1 }
}
