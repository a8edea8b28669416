// Whether a call allocates depends on the caller's key function, so it can only be claimed in a
// whole program. This one makes every kind of call, with a text key and a number key, and with a
// filter that borrows some letters.

import sortedread {
  Bookmark, Filter, FilteredReader, Reader, jump_from, read_filtered, read_from, row_count,
  row_number, seek_from,
}

data Part { serial: u32, name: Text }

fn serial_of(part: Part) -> u32 { part.serial }
fn name_of(part: Part) -> Str { part.name }

// Counts the parts that come after the named one in order of serial number.
fn count_newer(table: [Part], name: Str, edit spare: [u8]) -> Int? {
  claim never allocates

  var by_name = Reader(table, name_of, [u8(0); 16])
  by_name.seek(name)
  part = try by_name.next()

  var by_serial = Reader(table, serial_of, [u8(0); 16], :backward)
  by_serial.seek(part.serial)
  by_serial.resume(try Bookmark.from_u64(by_serial.bookmark().turned().to_u64()))

  var count = 0
  _ = read_from(table, serial_of, edit spare, by_serial.bookmark(), (_, _) => {
    count += 1
    true
  })

  count
}

data Search { letters: Str, min_serial: u32 }

Search is Filter<Part> {
  fn passes(self, part: Part) -> Bool {
    part.serial >= @min_serial and part.name.contains(@letters)
  }
}

// Returns the serial number of a search's middle row, if a reader and a bookmark agree on it.
fn middle_serial(table: [Part], letters: Str, min_serial: u32, edit spare: [u8]) -> u32? {
  claim never allocates

  filter = Search { letters, min_serial }
  var reader = FilteredReader(table, name_of, [u8(0); 16], filter)
  reader.seek(letters)
  reader.jump(reader.row_count() / 2)
  number = reader.row_number()
  middle = try reader.next()

  var place = seek_from(table, name_of, Bookmark.start(), letters), serial: u32? = none
  place = jump_from(table, name_of, place, row_count(table, filter) / 2, filter)
  if row_number(table, name_of, place, filter) != number { return none }
  _ = read_filtered(table, name_of, edit spare, place, filter, (_, part) => {
    serial = part.serial
    false
  })

  if serial == middle.serial { serial } else { none }
}

fn main() -> u8 {
  table = List.filled_by(100, i => Part { serial: u32(i), name: "unit {i}" })
  var spare = [u8(0); 4]
  if count_newer(table, "unit 42", edit spare) != 57 { return 1 }
  if middle_serial(table, "7", 50, edit spare) == 75 { 0 } else { 1 }
}
