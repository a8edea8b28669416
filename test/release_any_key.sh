#!/bin/sh
# A program that has no claims is released without any proof of the package's, whichever calls it
# makes. So it doesn't matter what its key function and its filter do. These may panic or hang.

. test/support/project.sh

expect_release 'nut 2 2 1 2 nut washer washer washer' <<END
import local/sortedread {
  Bookmark, Filter, FilteredReader, Reader, jump_from, read_filtered, read_from, row_count,
  row_number, seek_from,
}

$parts

// The Collatz steps from a number to 1. There are 7 from 20, 8 from 40 and 16 from 7.
fn steps_from(start: Int) -> Int {
  var number = start, steps = 0
  while number != 1 {
    number = if number % 2 == 0 { number / 2 } else { 3 * number + 1 }
    steps += 1
  }

  steps
}

fn key_of(part: Part) -> (Int, Str) { (steps_from(part.stock), part.name[1..].trim()) }

data Search { limit: Str }

Search is Filter<Part> {
  fn passes(self, part: Part) -> Bool {
    steps_from(part.stock) < (@limit.to_int() else panic("it's a number"))
  }
}

fn main() {
  search = Search { limit: "10" }
  var menu = FilteredReader(parts, key_of, [u8(0); 16], search, :backward)
  menu.seek((0, ""))
  menu.resume(Bookmark.end().turned())
  menu.jump(1)
  if menu.next() is some(part) {
    Console.print("{part.name} {menu.row_number()} {menu.row_count()}")
  }

  var spare = [u8(0); 16]
  second = seek_from(parts, key_of, Bookmark.start(), (8, ""))
  first = jump_from(parts, key_of, second, 0, search)
  Console.print("{row_number(parts, key_of, second, search)} {row_count(parts, search)}")
  _ = read_filtered(parts, key_of, edit spare, first, search, (_, part) => show(part))
  _ = read_from(parts, key_of, edit spare, second, (_, part) => not show(part))

  var reader = Reader(parts, key_of, [u8(0); 2])
  reader.seek((0, ""))
  reader.resume(second)
  reader.jump(reader.row_number())
  if reader.next() is some(part) { Console.print(part.name) }
}

fn show(part: Part) -> Bool {
  Console.print(part.name)
  true
}
END

if grep '^Proved' release.log; then exit 1; fi
