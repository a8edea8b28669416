#!/bin/sh
# Releases a function that has a claim and uses a `Reader`, with keys that could panic. Unlike a
# filtered menu, that needs the proofs about a log.

. test/support/project.sh

# Takes a key's type and body, and then the last index.
expect_last() {
  expect_release "$3" <<END
import local/sortedread { Reader }

$parts

fn key_of(part: Part) -> $1 { $2 }

fn last_index(table: [Part]) -> Int {
  claim result >= 0

  var reader = Reader(table, key_of, [u8(0); 16]), last = 0
  while reader.next_index() is some(index) {
    decreases reader.items_left()

    last = index
  }

  last
}

fn main() { Console.print("{last_index(parts)}") }
END
}

expect_last Int '-part.stock' 1
expect_last '(Int, Str)' '(-part.stock, part.name)' 1
