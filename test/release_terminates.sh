#!/bin/sh
# Releases programs that say `must terminate`.

. test/support/project.sh

# Takes what's printed, and what to do after the first item.
expect_terminates() {
  expect_release "$1" <<END
must terminate

import local/sortedread { Reader }

fn itself(item: u32) -> u32 { item }

fn main() {
  table: List<u32> = [3, 1, 2]
  var reader = Reader(table, itself, workspace: [u8(0); 16])
  reader.seek(2)
  Console.print("{reader.next_index() else -1}")
  $2
}
END
}

expect_terminates 2 ''
expect_terminates '2 2 3 0' 'reader.jump(2)
  Console.print("{reader.row_number()} {reader.row_count()}")
  var spare = [u8(0); 16]
  _ = sortedread.read_from(table, itself, edit spare, reader.bookmark(), (index, _) => {
    Console.print("{index}")
    true
  })'
