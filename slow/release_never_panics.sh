#!/bin/sh
# Releases functions that have `claim never panics`. Each is alone in its program, since a proof can
# pass or fail by what else is there.

. test/support/project.sh

expect_release '1 2 0' <<END
import local/sortedread { Bookmark, read_from }

fn itself(item: u32) -> u32 { item }

fn list(table: [u32], edit spare: [u8]) -> List<Int> {
  claim never panics

  var indexes = List<Int>()
  _ = read_from(table, itself, edit spare, Bookmark.start(), (index, _) => {
    indexes.push(index)
    true
  })

  indexes
}

fn main() {
  var spare = [u8(0); 16]
  for index in list([3, 1, 2], edit spare) { Console.print("{index}") }
}
END

# Takes the workspace's size, and what to do after the seek.
expect_nut() {
  expect_release nut <<END
import local/sortedread { Reader }

$parts

fn name_of(part: Part) -> Str { part.name }

fn find(table: [Part]) -> Text? {
  claim never panics

  var reader = Reader(table, name_of, workspace: [u8(0); $1])
  reader.seek("m")
  $2
  (try reader.next()).name
}

fn main() { Console.print(find(parts) else "none") }
END
}

for bytes in 2 16 256; do
  expect_nut $bytes ''
  expect_nut $bytes 'reader.jump(1)'
done
