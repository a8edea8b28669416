#!/bin/sh
# Releases menus whose keys and filters look things up, or do arithmetic that could panic.
# MUST and EXTRA, if they're set, are a line and some more code for each program.

. test/support/project.sh

# Takes a key's type and body, a filter's field, test and value, and then the rows.
expect_menu() {
  expect_release "$6" <<END
$MUST

import local/sortedread { Filter, FilteredReader }

$parts

$EXTRA

const labels: List<Text> = ["d", "c", "a", "b"]

fn key_of(part: Part) -> $1 { $2 }

data Search { $3 }

Search is Filter<Part> {
  fn passes(self, part: Part) -> Bool { $4 }
}

fn main() {
  for part in FilteredReader(parts, key_of, [u8(0); 16], Search { $5 }) { Console.print(part.name) }
}
END
}

expect_by_key() {
  expect_menu "$1" "$2" 'letters: Str' 'part.name.contains(@letters)' 'letters: "t"' "$3"
}

expect_filtered() {
  expect_menu Str part.name "$1" "$2" "$3" 'nut washer'
}

expect_by_key Str 'part.name.trim()' 'bolt nut'
expect_by_key Str 'labels[part.shelf]' 'nut bolt'
expect_by_key Int '-part.stock' 'nut bolt'
expect_by_key Int 'part.stock * Int(part.shelf)' 'bolt nut'

expect_filtered 'step: Int' 'part.stock % @step == 0' 'step: 20'
expect_filtered 'shown: [Bool; 4]' '@shown[part.shelf]' 'shown: [false, false, true, false]'
expect_filtered 'need: Int' 'part.stock - @need > 5' 'need: 10'
expect_filtered 'mask: u8' '(@mask >> part.shelf) & 1 == 1' 'mask: 4'
