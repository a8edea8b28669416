// Compares listings of tables that are too large for a unit test with a stable sort.

import random
import sortedread { Bookmark, Direction, read_from }

// No listing here takes more than a few seconds. One that had lost its speed could take hours.
const time_limit = 90s

fn itself(row: u32) -> u32 { row }

// Reads the listing in pages, each with the next of the workspace sizes.
fn read_in_pages(table: [u32], start: Bookmark, workspaces: [Size]) -> List<Int> {
  deadline = Clock.monotonic() + time_limit
  var indexes = List<Int>(), place = start
  for page, bytes in workspaces {
    var workspace = List.filled(bytes, u8(0xff))
    goal = table.size * (page + 1) / workspaces.size + 1
    place = read_from(table, itself, edit workspace, place, (index, _) => {
      if Clock.monotonic() > deadline { panic("the listing is far too slow") }
      indexes.push(index)
      indexes.size < goal
    })
  }

  indexes
}

fn is_listed_correctly(size: Size, keys: Size, workspaces: [Size], direction: Direction) -> Bool {
  var rng = random.new(size)
  table = List.filled_by(size, _ => u32(rng.below(keys)))
  var expected = List.filled_by(size, i => i)
  expected.sort_by_int(i => if direction == :forward { Int(table[i]) } else { -Int(table[i]) })
  read_in_pages(table, Bookmark.start(direction), workspaces) == expected
    and read_in_pages(table, Bookmark.end(direction).turned(), workspaces) == expected.reversed()
}

fn main() -> u8 {
  cases: List<(Size, Size, List<Size>)> = [
    (2_003, 1 << 32, [0, 1, 2, 3, 7, 8, 9]),
    (10_007, 900, [16, 33, 100, 1000, 5000]),
    (100_003, 1 << 32, [2048, 9000, 1 << 20]),
    (100_003, 5, [64, 4096, 1 << 20]),
    (1_000_003, 1 << 20, [4096, 30_000, 1 << 20]),
  ]

  for (size, keys, workspaces) in cases {
    for direction in Direction.all {
      if not is_listed_correctly(size, keys, workspaces, direction) {
        Log.line("{size} items with {keys} keys came out wrong going {direction}")
        return 1
      }
    }
  }

  0
}
