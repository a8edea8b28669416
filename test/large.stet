// Compares listings of tables that are too large for a unit test with a stable sort.

import random
import sortedread {
  Bookmark, Direction, Filter, jump_from, read_filtered, read_from, row_count, row_number,
}

// No listing here takes more than a few seconds. One that had lost its speed could take hours.
const time_limit = 90s

fn itself(item: u32) -> u32 { item }

data Odd {}

Odd is Filter<u32> {
  fn passes(self, item: u32) -> Bool { item % 2 == 1 }
}

// Whether a jump two thirds of the way down a filtered listing finds the right page.
fn is_page_found(table: [u32], start: Bookmark, sorted: [Int], bytes: Size) -> Bool {
  rows = sorted.filter(index => table[index] % 2 == 1)
  row = rows.size * 2 / 3
  place = jump_from(table, itself, start, row, Odd {})
  var workspace = List.filled(bytes, u8(0xff)), page = List<Int>()
  after = read_filtered(table, itself, edit workspace, place, Odd {}, (index, _) => {
    page.push(index)
    page.size < 100
  })

  page == rows[row..row + 100]
    and row_number(table, itself, after, Odd {}) == row + 100
    and row_count(table, Odd {}) == rows.size
}

// Reads the listing in pages, each with the next of the workspace sizes.
fn read_in_pages(table: [u32], start: Bookmark, workspaces: [Size]) -> List<Int> {
  deadline = Clock.monotonic() + time_limit
  var indexes = List<Int>(), place = start
  for page, bytes in workspaces {
    var workspace = List.filled(bytes, u8(0xff))
    goal = table.size * (page + 1) / workspaces.size + 1
    place = read_from(table, itself, edit workspace, place, (index, _) => {
      if Clock.monotonic() > deadline { panic("the listing is far too slow") }
      indexes.push(index)
      indexes.size < goal
    })
  }

  indexes
}

fn shuffled(size: Size, keys: Size) -> List<u32> {
  var rng = random.new(size)
  List.filled_by(size, _ => u32(rng.below(keys)))
}

// Its runs of equal keys have from one item to a few thousand.
fn log_of(size: Size) -> List<u32> {
  var rng = random.new(size), log = List<u32>(), time: u32 = 0
  while log.size < size {
    time += 1
    log.grow_by(1 + rng.below(1 << rng.below(13)), time)
  }

  log.truncate(size)
  log
}

fn is_listed_correctly(table: [u32], workspaces: [Size], direction: Direction) -> Bool {
  var expected = List.filled_by(table.size, i => i)
  expected.sort_by_int(i => if direction == :forward { Int(table[i]) } else { -Int(table[i]) })
  read_in_pages(table, Bookmark.start(direction), workspaces) == expected
    and read_in_pages(table, Bookmark.end(direction).turned(), workspaces) == expected.reversed()
    and is_page_found(table, Bookmark.start(direction), expected, workspaces[0])
    and is_page_found(table, Bookmark.end(direction).turned(), expected.reversed(), workspaces[0])
}

fn main() -> u8 {
  cases: List<(Str, List<u32>, List<Size>)> = [
    ("distinct keys", shuffled(2_003, 1 << 32), [0, 1, 2, 3, 7, 8, 9]),
    ("900 keys", shuffled(10_007, 900), [16, 33, 100, 1000, 5000]),
    ("distinct keys", shuffled(100_003, 1 << 32), [2048, 9000, 1 << 20]),
    ("5 keys", shuffled(100_003, 5), [64, 4096, 1 << 20]),
    ("some ties", shuffled(1_000_003, 1 << 20), [4096, 30_000, 1 << 20]),
    ("a log", log_of(1_000_003), [0, 1, 16, 1 << 20]),
    ("a clock set back", log_of(1_000_002) + [0], [4096, 1 << 20]),
  ]

  for (name, table, workspaces) in cases {
    for direction in Direction.all {
      if not is_listed_correctly(table, workspaces, direction) {
        Log.line("{table.size} items ({name}) came out wrong going {direction}")
        return 1
      }
    }
  }

  0
}
