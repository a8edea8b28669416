// How a step is held to a limit. This program prints a line for each call of a key function or of a
// filter's test, and one for each limit, and test/reads.sh compares them.

import sortedread { Bookmark, Layout }

// A key function or a filter can only print by `trace`, which a release refuses. So test/reads.sh
// adds one to each of these, in a copy of this file, and it relies on their exact text.
pub fn counted_key(key: Int) -> Int { key }
pub fn counted_test(item: Int) -> Int { item }

// A step is all that has been done since the last `hold_to`, and the total is all since the last
// `start_total`. Each limit holds separately for a key function and for a filter's test.
pub type Limit = step(Int) | total(Int) | step_or_total(step: Int, total: Int)

pub fn start_total() { Log.line("start") }

pub fn hold_to(limit: Limit, name: Str) {
  match limit {
    :step(most) => Log.line("step {most} {name}")
    :total(most) => Log.line("total {most} {name}")
    :step_or_total(step, total) => Log.line("step_or_total {step} {total} {name}")
  }
}

// A listing's opening is its first so many items. By then the tournament has been built.
pub const opening = 11

// README.md's limit for an item, where the first is number 1. The total has to have been started
// just before the start, seek or resume, or just after the jump.
pub fn item_limit(layout: Layout, number: Int) -> Limit {
  if number <= opening {
    :step_or_total(layout.max_reads_per_item(), layout.max_reads_until_built())
  } else {
    :step(layout.max_reads_per_item())
  }
}

// Reads the items with these numbers from either kind of reader, and holds each to `item_limit`.
pub fn read_items(edit reader: any Iterator, layout: Layout, first: Int, last: Int, name: Str) {
  for number in first..=last {
    _ = reader.next()
    hold_to(item_limit(layout, number), "{name}: item {number}")
  }
}

// The limit on the pass that finds a page, which is only made if there's room for one.
pub fn pass_reads(layout: Layout) -> Int {
  index_bits = max(layout.items - 1, 0).bit_width()
  has_room = 9 * index_bits <= 8 * layout.bytes()
  if layout.items >= 256 and has_room { 2 * layout.items + 162 * index_bits } else { 0 }
}

// The limit on that pass and on finding the first item, which is all that a seek does.
pub fn finding_reads(layout: Layout) -> Int { pass_reads(layout) + layout.items }

// The start of a listing in each direction, plain and turned.
pub fn starts() -> [Bookmark; 4] {
  [
    Bookmark.start(:forward),
    Bookmark.start(:backward),
    Bookmark.end(:forward).turned(),
    Bookmark.end(:backward).turned(),
  ]
}
