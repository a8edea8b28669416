// Lists a table whose keys are in order already, or in just the opposite order, with no workspace.
// Every item has to be a row.
//
// In the opposite order, ties still go by position. So the walk goes back to the start of each run
// of equal keys, and then forward through it.

import ./search { Keys, comes_after, has_key, has_row, is_first, is_next, is_pending, item_of }
import ./view { reads }

part proofs/walk

// Where the last item's run starts, and how to get to the next item.
pub type Walk { run_start: Size, step: Step }

type Step =
  | straight  // The table is in the listing's order, so its runs don't matter.
  | tie
  | back
  | far_back

// A walk that's about to give the first item. Its last position is -1.
internal fn Walk.from_start(items: Size, is_opposite: Bool) -> Walk {
  Walk { run_start: items, step: if is_opposite { :back } else { :straight } }
}

// A walk that has just given the item at a position.
internal fn Walk.from_item<S: Keys>(keys: S, last: Size, is_opposite: Bool) -> Walk {
  proved require last < keys.size() and is_walkable(keys, is_opposite)
  claim result.is_after(keys, last)
  claim reads() + result.budget(keys.size(), last) <= keys.size() + 3

  if not is_opposite { return Walk { run_start: 0, step: :straight } }
  Walk { run_start: scan_back(keys, last), step: if has_tie(keys, last) { :tie } else { :back } }
}

// Returns the position that follows `last`, which has to be the one that the walk has just given.
internal fn Walk.next<S: Keys>(edit self, keys: S, last: Int) -> Size? {
  proved require @is_after(keys, last)
  claim is_successor(keys, last, result)
  claim if result is some(next) { @is_after(keys, next) }
  claim reads() + @reserve() <= (old self).budget(keys.size(), last)
  claim @reserve() <= keys.size()

  match @step {
    :straight => {
      proof going_straight(keys, last)
      if last + 1 < keys.size() { last + 1 } else { none }
    }
    :tie => {
      if not has_tie(keys, last + 1) { @step = way_back(keys, @run_start) }
      last + 1
    }
    :back | :far_back => {
      proof leaving_a_run(keys, self, last)
      run_last = try Size.of(@run_start - 1)
      @run_start = if @step == :back { scan_back(keys, run_last) } else { bisect(keys, run_last) }
      proof entering_a_run(keys, old self, last, @run_start)
      @step = if @run_start < run_last { :tie } else { way_back(keys, @run_start) }
      @run_start
    }
  }
}

inline fn has_tie<S: Keys>(keys: S, position: Size) -> Bool {
  position + 1 < keys.size() and keys.key(position + 1) == keys.key(position)
}

// Chooses the cheaper way to find the start of the run before this one. That's done an item early,
// since either way can take all the reads that `Layout.max_reads_per_item` allows.
inline fn way_back<S: Keys>(keys: S, run_start: Size) -> Step {
  run_last = Size.of(run_start - 1) else return :back
  far = run_last - u64(run_last).bit_width()
  if far > 0 and keys.key(far) == keys.key(run_last) { :far_back } else { :back }
}

// These two return the start of the run that a position is in.
inline fn scan_back<S: Keys>(keys: S, position: Size) -> Size {
  proved require position < keys.size()
  claim starts_run(keys, result, position)
  claim reads() <= position - result + 1 + Int(result > 0)

  key = keys.key(position)
  var start = position
  while start > 0 and keys.key(start - 1) == key { start -= 1 }

  start
}

fn bisect<S: Keys>(keys: S, position: Size) -> Size {
  proved require position < keys.size()
  claim starts_run(keys, result, position)
  claim reads() <= 1 + u64(position).bit_width()

  key = keys.key(position)
  var low: Size = 0, high = position
  while low < high {
    // The run starts at one of the positions from `low` to `high`.
    invariant are_tied(keys, high, position) and not are_tied(keys, low - 1, position)
    invariant reads() + u64(high - low).bit_width() <= 1 + u64(position).bit_width()
    decreases high - low

    middle = (low + high) / 2
    if keys.key(middle) == key { high = middle } else { low = middle + 1 }
  }

  low
}

// Whether all the items are rows, and their keys are in the listing's order, or else the opposite.
internal spec fn is_walkable<S: Keys>(keys: S, is_opposite: Bool) -> Bool {
  every j in 0..keys.size() {
    every i in 0..=j { are_in_line(keys, is_opposite, i, j) }
  }
}

spec fn are_in_line<S: Keys>(keys: S, is_opposite: Bool, lower: Int, higher: Int) -> Bool {
  opaque

  if not (has_row(keys, lower) and has_row(keys, higher)) { return false }
  if not (has_key(keys, lower) and has_key(keys, higher)) { return false }
  a = keys.key(lower)
  b = keys.key(higher)
  if keys.is_backward() == is_opposite { a <= b } else { b <= a }
}

// Whether the walk is ready to give the item that follows `last`.
internal spec fn Walk.is_after<S: Keys>(self, keys: S, last: Int) -> Bool {
  if not (-1 <= last < keys.size() and is_walkable(keys, @step != :straight)) { return false }
  if @step == :straight { return @run_start <= keys.size() }
  if last == -1 { return @run_start == keys.size() and @step == :back }
  starts_run(keys, @run_start, last)
    and (@step == :tie) == are_tied(keys, last, last + 1)
    and if @step == :far_back { ends_long_run(keys, @run_start - 1) }
}

// The rest of the walk takes at most five reads for each item, and this many more. Going back takes
// about one for each position that it passes, and none is passed twice.
internal spec fn Walk.reserve(self) -> Int { max(@run_start - 4, 0) }

// What the next step has to spend or to keep in reserve. Near either end of the table it needs less
// than its five reads, and that pays for starting there.
internal spec fn Walk.budget(self, items: Int, last: Int) -> Int {
  min(@reserve() + 5, @run_start + 2 * Int(@step == :tie and last + 2 < items))
}

// Whether a run has as many items as `bisect` may read.
spec fn ends_long_run<S: Keys>(keys: S, run_last: Int) -> Bool {
  0 <= run_last < keys.size() and are_tied(keys, run_last - u64(run_last).bit_width(), run_last)
}

spec fn is_successor<S: Keys>(keys: S, last: Int, found: Size?) -> Bool {
  if last == -1 { return is_first(keys, found) }
  has_key(keys, last) and is_next(keys, item_of(keys, last), found)
}

spec fn starts_run<S: Keys>(keys: S, start: Int, position: Int) -> Bool {
  start <= position and are_tied(keys, start, position) and not are_tied(keys, start - 1, position)
}

spec fn are_tied<S: Keys>(keys: S, a: Int, b: Int) -> Bool {
  has_key(keys, a) and has_key(keys, b) and keys.key(a) == keys.key(b)
}
