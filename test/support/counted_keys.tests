// Tables of numbers that count how often they're read, for the tests of the private modules.

import random
import /search { Item, Keys, Offsets, is_between, is_within }

// Counts each key that's read, and each item that's tested. Every limit holds separately for the
// two, so the total is whichever is larger.
pub port Meter {
  count()
  count_test()
  take_total() -> Int
}

pub data Reads { keys: Int = 0, tests: Int = 0 }

pub Reads is Meter {
  fn count(edit self) { @keys += 1 }
  fn count_test(edit self) { @tests += 1 }
  fn take_total(edit self) -> Int { max(replace(edit @keys, 0), replace(edit @tests, 0)) }
}

// Which positions are rows.
pub type Rows = every_item | most | half | few | first_third | last_item | no_item

pub data Numbers { values: [Int], rows: Rows = :every_item }

// The plain version: the rows' positions, as a stable sort leaves them.
pub fn Numbers.sorted_rows(self) -> List<Int> {
  List.filled_by(@values.size, i => i).filter(i => @has_row(i)).sorted_by(i => @values[i])
}

pub fn Numbers.has_row(self, position: Int) -> Bool {
  match @rows {
    :every_item => true
    :most => position % 7 != 0
    :half => position * position / 3 % 2 == 1
    :few => position % 23 == 5
    :first_third => 3 * position < @values.size
    :last_item => position == @values.size - 1
    :no_item => false
  }
}

pub Numbers is Keys {
  fn size(self) -> Size { @values.size }

  fn key(self, position: Int) -> Int {
    Meter.count()
    @values[position]
  }

  fn is_row(self, position: Int) -> Bool {
    Meter.count_test()
    @has_row(position)
  }

  fn is_backward(self) -> Bool { false }

  fn find(self, start: Int, end: Int, low: Int, high: Int) -> Item<Int>? {
    for position in start..end {
      key = @key(position)
      if is_between(low, key, high) { return Item { position, key } }
    }

    none
  }

  fn sift(self, start: Int, end: Int, limit: Int, is_highest: Bool, edit offsets: Offsets) -> Size {
    var count = 0
    for position in start..end {
      offsets[count] = u8(position - start)
      count += Int(is_within(@key(position), limit, is_highest))
    }

    count
  }
}

pub type Shape = shuffled | few_keys | all_equal | rising | falling | zigzag

pub fn table_of(shape: Shape, size: Size) -> List<Int> {
  var rng = random.new(size)
  List.filled_by(size, i => match shape {
    :shuffled => rng.below(1000)
    :few_keys => rng.below(4)
    :all_equal => 7
    :rising => i
    :falling => -i
    :zigzag => if i % 2 == 0 { i } else { -i }
  })
}

// The first outputs of the common SplitMix64 generator.
pub fn split_mix(seed: u64, size: Size) -> List<u64> {
  List.filled_by(size, i => split_mix_hash(seed +% u64(i + 1) *% 0x9e37_79b9_7f4a_7c15))
}

pub fn split_mix_hash(state: u64) -> u64 {
  var bits = (state ^ (state >> 30)) *% 0xbf58_476d_1ce4_e5b9
  bits = (bits ^ (bits >> 27)) *% 0x94d0_49bb_1331_11eb
  bits ^ (bits >> 31)
}
