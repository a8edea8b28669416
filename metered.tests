// Tables of numbers that count how often they're read.

import random
import ./search { Item, Keys, Offsets, is_between, is_within }

// Counts each key that's read.
pub port Meter {
  count()
  take_total() -> Int
}

pub data Reads { total: Int = 0 }

pub Reads is Meter {
  fn count(edit self) { @total += 1 }
  fn take_total(edit self) -> Int { replace(edit @total, 0) }
}

pub data Numbers { values: [Int] }

pub Numbers is Keys {
  fn size(self) -> Size { @values.size }

  fn key(self, position: Int) -> Int {
    Meter.count()
    @values[position]
  }

  fn is_backward(self) -> Bool { false }

  fn find(self, start: Int, end: Int, low: Int, high: Int) -> Item<Int>? {
    for position in start..end {
      key = @key(position)
      if is_between(low, key, high) { return Item { position, key } }
    }

    none
  }

  fn sift(self, start: Int, end: Int, limit: Int, is_highest: Bool, edit offsets: Offsets) -> Size {
    var count = 0
    for position in start..end {
      offsets[count] = u8(position - start)
      count += Int(is_within(@key(position), limit, is_highest))
    }

    count
  }
}

pub type Shape = shuffled | few_keys | all_equal | rising | falling | zigzag

pub fn table_of(shape: Shape, size: Size) -> List<Int> {
  var rng = random.new(size)
  List.filled_by(size, i => match shape {
    :shuffled => rng.below(1000)
    :few_keys => rng.below(4)
    :all_equal => 7
    :rising => i
    :falling => -i
    :zigzag => if i % 2 == 0 { i } else { -i }
  })
}
