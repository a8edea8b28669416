// Tables of numbers that count how often they're read, for the tests of the private modules.

import /search { Item, Keys, Offsets, is_between, is_within }

// Counts each key that's read, and each item that's tested. Every limit holds separately for the
// two, so the total is whichever is larger.
pub port Meter {
  count()
  count_test()
  take_total() -> Int
}

pub data Reads { keys: Int = 0, tests: Int = 0 }

pub Reads is Meter {
  fn count(edit self) { @keys += 1 }
  fn count_test(edit self) { @tests += 1 }
  fn take_total(edit self) -> Int { max(replace(edit @keys, 0), replace(edit @tests, 0)) }
}

// Which positions are rows.
pub type Rows = every_item | most | half | few | first_third | last_item | no_item

pub data Numbers { values: [Int], rows: Rows = :every_item }

// The plain version: the rows' positions, as a stable sort leaves them.
pub fn Numbers.sorted_rows(self) -> List<Int> {
  List.filled_by(@values.size, i => i).filter(i => @has_row(i)).sorted_by(i => @values[i])
}

pub fn Numbers.has_row(self, position: Int) -> Bool {
  match @rows {
    :every_item => true
    :most => position % 7 != 0
    :half => position * position / 3 % 2 == 1
    :few => position % 23 == 5
    :first_third => 3 * position < @values.size
    :last_item => position == @values.size - 1
    :no_item => false
  }
}

pub Numbers is Keys {
  fn size(self) -> Size { @values.size }

  fn key(self, position: Int) -> Int {
    Meter.count()
    @values[position]
  }

  fn is_row(self, position: Int) -> Bool {
    Meter.count_test()
    @has_row(position)
  }

  fn is_backward(self) -> Bool { false }

  fn find(self, start: Int, end: Int, low: Int, high: Int) -> Item<Int>? {
    for position in start..end {
      key = @key(position)
      if is_between(low, key, high) { return Item { position, key } }
    }

    none
  }

  fn sift(self, start: Int, end: Int, limit: Int, is_highest: Bool, edit offsets: Offsets) -> Size {
    var count = 0
    for position in start..end {
      offsets[count] = u8(position - start)
      count += Int(is_within(@key(position), limit, is_highest))
    }

    count
  }
}
