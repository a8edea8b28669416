import random
import ./test/support/counted_keys { Meter, Numbers, Reads, Rows }
import ./test/support/tables { Shape, split_mix, split_mix_hash, table_of }

with Meter = Reads {}

test "the rows that are behind any item are counted in one pass" {
  values = table_of(each(Shape.all), 60)
  keys = Numbers { values, rows: each(Rows.all) }
  var behind = 0
  for position in Numbers { values }.sorted_rows() {
    expect count_passed(keys, just_before(keys, position)) == behind
    expect Meter.take_total() <= values.size + 1
    behind += Int(keys.has_row(position))
    expect count_passed(keys, item_at(keys, position)) == behind
    expect Meter.take_total() <= values.size + 1
  }
}

test "every row is found by its number, within the limit for any table" {
  values = table_of(each(Shape.all), each(0, 1, 2, 60))
  keys = Numbers { values, rows: each(Rows.all) }
  rows = keys.sorted_rows()
  for number in 0..rows.size + 2 {
    expect find(keys, number) == rows.get(number)
    expect Meter.take_total() <= values.size * (rows.size + 1)
  }
}

test "a jump meets its worst case if the keys rise with the lots" {
  values = List.filled_by(100, position => Int(lot_of(position) >> 1))
  keys = Numbers { values }
  expect find(keys, 99) == keys.sorted_rows().last()
  expect Meter.take_total() == 100 * 100
}

// Returns the row that takes the most passes, and how many. A row is tried on the way to another
// just if it has the lowest lot of all the rows from one to the other.
fn hardest_row(rows: [Int]) -> (Int, Int) {
  lots = rows.map(position => lot_of(position))
  from_below = lows_so_far(lots)
  from_above = lows_so_far(lots.reversed()).reversed()
  passes = List.filled_by(rows.size, row => from_below[row] + from_above[row] - 1)
  row = passes.find_max_by(count => count) else panic("there are some rows")
  (row, passes[row])
}

// For each lot, how many of those up to it are the lowest from there to it.
fn lows_so_far(lots: [u64]) -> List<Int> {
  var lows = List<u64>()
  lots.map(lot => {
    while lows.last() is some(low) and low > lot { _ = lows.pop() }
    lows.push(lot)
    lows.size
  })
}

fn expect_quick_jumps(keys: Numbers) {
  rows = keys.sorted_rows()
  (row, passes) = hardest_row(rows)
  expect find(keys, row) == rows[row]

  // This also shows that the model of the passes is right.
  total = Meter.take_total()
  expect total == 10_000 + passes * 9999 and total <= 500_000
}

test "a jump takes at most 500,000 reads on 10,000 items of any shape" {
  values = table_of(each(Shape.all), 10_000)
  expect_quick_jumps(Numbers { values, rows: each(:every_item, :half, :few) })
}

test "a jump takes at most 500,000 reads on 10,000 multiples of a number, shuffled or not" {
  step = each(7919, 6181, 3819)
  var values = List.filled_by(10_000, i => step * i % 10_000)
  expect_quick_jumps(Numbers { values })

  var rng = random.new(values[1])
  for _ in 0..4 {
    rng.shuffle(edit values)
    expect_quick_jumps(Numbers { values })
  }
}

test "a jump takes at most 500,000 reads on SplitMix64's first outputs, or their top 32 bits" {
  // A shift of 1 fits them in an Int, and negating them lists them backward.
  (shift, sign) = (each(1, 32), each(1, -1))
  values = split_mix(0, 10_000).map(output => sign * Int(output >> shift))
  _ = find(Numbers { values }, each(5000, 9999))
  expect Meter.take_total() <= 500_000
}

// The reads of the hardest row, by the model. With no ties, they're the same going backward.
fn most_reads(keys: [u64]) -> Int {
  (_, passes) = hardest_row(List.filled_by(keys.size, i => i).sorted_by(i => keys[i]))
  keys.size + passes * (keys.size - 1)
}

test "a jump takes at most 500,000 reads on SplitMix64's outputs from any small seed" {
  set_time_limit(120s)
  (seed, shift) = (each(0..=100), each(0, 32))
  expect most_reads(split_mix(u64(seed), 10_000).map(output => output >> shift)) <= 500_000
}

type Scrambler = split_mix | murmur | golden_ratio | xorshift | congruential

fn Scrambler.apply(self, number: u64) -> u64 {
  match self {
    :split_mix => split_mix_hash(number)
    :murmur => {
      var bits = (number ^ (number >> 33)) *% 0xff51_afd7_ed55_8ccd
      bits = (bits ^ (bits >> 33)) *% 0xc4ce_b9fe_1a85_ec53
      bits ^ (bits >> 33)
    }
    :golden_ratio => number *% 0x9e37_79b9_7f4a_7c15
    :xorshift => {
      var bits = number ^ (number <<% 13)
      bits ^= bits >> 7
      bits ^ (bits <<% 17)
    }
    :congruential => number *% 6_364_136_223_846_793_005 +% 1_442_695_040_888_963_407
  }
}

test "a jump takes at most 500,000 reads if the keys are one or two common hashes of their indexes" {
  set_time_limit(120s)
  (inner, first) = (each(Scrambler.all), each(0, 1))
  keys = List.filled_by(10_000, i => inner.apply(u64(first + i)))
  expect most_reads(keys) <= 500_000
  for outer in Scrambler.all {
    expect most_reads(keys.map(key => outer.apply(key))) <= 500_000
  }
}
