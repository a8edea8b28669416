import ./layout { Layout }
import ./test/support/counted_keys { Meter, Numbers, Reads }

with Meter = Reads {}

// Walks to the end from each place, beside a stable sort. Noticing a log takes n of its 2n + 5k
// reads. Every item but the first also has to keep to the largest workspace's limit for an item.
fn expect_walks(run_sizes: [Int], is_opposite: Bool) {
  var values = List<Int>()
  for run, size in run_sizes {
    values.grow_by(size, if is_opposite { -run } else { run })
  }

  keys = Numbers { values }
  order = keys.sorted_rows()
  item_limit = Layout.choose(values.size, 1 << 20).max_reads_per_item()
  for passed in 0..=values.size {
    var last = if passed == 0 { -1 } else { order[passed - 1] }, total = 0
    var walk = if passed == 0 {
      Walk.from_start(values.size, is_opposite)
    } else {
      Walk.from_item(keys, last, is_opposite)
    }

    for count in 1..=values.size - passed + 1 {
      next = walk.next(keys, last)
      expect next == order.get(passed + count - 1)

      reads = Meter.take_total()
      total += reads
      expect total <= values.size + 5 * count and (count == 1 or reads <= item_limit)
      expect is_opposite or reads == 0
      last = next else break
    }
  }
}

test "a walk keeps its order and its limits, however up to nine items tie" {
  for size in 0..=9 {
    for breaks in 0..1 << max(size - 1, 0) {
      var run_sizes = List<Int>()
      for at in 0..size {
        if at == 0 or (breaks >> (at - 1)) & 1 == 1 { run_sizes.push(0) }
        run_sizes[run_sizes.size - 1] += 1
      }

      for is_opposite in [false, true] { expect_walks(run_sizes, is_opposite) }
    }
  }
}

// With a power of two items, a binary search has no read to spare.
test "a walk keeps its order and its limits over a run of any size, near either end" {
  size = each(1..=62)
  singles = List.filled(62 - size, 1)
  expect_walks(singles + [size, 1, 1], is_opposite: true)
  expect_walks([1, 1, size] + singles, is_opposite: true)
}

type Runs = List<u8> where it.size <= 12

test "a walk keeps its order and its limits over runs of mixed sizes" (
  runs: Runs,
  is_opposite: Bool,
) {
  expect_walks(runs.map(size => 1 + Int(size % 16)), is_opposite)
}
