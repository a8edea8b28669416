import ./layout { Layout }
import ./test/support/counted_keys { Meter, Numbers, Reads, Rows }
import ./test/support/tables { Shape, table_of }

with Meter = Reads {}

// Returns all that a shortlist has after an item, and holds it to its limits on reads.
fn listed_after(values: [Int], position: Size, junk: u8, rows: Rows = :every_item) -> List<Int>? {
  keys = Numbers { values, rows }
  width = slot_width(values.size)
  var workspace = List.filled(max((capacity * width).ceil_div(8), 8), junk)
  var last = Item { position, key: values[position] }, positions = List<Int>()
  filled = fill(keys, edit workspace, last)
  expect Meter.take_total() <= 2 * values.size + 2 * capacity * capacity * width

  var list = copy try filled
  while list.pop(keys, workspace, last) is some(next) {
    expect Meter.take_total() == 1
    positions.push(next)
    last = Item { position: next, key: values[next] }
  }

  expect Meter.take_total() == 1
  positions
}

test "a shortlist has the items that a stable sort puts next" (extra: u8, rank: u16, junk: u8) {
  shape = each(Shape.all)
  values = table_of(shape, 2 + 3 * Int(extra))
  order = List.filled_by(values.size, i => i).sorted_by(i => values[i])
  passed = 1 + Int(rank) % (values.size - 1)
  if listed_after(values, order[passed - 1], junk) is some(positions) {
    expect positions == order[passed..].first_items(capacity)
  } else {
    expect shape is :falling | :zigzag
  }
}

test "a shortlist has only rows, even after an item that isn't one" (
  rows: Rows,
  extra: u8,
  rank: u16,
) {
  shape = each(Shape.all)
  values = table_of(shape, 2 + 3 * Int(extra))
  order = Numbers { values }.sorted_rows()
  passed = 1 + Int(rank) % (values.size - 1)
  expected = order[passed..].filter(i => Numbers { values, rows }.has_row(i))
  if listed_after(values, order[passed - 1], extra, rows) is some(positions) {
    expect positions == expected.first_items(capacity)
  } else {
    expect shape is :falling | :zigzag
  }
}

test "an empty shortlist doesn't give the item that ends it, though that comes later" {
  expect listed_after(table_of(:falling, 300), 299, 0xff, :no_item) == []
}

test "the shortlist after the last item is empty" {
  expect listed_after(table_of(:rising, 300), 299, 0xff) == []
}

test "a shortlist's pass gives up early on a table that's stored in the opposite order" {
  values = table_of(:falling, 10_000)
  var workspace = [u8(0); 16]
  expect fill(Numbers { values }, edit workspace, Item { position: 9999, key: -9999 }) is none
  expect Meter.take_total() < 2800
}

test "a shortlist of ties is found without reading on" {
  values = table_of(:all_equal, 10_000)
  var workspace = [u8(0); 16]
  expect fill(Numbers { values }, edit workspace, Item { position: 5000, key: 7 }) is not none
  expect Meter.take_total() <= block_size + capacity * capacity
}

test "ties fill a shortlist only if there are enough of them, with nothing between" {
  sevens = List.filled(capacity + 1, 7)
  expect is_filled_by_ties(Numbers { values: sevens }, 0)
  expect not is_filled_by_ties(Numbers { values: sevens }, 1)

  var broken = copy sevens
  broken[each(0..=capacity)] = 8
  expect not is_filled_by_ties(Numbers { values: broken }, 0)
}

test "a shortlist is only used where its slots fit" {
  expect is_worthwhile(16_384, 16) and not is_worthwhile(16_385, 16)
  expect not is_worthwhile(10_000, 15)
}

// A list has to fit in the layout's bytes, which may be fewer than the workspace's.
test "16 bytes have room for a shortlist, for every table that README.md says" {
  for items in min_items..=16_384 {
    expect is_worthwhile(items, Layout.choose(items, 16).bytes())
  }
}
