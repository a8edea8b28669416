import ./test/support/counted_keys { Meter, Numbers, Reads, Rows }
import ./test/support/tables { Shape, table_of }
import ./search { first }

with Meter = Reads {}

// Lists the table from a rank to its end, and compares that with a stable sort. Also holds each
// step to its limit on reads.
fn expect_sorted(
  values: [Int],
  workspace_bytes: Size,
  rank: Size,
  junk: u8,
  rows: Rows = :every_item,
) {
  order = Numbers { values }.sorted_rows()
  keys = Numbers { values, rows }
  layout = Layout.choose(values.size, workspace_bytes)
  var workspace = List.filled(layout.bytes(), junk)
  expect first(keys) == keys.sorted_rows().first() and Meter.take_total() <= values.size
  if values.is_empty() { return }

  // The item that it starts after needn't be a row.
  passed = max(rank, 1)
  var winner = build(keys, layout, edit workspace, order[passed - 1])
  expect Meter.take_total() <= 2 * values.size
  for position in order[passed..].filter(i => keys.has_row(i)) {
    expect winner?.position == position
    winner = advance(keys, layout, edit workspace, winner else panic("it was just checked"))
    expect Meter.take_total() <= layout.max_reads_per_item()
  }

  expect winner is none
}

test "the tournament agrees with a stable sort" (values: List<Int>, bytes: u8, rank: u8, junk: u8) {
  expect_sorted(values, bytes % 8, Int(rank) % (values.size + 1), junk)
}

test "the tournament sorts every table of up to six items with three keys" {
  for size in 0..=6 {
    for code in 0..3.pow(size) {
      values = List.filled_by(size, i => code / 3.pow(i) % 3)
      for bytes in 0..=1 { expect_sorted(values, bytes, code % (size + 1), 0xff) }
    }
  }
}

// Generated tables are too short to have many levels, or parts of more than one item.
test "the tournament sorts longer tables, with every workspace size that matters" {
  size = each(31, 64, 65, 150)
  values = table_of(each(Shape.all), size)
  for bytes in 0..=size / 8 + 2 { expect_sorted(values, bytes, bytes % 2 * size / 3, 0xff) }
}

test "a row keeps to the limit on reads, however many items are left out before it" {
  size = each(6, 65, 150)
  values = table_of(each(Shape.all), size)
  rows = each(Rows.all)
  for bytes in 0..=size / 8 + 2 {
    expect_sorted(values, bytes, bytes % 2 * size / 3, 0xff, rows)
  }
}

fn tie_at(position: Size) -> Winner { Winner { position, is_tie: true } }

test "a run of ties isn't rescanned" {
  values = table_of(:all_equal, 1000)
  keys = Numbers { values }
  layout = Layout.choose(1000, 0)
  var workspace = [u8(0); 0]
  expect build(keys, layout, edit workspace, 0) == tie_at(1)
  _ = Meter.take_total()
  for position in 1..999 {
    expect advance(keys, layout, edit workspace, tie_at(position)) == tie_at(position + 1)
    expect Meter.take_total() == 2
  }
}

test "a tie from a near bucket doesn't replay the matches at the top" {
  values = table_of(:all_equal, 4096)
  keys = Numbers { values }
  layout = Layout.choose(4096, 512)
  var workspace = [u8(0); 512]
  expect build(keys, layout, edit workspace, 0) == tie_at(1) and layout.levels > 2 * batch_in_ties
  for position in 1..layout.bucket_size << batch_in_ties {
    _ = Meter.take_total()
    expect advance(keys, layout, edit workspace, tie_at(position)) == tie_at(position + 1)
    expect Meter.take_total() <= layout.bucket_size + 2 * batch_in_ties
  }
}
