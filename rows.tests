import ./metered { Meter, Numbers, Reads, Rows, Shape, table_of }

with Meter = Reads {}

test "the rows that are behind any item are counted in one pass" {
  values = table_of(each(Shape.all), 60)
  keys = Numbers { values, rows: each(Rows.all) }
  var behind = 0
  for position in Numbers { values }.sorted_rows() {
    expect count_passed(keys, just_before(keys, position)) == behind
    expect Meter.take_total() <= values.size + 1
    behind += Int(keys.has_row(position))
    expect count_passed(keys, item_at(keys, position)) == behind
    expect Meter.take_total() <= values.size + 1
  }
}
