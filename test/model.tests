// Runs a filtered menu beside a plain one, which sorts the whole table and then drops items.

import random
import sortedread {
  Bookmark, Direction, FilteredReader, Reader, jump_from, read_filtered, row_count, row_number,
  seek_from,
}
import ./support/helpers { AtLeast, Fault, key_of }
import ./support/tables { Shape, draw_table }

// All the items in order, and how many are behind the place, whether or not they're rows.
data Model { table: [Fault], indexes: List<Int>, is_forward: Bool, passed: Int = 0, least: Int = 0 }

fn Model.new(table: [Fault], direction: Direction) -> Model {
  sign = if direction == :forward { 1 } else { -1 }
  indexes = List.filled_by(table.size, i => i).sorted_by(i => sign * table[i].key)
  Model { table, indexes, is_forward: direction == :forward }
}

fn Model.is_row(self, index: Int) -> Bool { @table[index].severity >= @least }
fn Model.rows_in(self, end: Int) -> Int { @indexes[..end].count(index => @is_row(index)) }

fn Model.skip_to_row(edit self) {
  while @indexes.get(@passed) is some(index) and not @is_row(index) { @passed += 1 }
}

fn Model.next(edit self) -> Int? {
  @skip_to_row()
  index = try @indexes.get(@passed)
  @passed += 1
  index
}

fn Model.jump(edit self, row: Int) {
  @passed = 0
  for _ in 0..row { _ = @next() }
  @skip_to_row()
}

fn Model.seek(edit self, key: Int) {
  @passed = @table.count(fault => if @is_forward { fault.key < key } else { fault.key > key })
}

fn Model.turn(edit self) {
  @indexes.reverse()
  (@is_forward, @passed) = (not @is_forward, @table.size - @passed)
}

// `borrow` reads some rows with so many bytes of borrowed workspace.
type Step = read(u8) | borrow(u8, u8) | jump(u8) | seek(u8) | turn | refilter(u8)

// Half of the filters pass few items or none, and one passes them all.
fn least_of(choice: u8) -> Int { [0, 20, 128, 200, 240, 250, 255, 256][choice % 8] }

fn expect_alike<n>(table: [Fault], workspace: [u8; n], direction: Direction, steps: [Step]) {
  var model = Model(table, direction), filter = AtLeast { severity: 0 }
  var reader = FilteredReader(table, key_of, workspace, filter, direction)
  for step in steps {
    place = reader.bookmark()
    match step {
      :read(rows) => for _ in 0..=rows % 24 { expect reader.next_index() == model.next() }
      :borrow(rows, bytes) => {
        var scratch = List.filled(bytes % 40, rows), wanted = Int(rows % 24) + 1
        reader.resume(read_filtered(table, key_of, edit scratch, place, filter, (index, _) => {
          expect index == model.next()
          wanted -= 1
          wanted > 0
        }))

        if wanted > 0 { expect model.next() is none }
      }
      :jump(choice) => {
        row = (model.rows_in(table.size) + 2) * choice / 255
        reader.jump(row)
        model.jump(row)
        expect jump_from(table, key_of, place, row, filter) == reader.bookmark()
      }
      :seek(choice) => {
        key = (table.get(table.size * choice / 255)?.key else 0) - choice % 2
        var unfiltered = Reader(table, key_of, workspace)
        unfiltered.resume(place)
        unfiltered.seek(key)
        reader.seek(key)
        model.seek(key)
        expect reader.bookmark() == unfiltered.bookmark()
        expect seek_from(table, key_of, place, key) == unfiltered.bookmark()
      }
      :turn => {
        reader.resume(place.turned())
        model.turn()
      }
      :refilter(choice) => {
        model.least = least_of(choice)
        filter = AtLeast { severity: model.least }
        reader = FilteredReader(table, key_of, workspace, filter)
        reader.resume(place)
      }
    }

    expect reader.row_number() == model.rows_in(model.passed)
    expect row_number(table, key_of, reader.bookmark(), filter) == model.rows_in(model.passed)
    expect reader.row_count() == model.rows_in(table.size)
    expect row_count(table, filter) == model.rows_in(table.size)
  }
}

type ShortTable = List<(u8, u8)> where it.size <= 50

test "any series of calls on a short table agrees with the plain menu" (
  pairs: ShortTable,
  direction: Direction,
  steps: List<Step>,
  junk: u8,
) {
  table = pairs.map(((key, severity)) => Fault { key: key % 8, severity })
  expect_alike(table, [junk; 0], direction, steps)
  expect_alike(table, [junk; 3], direction, steps)
}

// Generated tables are too short for a page's pass.
test "a series of calls on a long table agrees with the plain menu" (
  direction: Direction,
  seed: u16,
) {
  set_time_limit(120s)
  var rng = random.new(seed)
  keys = draw_table(each(Shape.all), 256 + rng.below(300), edit rng)
  table = keys.map(key => Fault { key, severity: rng.below(256) })
  steps: List<Step> = List.filled_by(24, _ => {
    choice = u8(rng.below(256))
    match rng.below(8) {
      0 => Step.borrow(choice, u8(rng.below(256)))
      1 => Step.jump(choice)
      2 => Step.seek(choice)
      3 => Step.turn
      4 => Step.refilter(choice)
      else => Step.read(choice)
    }
  })

  junk = u8.wrap(seed)
  match seed % 3 {
    0 => expect_alike(table, [junk; 1], direction, steps)
    1 => expect_alike(table, [junk; 16], direction, steps)
    else => expect_alike(table, [junk; 80], direction, steps)
  }
}
