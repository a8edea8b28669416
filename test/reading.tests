// Listings with no filter, and their bookmarks and seeks, as a caller sees them.

import random
import sortedread { Bookmark, Direction, Layout, OutsideTable, Reader, read_from }
import ./support/helpers { rest }
import ./support/tables { Shape, draw_table, split_mix }

data Part { name: Text, shelf: u8 }

const parts: List<Part> = [
  Part { name: "washer", shelf: 2 },
  Part { name: "bolt", shelf: 3 },
  Part { name: "nut", shelf: 2 },
  Part { name: "rivet", shelf: 1 },
  Part { name: "pin", shelf: 2 },
]

fn name_of(part: Part) -> Str { part.name }
fn shelf_of(part: Part) -> u8 { part.shelf }
fn shelf_and_name(part: Part) -> (u8, Str) { (part.shelf, part.name) }

fn names<K: Ordered + Key + Copy, n>(take reader: Reader<Part, K, n>) -> Text {
  (take reader).map(part => copy part.name).join(" ")
}

test "a key can be text, a number or a tuple" {
  expect names(Reader(parts, name_of, [u8(0); 4])) == "bolt nut pin rivet washer"
  expect names(Reader(parts, shelf_of, [u8(0); 4])) == "rivet washer nut pin bolt"
  expect names(Reader(parts, shelf_and_name, [u8(0); 0])) == "rivet nut pin washer bolt"
}

test "ties stay in stored order going backward" {
  expect names(Reader(parts, shelf_of, [u8(0); 1], :backward)) == "bolt washer nut pin rivet"
}

test "a reader that has finished stays finished" {
  size = each(0, 1, 5)
  var reader = Reader(parts[..size], name_of, [u8(0); 1])
  for _ in 0..size { expect reader.next() is not none }
  expect reader.next() is none and reader.next() is none
}

// Each item's key is one of only eight, so that there are plenty of ties.
fn low_bits(item: u8) -> Int { item % 8 }

// The plain version: the table's indexes, as a stable sort leaves them.
fn plain(table: [u8], direction: Direction) -> List<Int> {
  sign = if direction == :forward { 1 } else { -1 }
  List.filled_by(table.size, i => i).sorted_by(i => sign * low_bits(table[i]))
}

test "a reader agrees with a stable sort" (table: List<u8>, direction: Direction, junk: u8) {
  expected = plain(table, direction)
  expect rest(Reader(table, low_bits, [junk; 0], direction)) == expected
  expect rest(Reader(table, low_bits, [junk; 1], direction)) == expected
  expect rest(Reader(table, low_bits, [junk; 32], direction)) == expected
}

// For tests that list the table again from each of its items.
type ShortTable = List<u8> where it.size <= 50

test "a saved bookmark carries on with any workspace" (table: ShortTable, direction: Direction) {
  expected = plain(table, direction)
  var reader = Reader(table, low_bits, [u8(0); 2], direction)

  // The last round is after the reader has returned none.
  for done in 0..=table.size + 1 {
    saved = try Bookmark.from_u64(reader.bookmark().to_u64())
    var smaller = Reader(table, low_bits, [u8(0); 0]), larger = Reader(table, low_bits, [u8(0); 9])
    smaller.resume(saved)

    // This one's workspace is left over from somewhere else in the listing.
    _ = larger.next()
    larger.resume(saved)
    expect rest(smaller) == expected[min(done, table.size)..]
    expect rest(larger) == expected[min(done, table.size)..]
    _ = reader.next()
  }
}

test "a bookmark from a longer table is refused, and the reader carries on" {
  var long = Reader(parts, name_of, [u8(0); 1]), short = Reader(parts[..2], name_of, [u8(0); 1])
  expect long.next_index() == 1 and long.next_index() == 2 and short.next_index() == 1
  expect short.resume(long.bookmark()) fails OutsideTable {}
  expect names(short) == "washer"
}

test "a seek moves to its key, or to where that would be" {
  var reader = Reader(parts, name_of, [u8(0); 1])
  reader.seek("pin")
  expect reader.next()?.name == "pin"
  reader.seek("c")
  expect names(reader) == "nut pin rivet washer"

  var backward = Reader(parts, shelf_of, [u8(0); 1], :backward)
  backward.seek(2)
  expect names(backward) == "washer nut pin rivet"
}

test "a key leaves out just the items before it" (table: ShortTable, direction: Direction) {
  var reader = Reader(table, low_bits, [u8(0); 2], direction)
  for key in -1..=8 {
    expected = plain(table, direction).filter(i => match direction {
      :forward => low_bits(table[i]) >= key
      :backward => low_bits(table[i]) <= key
    })

    reader.seek(key)
    var resumed = Reader(table, low_bits, [u8(0); 1])
    resumed.resume(try Bookmark.from_u64(reader.bookmark().to_u64()))
    expect rest(resumed) == expected
    for index in expected { expect reader.next_index() == index }
  }
}

test "turning at the end gives the listing upside down" {
  var reader = Reader(parts, shelf_of, [u8(0); 1])
  reader.resume(Bookmark.end().turned())
  expect names(reader) == "bolt pin nut washer rivet"
}

type Step = next | next_five | turn | seek(u8) | save | restore | start(Direction) | end(Direction)

// The plain version of a reader: the whole listing, and how much of it has been passed.
data Model { indexes: List<Int>, direction: Direction, passed: Int }

test "any series of calls agrees with a sorted list" (table: ShortTable, steps: List<Step>) {
  var reader = Reader(table, low_bits, [u8(0); 2])
  var model = Model { indexes: plain(table, :forward), direction: :forward, passed: 0 }
  var saved = (reader.bookmark().to_u64(), model)
  for step in steps {
    match step {
      :next | :next_five => for _ in 0..(if step == :next { 1 } else { 5 }) {
        expect reader.next_index() == model.indexes.get(model.passed)
        model.passed = min(model.passed + 1, table.size)
      }
      :turn => {
        reader.resume(reader.bookmark().turned())
        model.indexes.reverse()
        model.direction = if model.direction == :forward { :backward } else { :forward }
        model.passed = table.size - model.passed
      }
      :seek(item) => {
        key = low_bits(item)
        reader.seek(key)
        model.passed = table.count(other => match model.direction {
          :forward => low_bits(other) < key
          :backward => low_bits(other) > key
        })
      }
      :save => saved = (reader.bookmark().to_u64(), model)
      :restore => {
        reader.resume(try Bookmark.from_u64(saved.0))
        model = saved.1
      }
      :start(direction) => {
        reader.resume(Bookmark.start(direction))
        model = Model { indexes: plain(table, direction), direction, passed: 0 }
      }
      :end(direction) => {
        reader.resume(Bookmark.end(direction))
        model = Model { indexes: plain(table, direction), direction, passed: table.size }
      }
    }

    expect reader.bookmark().direction == model.direction
  }

  expect rest(reader) == model.indexes[model.passed..]
}

// Each page has a number of items, and the size of its workspace.
test "pages that borrow their workspaces join up" (
  table: ShortTable,
  direction: Direction,
  pages: List<(u8, u8)>,
) {
  var scratch = [u8(0); 10], place = Bookmark.start(direction), seen = List<Int>()
  for (items, bytes) in pages + [(255, 1)] {
    scratch.fill(items)
    goal = min(seen.size + Int(items) + 1, table.size)
    place = read_from(table, low_bits, edit scratch[..bytes % 10], place, (index, item) => {
      expect item == table[index]
      seen.push(index)
      seen.size < goal
    })

    expect seen.size == goal
    expect scratch[Layout.choose(table.size, bytes % 10).bytes()..].all(byte => byte == items)
  }

  expect seen == plain(table, direction)
}

data Jammed { name: Text }

test "read_from passes on a failure, and refuses a bookmark from a longer table" {
  var scratch = [u8(0); 2]
  expect read_from(parts, name_of, edit scratch, Bookmark.start(), (_, part) => {
    if part.shelf == 2 { fail Jammed { name: part.name } }
    true
  }) fails Jammed { name: "nut" }

  place = read_from(parts, name_of, edit scratch, Bookmark.start(), (_, _) => false)
  expect read_from(parts[..1], name_of, edit scratch, place, (_, _) => true) fails OutsideTable {}
}

test "a visit may fail with OutsideTable too, and the bytes past the layout's are still kept" {
  var short = Reader(parts[..1], name_of, [u8(0); 1]), scratch = [u8(0xa5); 9], visited = 0
  stale = try Bookmark.from_u64(0x44)
  expect read_from(parts, name_of, edit scratch, Bookmark.start(), (_, _) => {
    visited += 1
    if visited == 3 { short.resume(stale) }
    true
  }) fails OutsideTable {}

  expect visited == 3
  expect scratch[Layout.choose(parts.size, 9).bytes()..].all(byte => byte == 0xa5)
}

test "a reader doesn't keep the key that it was moved to" {
  var reader = Reader(parts, name_of, [u8(0); 1]), typed = ""
  for (letter, first) in [("p", "pin"), ("o", "rivet")] {
    typed.add(letter)
    reader.seek(typed)
    expect reader.next()?.name == first
  }
}

// The tournament that's in the workspace is for the old direction, so it can't be kept.
test "a reader can resume after the same item in the other direction" (table: ShortTable) {
  for done in 1..=table.size {
    var reader = Reader(table, low_bits, [u8(0); 4])
    for _ in 1..done { _ = reader.next() }
    last = try reader.next_index()

    var backward = Reader(table, low_bits, [u8(0); 4], :backward)
    while (try backward.next_index()) != last {}
    reader.resume(backward.bookmark())
    expect rest(reader) == rest(backward)
  }
}

// Generated tables are short, and the fastest paths only run on long ones. The names have several
// lengths, and some start with others.
fn long_table(shape: Shape, size: Size, seed: Int) -> List<Part> {
  var rng = random.new(seed)

  // With five digits each, the names have the same shape as the keys.
  offset = if shape is :rising | :falling | :zigzag | :short_runs | :long_runs { 90_000 } else { 0 }
  draw_table(shape, size, edit rng).map(key => {
    number = offset + key
    Part { name: "{number}{" spare".repeat(number % 4)}", shelf: u8(number / 4 % 256) }
  })
}

// Reads pages from a start, from keys and from bookmarks, beside a stable sort.
fn expect_pages<K: Ordered + Key + Copy, n>(
  table: [Part],
  take key_of: fn(Part) -> K,
  workspace: [u8; n],
  seed: Int,
) {
  var rng = random.new(seed), order = List.filled_by(table.size, i => i)
  var is_forward = rng.below(2) == 0, passed = 0
  order.sort_with((a, b) => {
    if is_forward {
      key_of(table[a]) < key_of(table[b])
    } else {
      key_of(table[b]) < key_of(table[a])
    }
  })

  var reader = Reader(table, key_of, workspace, if is_forward { :forward } else { :backward })
  for _ in 0..10 {
    for _ in 0..rng.below(24) {
      expect reader.next_index() == order.get(passed)
      passed = min(passed + 1, table.size)
    }

    match rng.below(4) {
      0 => {
        saved = reader.bookmark().to_u64()
        reader = Reader(table, key_of, workspace)
        reader.resume(Bookmark.from_u64(saved) else panic("it was just saved"))
      }
      1 => {
        reader.resume(reader.bookmark().turned())
        order.reverse()
        (is_forward, passed) = (not is_forward, table.size - passed)
      }
      else => {
        // Half of the keys are from near the end, where there's less than a page left.
        rank = table.size - 1 - rng.below(if rng.below(2) == 0 { 12 } else { table.size })
        key = key_of(table[order[rank]])
        reader.seek(key)
        passed = order.find_where(i => key_of(table[i]) == key) else panic("the key is there")
      }
    }
  }
}

test "pages of a long table agree with a stable sort" (extra: u8, seed: u16) {
  set_time_limit(120s)
  table = long_table(each(Shape.all), 500 + Int(extra), seed)
  match seed % 4 {
    0 => expect_pages(table, name_of, [extra; 16], seed)
    1 => expect_pages(table, shelf_of, [extra; 11], seed)
    2 => expect_pages(table, shelf_and_name, [extra; 64], seed)
    else => expect_pages(table, shelf_of, [extra; 256], seed)
  }
}

test "a long table's pages stay inside the layout's bytes" {
  table = long_table(:shuffled, 300, 1)
  bytes = each(0, 10, 11, 12, 40, 200)
  var scratch = List.filled(bytes, u8(0xa5)), visited = 0
  _ = read_from(table, name_of, edit scratch, Bookmark.start(), (_, _) => {
    visited += 1
    visited < 20
  })

  expect scratch[Layout.choose(table.size, bytes).bytes()..].all(byte => byte == 0xa5)
}

test "an item is borrowed from the table, so it can be kept while the reader moves" {
  var reader = Reader(parts, name_of, [u8(0); 1])
  first = try reader.next()
  second = try reader.next()
  reader.seek(first.name)
  expect first.name == "bolt" and second.name == "nut" and reader.next()?.name == "bolt"
}

fn owned_name(part: Part) -> Text { part.name }

test "a key may own its memory" {
  expect_pages(
    long_table(each(:shuffled, :sixteen_keys), 300, 1),
    owned_name,
    [u8(0); 24],
    each(1, 2),
  )
}

test "a reader's layout is the one that's chosen for its whole workspace" {
  table = List.filled(each(0, 9, 1000, 10_000), u8(0))
  expect Reader(table, low_bits, [u8(0); 0]).layout() == Layout.choose(table.size, 0)
  expect Reader(table, low_bits, [u8(0); 1]).layout() == Layout.choose(table.size, 1)
  expect Reader(table, low_bits, [u8(0); 256]).layout() == Layout.choose(table.size, 256)
}

fn high_bits(output: u64, shift: Int) -> u64 { output >> shift }

test "a jump finds its row among SplitMix64's first outputs, or their top 32 bits" {
  outputs = split_mix(0, 10_000)
  expect outputs[..2] == [0xe220_a839_7b1d_cdaf, 0x6e78_9e6a_a1b9_65f4]

  by_bits = high_bits(_, each(0, 32))
  var forward = Reader(outputs, by_bits, [u8(0); 16])
  forward.jump(5000)
  expect forward.bookmark().to_u64() == 137_208
  expect forward.next_index() == 8575 and forward.next_index() == 4563
  forward.jump(9999)
  expect forward.next_index() == 3763

  var backward = Reader(outputs, by_bits, [u8(0); 16], :backward)
  backward.jump(5000)
  expect backward.next_index() == 877 and backward.next_index() == 2556
  backward.jump(9999)
  expect backward.next_index() == 9539
}
