// The rules that take several calls to state, and the proofs that no call panics or hangs. Those
// depend on the caller's key function, so they're made here for a number, a text and a tuple.

import ./layout
import ./order { faces_alike, is_ahead, is_before, is_row, is_step, rows_behind, rows_in }
import ./sortedread {
  Bookmark, Direction, Everything, Filter, FilteredReader, Layout, OutsideTable, Reader, jump_from,
  read_filtered, read_from, row_count, row_number, seek_from,
}
import ./view { Source, reads }

part proofs/proved

pub data Part { serial: u32, name: Text }

fn serial_of(part: Part) -> u32 { part.serial }
fn name_of(part: Part) -> Str { part.name }
fn name_and_serial(part: Part) -> (Str, u32) { (part.name, part.serial) }

// A filter whose values are chosen as the program runs.
pub data Search { min_serial: u32, letters: Str }

pub Search is Filter<Part> {
  fn passes(self, part: Part) -> Bool {
    part.serial >= @min_serial and part.name.contains(@letters)
  }
}

// Whether these are all the rows that are ahead of a bookmark, each once and in order.
spec fn is_listing<K: Ordered + Copy, F: Filter<Part>>(
  source: Source<Part, K>,
  filter: F,
  place: Bookmark,
  indexes: [Size],
) -> Bool {
  (every index in 0..source.table.size {
    indexes.has(index) == (is_row(source.table, filter, index) and is_ahead(source, place, index))
  }) and is_in_order(source, place, indexes)
}

spec fn is_in_order<K: Ordered + Copy>(
  source: Source<Part, K>,
  place: Bookmark,
  indexes: [Size],
) -> Bool {
  every j in 0..indexes.size {
    indexes[j] < source.table.size
      and every i in 0..j { is_before(source, place, indexes[i], indexes[j]) }
  }
}

// Reading to the end gives the rows that were ahead, each once and in order.
fn read_to_end<R: AnyReader<Part>>(edit reader: R) -> List<Size> {
  spec source = (old reader).source()
  spec place = (old reader).bookmark()
  spec filter = (old reader).row_filter()
  claim is_listing(source, filter, place, result)
  claim terminates

  var indexes = List<Size>()
  while reader.next_index() is some(index) {
    spec left = reader.items_left()

    invariant if indexes.last() is some(last) {
      order.last_index(reader.bookmark()) == last
    } else {
      reader.bookmark() == place
    }

    invariant is_in_order(source, place, indexes)
    invariant every other in 0..source.table.size {
      if is_row(source.table, filter, other) {
        is_ahead(source, place, other)
          == (indexes.has(other) or is_ahead(source, reader.bookmark(), other))
      } else {
        not indexes.has(other)
      }
    }

    decreases left

    indexes.push(index)
  }

  indexes
}

// Reading to the end gives every item once, in order of key, with ties in stored order.
pub fn list_by_serial(table: [Part], junk: [u8; 16], direction: Direction) -> List<Size> {
  claim every index in 0..table.size { result.has(index) }
  claim every j in 0..result.size {
    result[j] < table.size and every i in 0..j {
      (a, b) = (table[result[i]].serial, table[result[j]].serial)
      if a == b { result[i] < result[j] } else if direction == :forward { a < b } else { a > b }
    }
  }

  var reader = Reader(table, serial_of, junk, direction)
  read_to_end(edit reader)
}

// With a filter, that gives every item that passes once, in the same order, and no other.
pub fn list_matches(
  table: [Part],
  junk: [u8; 16],
  direction: Direction,
  search: Search,
) -> List<Size> {
  claim every index in 0..table.size { result.has(index) == search.passes(table[index]) }
  claim every j in 0..result.size {
    result[j] < table.size and every i in 0..j {
      (a, b) = (table[result[i]].serial, table[result[j]].serial)
      if a == b { result[i] < result[j] } else if direction == :forward { a < b } else { a > b }
    }
  }

  var reader = FilteredReader(table, serial_of, junk, search, direction)
  read_to_end(edit reader)
}

// A reader that resumes from a saved bookmark gets what the first one does next, with another
// workspace. It's then at the same bookmark, so that holds for every later item too.
pub fn resumes_alike(edit reader: Reader<Part, u32, 16>, edit other: Reader<Part, u32, 2>) -> Bool {
  proved require identical(reader.source(), other.source())
  claim succeeds and result

  other.resume(Bookmark.from_u64(reader.bookmark().to_u64()) else return false)
  reader.next_index() == other.next_index() and reader.bookmark() == other.bookmark()
}

// What's ahead of a turned bookmark is just what was behind it, from last to first.
pub proof fn turning_retraces(source: Source<Part, u32>, place: Bookmark, a: Size, b: Size) {
  require place.is_within(source.table.size), a < source.table.size
  claim is_ahead(source, place.turned(), a) == not is_ahead(source, place, a)
  claim is_before(source, place.turned(), a, b) == is_before(source, place, b, a)
  claim place.turned().turned() == place
}

// A jump leads to the item that another reader gets after reading that many rows from the start,
// with another workspace. They're then at the same bookmark, so that holds for every later row too.
pub fn jumps_alike(
  edit jumper: FilteredReader<Part, u32, 2, Search>,
  edit stepper: FilteredReader<Part, u32, 16, Search>,
  row: Size,
) -> Bool {
  proved require identical(jumper.source(), stepper.source())
    and identical(jumper.row_filter(), stepper.row_filter())
  proved require stepper.bookmark().gap == :start
    and faces_alike(jumper.bookmark(), stepper.bookmark())
  claim result

  spec source = stepper.source()
  spec filter = stepper.row_filter()
  spec start = stepper.bookmark()
  for done in 0..row {
    invariant faces_alike(start, stepper.bookmark())
      and rows_behind(source, filter, stepper.bookmark())
        == min(done, rows_in(source.table, filter))

    spec from = stepper.bookmark()
    yielded = stepper.next_index()
    proof a_step_passes_one_row(source, filter, from, yielded, stepper.bookmark())
  }

  jumper.jump(row)
  if jumper.row_number() != min(row, jumper.row_count()) { return false }

  spec (a, b) = (jumper.bookmark(), stepper.bookmark())
  (jumped_to, stepped_to) = (jumper.next_index(), stepper.next_index())
  proof a_number_settles_the_rows(source, filter, a, b)
  jumped_to == stepped_to and jumper.bookmark() == stepper.bookmark()
}

// Reading a row adds one to the row number, and there are no more just when that's the count.
pub proof fn a_step_passes_one_row(
  source: Source<Part, u32>,
  filter: Search,
  from: Bookmark,
  yielded: Size?,
  to: Bookmark,
) {
  require is_step(source, filter, from, yielded, to)
  claim rows_behind(source, filter, to)
    == rows_behind(source, filter, from) + Int(yielded is not none)
  claim rows_behind(source, filter, to) <= rows_in(source.table, filter)
  claim if yielded is none {
    rows_behind(source, filter, to) == rows_in(source.table, filter)
  }

  if yielded is some(index) {
    count_differs_at(
      range_list(0, source.table.size),
      index,
      at => is_row(source.table, filter, at) and not is_ahead(source, from, at),
      at => is_row(source.table, filter, at) and not is_ahead(source, to, at),
    )
  }
}

// A turned place's row number is the count less the place's own.
pub proof fn turning_renumbers(source: Source<Part, u32>, filter: Search, place: Bookmark) {
  require place.is_within(source.table.size)
  claim rows_behind(source, filter, place.turned()) + rows_behind(source, filter, place)
    == rows_in(source.table, filter)
}

// Any k items of a log of n take at most 2n + 5k reads, whatever the reader has done before.
pub fn read_log(edit reader: Reader<Part, u32, 16>, wanted: Size) {
  spec source = (old reader).source()
  claim if succeeds and order.is_log(source) { reads() <= 2 * source.table.size + 5 * wanted }

  for done in 0..wanted {
    invariant if order.is_log(source) {
      reads() + reader.reserve() <= 2 * source.table.size + 5 * done
    }

    _ = reader.next()
  }
}

// More workspace never raises the limit on how much is reread for an item, or the one on how much
// is read before the tournament has been built.
pub proof fn more_workspace_never_hurts(items: Size, less: Size, more: Size) {
  require less <= more
  claim Layout.choose(items, more).max_reads_per_item()
    <= Layout.choose(items, less).max_reads_per_item()
  claim Layout.choose(items, more).max_reads_until_built()
    <= Layout.choose(items, less).max_reads_until_built()

  layout.more_room_never_reads_more(items, less, more)
}

pub type Call =
  | next
  | next_index
  | seek(Part)
  | resume(u64)
  | turn
  | count
  | jump(Size)
  | without_reader(u64, Size, Part)
  | read_borrowing(u64, Size)
  | fail_visit(u64)

// No series of calls panics or hangs, whatever the table, the bookmarks and the borrowed workspace,
// with a filter or without.
pub fn make_calls(table: [Part], calls: [Call], junk: u8, edit spare: [u8], search: Search) {
  claim never panics
  claim terminates

  var by_serial = Reader(table, serial_of, [junk; 0])
  make_calls_on(edit by_serial, table, serial_of, Everything {}, calls, edit spare)

  var by_name = Reader(table, name_of, [junk; 16])
  make_calls_on(edit by_name, table, name_of, Everything {}, calls, edit spare)

  var by_both = Reader(table, name_and_serial, [junk; 3])
  make_calls_on(edit by_both, table, name_and_serial, Everything {}, calls, edit spare)

  var matches = FilteredReader(table, name_of, [junk; 16], search)
  make_calls_on(edit matches, table, name_of, search, calls, edit spare)
}

fn make_calls_on<R: AnyReader<Part>>(
  edit reader: R,
  table: [Part],
  take key_of: fn(Part) -> R.SortKey,
  filter: R.RowFilter,
  calls: [Call],
  edit spare: [u8],
) {
  _ = reader.layout().max_reads_per_item()
  _ = reader.layout().max_reads_until_built()
  for call in calls {
    match call {
      :next => _ = reader.next()
      :next_index => _ = reader.next_index()
      :seek(part) => reader.seek(key_of(part))
      :resume(saved) => reader.resume(Bookmark.from_u64(saved) else continue) catch _ {}
      :turn => reader.resume(reader.bookmark().turned()) catch _ {}
      :count => _ = (reader.row_count(), reader.row_number(), row_count(table, filter))
      :jump(row) => reader.jump(row)
      :without_reader(saved, row, part) => {
        place = Bookmark.from_u64(saved) else continue
        _ = row_number(table, key_of, place, filter) catch _ { 0 }
        _ = jump_from(table, key_of, place, row, filter) catch _ { place }
        _ = seek_from(table, key_of, place, key_of(part)) catch _ { place }
      }
      :read_borrowing(saved, wanted) => {
        place = Bookmark.from_u64(saved) else continue
        read_borrowing(table, key_of, edit spare, place, filter, (at, _) => at != wanted) catch _ {}
      }

      // `visit` may fail, even with the failure that the call has of its own.
      :fail_visit(saved) => {
        place = Bookmark.from_u64(saved) else continue
        read_borrowing(table, key_of, edit spare, reader.bookmark(), filter, (_, _) => {
          reader.resume(place)
          true
        }) catch _ {}
      }
    }
  }
}

fn read_borrowing<K: Ordered + Key + Copy, E>(
  table: [Part],
  take key_of: fn(Part) -> K,
  edit spare: [u8],
  place: Bookmark,
  take filter: any Filter<Part>,
  visit: fn(Size, Part) -> Bool fails E,
) fails OutsideTable | E {
  _ = if filter.passes_everything() {
    read_from(table, key_of, edit spare, place, visit)
  } else {
    read_filtered(table, key_of, edit spare, place, filter, visit)
  }
}

fn price_of(part: Part) -> Int { 1000 / Int(part.serial) }

pub data Batches { size: u32 }

pub Batches is Filter<Part> {
  fn passes(self, part: Part) -> Bool { part.serial % @size == 0 }
}

// A key function or a filter may panic, as these do at 0. Each call's claims hold if it returns.
pub fn use_what_may_panic(table: [Part], junk: [u8; 16], filter: Batches, key: Int, row: Size) {
  var reader = FilteredReader(table, price_of, junk, filter)
  reader.seek(key)
  _ = reader.next()
  reader.jump(row)
  _ = (reader.row_count(), reader.row_number())
}

// What order.stet says of an item that has no key takes nothing from the claims for these keys.
pub proof fn every_item_has_a_key(
  by_serial: Source<Part, u32>,
  by_name: Source<Part, Str>,
  by_both: Source<Part, (Str, u32)>,
  index: Size,
) {
  claim order.has_key(by_serial, index) == (index < by_serial.table.size)
  claim order.has_key(by_name, index) == (index < by_name.table.size)
  claim order.has_key(by_both, index) == (index < by_both.table.size)
}
