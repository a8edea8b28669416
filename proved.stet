// The rules that take several calls to state, and the proofs that no call panics or hangs. Those
// depend on the caller's key function, so they're made here for a number, a text and a tuple.

import ./layout
import ./order { is_ahead, is_before }
import ./sortedread { Bookmark, Direction, Layout, Reader, read_from }
import ./view { Source }

pub data Row { serial: u32, name: Text }

fn serial_of(row: Row) -> u32 { row.serial }
fn name_of(row: Row) -> Str { row.name }
fn name_and_serial(row: Row) -> (Str, u32) { (row.name, row.serial) }

// Whether these are all the items that are ahead of a bookmark, each once and in order.
spec fn is_listing<K: Ordered + Copy>(
  source: Source<Row, K>,
  place: Bookmark,
  indexes: [Size],
) -> Bool {
  (every index in 0..source.table.size { indexes.has(index) == is_ahead(source, place, index) })
    and is_in_order(source, place, indexes)
}

spec fn is_in_order<K: Ordered + Copy>(
  source: Source<Row, K>,
  place: Bookmark,
  indexes: [Size],
) -> Bool {
  every j in 0..indexes.size {
    indexes[j] < source.table.size
      and every i in 0..j { is_before(source, place, indexes[i], indexes[j]) }
  }
}

fn read_to_end<K: Ordered + Key + Copy, n>(edit reader: Reader<Row, K, n>) -> List<Size> {
  spec source = (old reader).source()
  spec place = (old reader).bookmark()
  claim is_listing(source, place, result)
  claim terminates

  var indexes = List<Size>()
  while reader.next_index() is some(index) {
    spec left = reader.items_left()

    invariant if indexes.last() is some(last) {
      order.last_index(reader.bookmark()) == last
    } else {
      reader.bookmark() == place
    }

    invariant is_in_order(source, place, indexes)
    invariant every other in 0..source.table.size {
      is_ahead(source, place, other)
        == (indexes.has(other) or is_ahead(source, reader.bookmark(), other))
    }

    decreases left

    indexes.push(index)
  }

  indexes
}

// Reading to the end gives every item once, in order of key, with ties in stored order.
pub fn list_by_serial(table: [Row], junk: [u8; 16], direction: Direction) -> List<Size> {
  claim every index in 0..table.size { result.has(index) }
  claim every j in 0..result.size {
    result[j] < table.size and every i in 0..j {
      (a, b) = (table[result[i]].serial, table[result[j]].serial)
      if a == b { result[i] < result[j] } else if direction == :forward { a < b } else { a > b }
    }
  }

  var reader = Reader(table, serial_of, junk, direction)
  read_to_end(edit reader)
}

// A reader that resumes from a saved bookmark gets what the first one does next, with another
// workspace. It's then at the same bookmark, so that holds for every later item too.
pub fn resumes_alike(edit reader: Reader<Row, u32, 16>, edit other: Reader<Row, u32, 2>) -> Bool {
  proved require identical(reader.source(), other.source())
  claim succeeds and result

  other.resume(Bookmark.from_u64(reader.bookmark().to_u64()) else return false)
  reader.next_index() == other.next_index() and reader.bookmark() == other.bookmark()
}

// What's ahead of a turned bookmark is just what was behind it, from last to first.
pub proof fn turning_retraces(source: Source<Row, u32>, place: Bookmark, a: Size, b: Size) {
  require place.is_within(source.table.size), a < source.table.size
  claim is_ahead(source, place.turned(), a) == not is_ahead(source, place, a)
  claim is_before(source, place.turned(), a, b) == is_before(source, place, b, a)
  claim place.turned().turned() == place
}

// More workspace never raises the limit on how much is reread for an item, or the one on how much
// is read before the tournament has been built.
pub proof fn more_workspace_never_hurts(items: Size, less: Size, more: Size) {
  require less <= more
  claim Layout.choose(items, more).max_reads_per_item()
    <= Layout.choose(items, less).max_reads_per_item()
  claim Layout.choose(items, more).max_reads_until_built()
    <= Layout.choose(items, less).max_reads_until_built()

  layout.more_room_never_reads_more(items, less, more)
}

pub type Call =
  | next
  | next_index
  | seek(Row)
  | resume(u64)
  | turn
  | read_from(u64, Size)
  | fail_visit(u64)

// No series of calls panics or hangs, whatever the table, the bookmarks and the borrowed workspace.
pub fn make_calls(table: [Row], calls: [Call], junk: u8, edit spare: [u8]) {
  claim never panics
  claim terminates

  make_calls_by(table, serial_of, [junk; 0], calls, edit spare)
  make_calls_by(table, name_of, [junk; 16], calls, edit spare)
  make_calls_by(table, name_and_serial, [junk; 3], calls, edit spare)
}

fn make_calls_by<K: Ordered + Key + Copy, n>(
  table: [Row],
  take key_of: fn(Row) -> K,
  workspace: [u8; n],
  calls: [Call],
  edit spare: [u8],
) {
  var reader = Reader(table, key_of, workspace)
  _ = reader.layout().max_reads_per_item()
  _ = reader.layout().max_reads_until_built()
  for call in calls {
    match call {
      :next => _ = reader.next()
      :next_index => _ = reader.next_index()
      :seek(row) => reader.seek(key_of(row))
      :resume(saved) => reader.resume(Bookmark.from_u64(saved) else continue) catch _ {}
      :turn => reader.resume(reader.bookmark().turned()) catch _ {}
      :read_from(saved, wanted) => {
        place = Bookmark.from_u64(saved) else continue
        _ = read_from(table, key_of, edit spare, place, (index, _) => index != wanted) catch _ {
          continue
        }
      }

      // `visit` may fail, even with the failure that `read_from` has of its own.
      :fail_visit(saved) => {
        place = Bookmark.from_u64(saved) else continue
        _ = read_from(table, key_of, edit spare, reader.bookmark(), (_, _) => {
          reader.resume(place)
          true
        }) catch _ {
          continue
        }
      }
    }
  }
}
