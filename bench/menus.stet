// Times a firmware's use of one table: listings from end to end, and menu pages, by each of three
// keys, in both directions and with four workspaces. The times go to standard error, and a checksum
// of all that was listed goes to standard output, so that `stet profile` can compare two builds.
//
//     menus [ROUNDS [RECORDS [shuffled | sorted | prefixed]]]

import io
import random
import sortedread { Bookmark, Direction, Reader }

const pages = 100
const page_rows = 8

data Record { serial: u32, group: u8, name: Text }

fn serial_of(record: Record) -> u32 { record.serial }
fn group_of(record: Record) -> u8 { record.group }
fn name_of(record: Record) -> Str { record.name }

// A sorted table rises by all three keys. In a prefixed one, the names start alike.
type Shape = shuffled | sorted | prefixed

fn table_of(size: Size, shape: Shape) -> List<Record> {
  var rng = random.new(1)
  var records = List.filled_by(size, _ => {
    var name = if shape == :prefixed { "Pressure sensor " } else { "" }
    letters = if shape == :prefixed { 8 } else { 8 + rng.below(17) }
    for _ in 0..letters { name.push(u8('a' + rng.below(26))) }
    Record { serial: u32(rng.below(1 << 32)), group: u8(rng.below(16)), name }
  })

  if shape == :sorted {
    records.sort_by(record => record.name[..])
    for i, edit record in records { (record.serial, record.group) = (u32(i), u8(16 * i / size)) }
  }

  records
}

// What one key and one workspace took in their fastest round, in microseconds.
data Times { listings: Int = Int.max_value(), pages: Int = Int.max_value() }

fn mix(edit checksum: u64, record: Record) { checksum = checksum *% 31 +% u64(record.serial) }

fn run<K: Ordered + Key + Copy, n>(
  table: [Record],
  take key_of: fn(Record) -> K,
  workspace: [u8; n],
  edit times: Times,
  edit checksum: u64,
) {
  began = Clock.monotonic()
  for direction in Direction.all {
    for record in Reader(table, key_of, workspace, direction) { mix(edit checksum, record) }
  }

  listed = Clock.monotonic()
  var rng = random.new(n)
  for direction in Direction.all {
    // Every other page starts at a key, and the next resumes from where that one ended.
    var saved: u64 = 0
    for page in 0..pages {
      var reader = Reader(table, key_of, workspace, direction)
      if page % 2 == 0 {
        reader.seek(key_of(table[rng.below(table.size)]))
      } else {
        reader.resume(Bookmark.from_u64(saved) else panic("this program saved the bookmark"))
      }

      for _ in 0..page_rows { mix(edit checksum, reader.next() else break) }
      saved = reader.bookmark().to_u64()
    }
  }

  times.listings = min(times.listings, (listed - began).micros())
  times.pages = min(times.pages, (Clock.monotonic() - listed).micros())
}

fn run_workspaces<K: Ordered + Key + Copy>(
  table: [Record],
  take key_of: fn(Record) -> K,
  edit times: [Times; 4],
  edit checksum: u64,
) {
  run(table, key_of, [u8(0); 16], edit times[0], edit checksum)
  run(table, key_of, [u8(0); 64], edit times[1], edit checksum)
  run(table, key_of, [u8(0); 256], edit times[2], edit checksum)
  run(table, key_of, [u8(0); 1024], edit times[3], edit checksum)
}

fn print_row(title: Str, cells: [Int]) {
  io.print_error(title.pad_end(16) + cells.map(cell => cell.with_commas().pad_start(9)).join(""))
}

fn main() {
  args = Env.args()
  rounds = args.get(0)?.to_int() else 40
  size = args.get(1)?.to_int() else 10_000
  shape = if args.get(2) is some(name) { Shape.from_name(name) } else { :shuffled }
  table = table_of(size, shape else panic("there's no such shape"))

  var times = [[Times {}; 4]; 3], checksum: u64 = 0
  for _ in 0..rounds {
    run_workspaces(table, serial_of, edit times[0], edit checksum)
    run_workspaces(table, group_of, edit times[1], edit checksum)
    run_workspaces(table, name_of, edit times[2], edit checksum)
  }

  print_row("us, with bytes", [16, 64, 256, 1024])
  for i, key in ["serial", "group", "name"] {
    print_row("{key} listings", times[i].map(cell => cell.listings))
    print_row("{key} pages", times[i].map(cell => cell.pages))
  }

  print_row("a round", [times.sum(row => row.sum(cell => cell.listings + cell.pages))])
  Console.print("{checksum}")
}
