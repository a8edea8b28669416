# Releases a program for each of the package's calls, so that none relies on another's being there.
# Takes a line for the top of the program, and one for the top of the function that makes the call.
expect_each_call() {
  while IFS='|' read -r answer calls; do
    expect_release "$answer" <<END
$1

import local/sortedread

$parts

fn name_of(part: Part) -> Str { part.name }

data OnShelf { shelf: u8 }

OnShelf is sortedread.Filter<Part> {
  fn passes(self, part: Part) -> Bool { part.shelf == @shelf }
}

fn ask(table: [Part], place: sortedread.Bookmark, filter: OnShelf, edit spare: [u8]) -> Text {
  $2

  $calls
}

fn main() {
  var spare = [u8(0); 16]
  after_bolt = sortedread.Bookmark.from_u64(20) else return
  Console.print(ask(parts, after_bolt, OnShelf { shelf: 2 }, edit spare))
}
END
  done <<END
2|"{sortedread.row_count(table, filter)}"
0|"{sortedread.row_number(table, name_of, place, filter)}"
8|"{sortedread.jump_from(table, name_of, place, 1, filter).to_u64()}"
40|"{sortedread.seek_from(table, name_of, place, "m").to_u64()}"
12|"{sortedread.read_from(table, name_of, edit spare, place, (_, _) => true).to_u64()}"
12|"{sortedread.read_filtered(table, name_of, edit spare, place, filter, (_, _) => true).to_u64()}"
$(reader_calls 'Reader(table, name_of, [u8(0); 16])' 1 3)
$(reader_calls 'FilteredReader(table, name_of, [u8(0); 16], filter)' 2 2)
END
}

# Takes a reader, its first index and its count.
reader_calls() {
  new="var reader = sortedread.$1"
  cat <<END
$2|$new; "{reader.next_index() else -1}"
40|$new; reader.seek("m"); "{reader.bookmark().to_u64()}"
$3|"{sortedread.$1.map(part => part.shelf).size}"
washer|var last = ""; for part in sortedread.$1 { last = part.name }; last
12|$new; while reader.next_index() is not none {}; "{reader.bookmark().to_u64()}"
1 $3|$new; reader.jump(1); "{reader.row_number()} {reader.row_count()}"
nut|$new; reader.resume(place.turned().turned()); reader.next()?.name else ""
3 13|$new; "{reader.layout().max_reads_per_item()} {reader.layout().max_reads_until_built()}"
END
}
