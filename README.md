# sortedread

Yields a read-only array's items in sorted order, using whatever tiny workspace it gets. It never writes to the table and needs no heap. With less workspace it rereads more, and it works even with none.

Add it to a project with `stet add PATH/TO/THIS/FOLDER local/sortedread`.

```stet
import local/sortedread { Reader }

data Part { name: Text, shelf: u8 }

const parts: List<Part> = [
  Part { name: "washer", shelf: 2 },
  Part { name: "bolt", shelf: 3 },
  Part { name: "nut", shelf: 2 },
]

fn name_of(part: Part) -> Str { part.name }

fn main() {
  // This prints bolt, nut and washer.
  for part in Reader(parts, name_of, workspace: [u8(0); 16]) { Console.print(part.name) }

  var reader = Reader(parts, name_of, workspace: [u8(0); 16])
  reader.seek("m")
  _ = reader.next()  // This is the nut.

  // Another reader carries on from there, with less memory, and prints washer.
  var later = Reader(parts, name_of, workspace: [u8(0); 2])
  later.resume(reader.bookmark())
  while later.next() is some(part) { Console.print(part.name) }
}
```

demo/main.stet is a longer example, a paged menu.

| Call | What it does |
|-|-|
| `Reader(table, key_of, workspace, direction)` | Starts a listing. The workspace is a byte array, which the reader keeps. The direction is `:forward` (the default) or `:backward`, and ties are in stored order in both. |
| `next()`, `next_index()` | Returns the next item or its index, or none at the end. |
| `seek(key)` | Moves to the first item with that key, or to where it would be. |
| `bookmark()`, `resume(bookmark)` | Gives the reader's place and direction, or moves to them. |
| `Bookmark.start(direction)`, `Bookmark.end(direction)` | The two ends of a listing. |
| `bookmark.turned()` | The same place facing the other way, to retrace the listing exactly, as for paging up. |
| `bookmark.to_u64()`, `Bookmark.from_u64(n)` | A bookmark as a number, which fits in 16 bits for up to 4,096 items, and in 32 for up to 2^28. |
| `read_from(table, key_of, edit workspace, bookmark, visit)` | Borrows a slice of any size as the workspace, calls `visit(index, item)` until that returns false, and returns the new bookmark. If `visit` fails, the failure is passed on and there's no new bookmark. |
| `Layout.choose(items, bytes)`, `reader.layout()` | What a workspace buys: `buckets`, `bucket_size`, `bytes()`, `max_reads_per_item()` and `max_reads_until_built()`. |

`key_of` is a named function. A key can be an integer, text, a tuple or any other ordered type that has no floats. It's made again each time that an item is read, so return a `Str` and not a `Text`, which would allocate.

A bookmark only makes sense with the table and key that it came from. `resume` and `read_from` fail with `OutsideTable` if it names an item past the table's end, and can't detect any other mix-up. If the table has changed, items may be skipped or repeated without warning, so discard saved bookmarks whenever it does.

## What it costs
The table is divided into buckets, with a tournament between their next candidates. Each match keeps a few bits that say roughly where its loser is, about 4 bits for each bucket in all. This is Asano, Elmasry and Katajainen's navigation pile, kept as a tree of losers, which halves its size.

With n items and w bytes, an item takes about 0.75 n / w + log2(w) reads. More than about one bit for each item doesn't help. Building the tournament takes up to 2n reads, once after each start, seek or resume. Finding the first item takes up to n more after a start or a seek.

A menu page usually needs no tournament. If the table has at least 256 items and `Layout.bytes()` is enough for nine indexes (a workspace of 16 bytes will do for up to 16,384 items), one pass puts the next nine items in the workspace, and the tournament is only built if you read past them. On a shuffled table that pass takes from about n reads near an end of the listing to about 1.5n in the middle. It takes at most 2n + 162 b, where an index has b bits. It gives up on a table that's stored in the opposite order to the listing's, and the tournament is built instead. But if a seek has then found ten items with one key that are stored together, they're listed first, in up to 320 more reads.

`max_reads_until_built()` limits all of that together: every read from a start, seek or resume until the tournament has been built, which is by the eleventh item. It's 3n + 1 for fewer than 256 items, and otherwise 5n + 162 b + 368. That's the same for every workspace, though one with room for a page may use more of it than one without. From then on, `max_reads_per_item()` limits each item.

Beside its workspace, a reader takes 80 bytes. A call doesn't recurse, and uses about 1 KB of stack on x86-64, whatever the table's size.

These are from bench/main.stet on an x86-64 server, with keys in random order.

| Items | Workspace bytes | Most reads for an item | ns an item, u32 keys | ns an item, text keys |
|-:|-:|-:|-:|-:|
| 10,000 | 0 | 10,000 | 6,600 | 40,000 |
| 10,000 | 16 | 443 | 590 | 2,200 |
| 10,000 | 256 | 36 | 230 | 470 |
| 10,000 | 1,250 | 15 | 180 | 300 |
| 1,000,000 | 4,096 | 192 | 1,000 | 3,000 |
| 1,000,000 | 125,000 | 21 | 470 | 1,100 |

bench/menus.stet times pages too. With 10,000 items and 16 bytes or more, a page of eight rows from a key or a bookmark takes about 11 µs by a u32, 40 µs by a name, and 1.4 µs by a key that has 16 values.

## What's proved
These hold for any table, whatever the workspace held at first. order.stet says what "in order" and "still to come" mean. The claims are in sortedread.stet and proved.stet.

- **Nothing is skipped, repeated or out of order.** `next` and `next_index` give the first item that's still to come, by key and then by stored order, and none only when there's none left. So reading to the end gives every item once.
- **`read_from` goes through the same items** until `visit` returns false or there are no more, and returns the bookmark for what's left. It fails only for a bookmark that's outside the table, or if `visit` fails.
- **`seek` leaves out the items before its key, and no others.**
- **A bookmark carries on alike with any workspace,** since the next item depends only on the table, the key and the bookmark. `resume` fails only for a bookmark that's outside the table, and then changes nothing. A bookmark comes back unchanged from its number.
- **A turned bookmark has ahead of it just what was behind it,** from last to first.
- **The layout fits, and so does all that's written.** `Layout.bytes()` is never more than the workspace's size, and `read_from` changes no byte past it.
- **A reader's layout is the one that `Layout.choose` gives for its whole workspace,** and buckets of one item fewer wouldn't have fitted.
- **More workspace never raises `max_reads_per_item()` or `max_reads_until_built()`.**
- **No series of calls panics or hangs,** with any saved numbers as bookmarks. A loop that reads to the end does get there.
- **A program that starts, seeks, resumes and reads never allocates,** with an integer key and a `Str` key (test/no_heap.stet).

The compiler rules out writing to the table, which is only lent for reading.

### Where the proofs stop
- Generic code is proved for the types that it's given here. Those are integer, `Str` and `(Str, u32)` keys, and readers of a few sizes. `read_from` is proved for every size of workspace, and runs the same code.
- Whether a call panics, hangs or allocates depends on your key function and your `visit` too. To prove it for yours, put `claim never panics`, `claim terminates` or `claim never allocates` on your own function, as `make_calls` and `read_to_end` do in proved.stet.
- About 70 indexes, sums and conversions are still checked at run time, and `stet add` lists those and five loops as unproved. It counts without the claims, which are what show that those checks pass and those loops end.

## What's only tested
- **That the calls keep to the limits on reads,** and that a page takes one pass. test/reads.sh counts the calls of a real key function through the public calls, on eight shapes of table, in each direction and turned.
- The one line that calls `visit`: that it's given the index that was found and the item there, and that its answer or failure is passed back unchanged.
- Keys that own their memory, such as a `Text`.

The tests also compare the listings with a stable sort, on generated tables and series of calls, and on up to a million items.
