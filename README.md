# sortedread

Yields a read-only array's items in sorted order, using whatever tiny workspace it gets. It never writes to the table, and needs no heap [unless your key does](#memory). With less workspace it rereads more, and it works even with none. A log, which is in order already, is simply walked.

Add it to a project with `stet add PATH/TO/THIS/FOLDER local/sortedread`.

```stet
import local/sortedread { Reader }

data Part { name: Text, shelf: u8 }

const parts: List<Part> = [
  Part { name: "washer", shelf: 2 },
  Part { name: "bolt", shelf: 3 },
  Part { name: "nut", shelf: 2 },
]

fn name_of(part: Part) -> Str { part.name }

fn main() {
  // This prints bolt, nut and washer.
  for part in Reader(parts, name_of, workspace: [u8(0); 16]) { Console.print(part.name) }

  var reader = Reader(parts, name_of, workspace: [u8(0); 16])
  reader.seek("m")
  _ = reader.next()  // This is the nut.

  // Another reader carries on from there, with less memory, and prints washer.
  var later = Reader(parts, name_of, workspace: [u8(0); 2])
  later.resume(reader.bookmark())
  while later.next() is some(part) { Console.print(part.name) }
}
```

demo/main.stet is a longer example, a paged menu with a filter and a scroll bar.

| Call | What it does |
|-|-|
| `Reader(table, key_of, workspace, direction)` | Starts a listing. The workspace is a byte array, which the reader keeps. The direction is `:forward` (the default) or `:backward`, and ties are in stored order in both. |
| `next()`, `next_index()` | Returns the next item or its index, or none at the end. |
| `seek(key)` | Moves to the first item with that key, or to where it would be. |
| `jump(row)` | Moves to just before a row, or to the end if there are too few. Rows are numbered from 0, the way that the reader faces. |
| `row_count()`, `row_number()` | How many rows there are, and how many are behind the reader. |
| `bookmark()`, `resume(bookmark)` | Gives the reader's place and direction, or moves to them. |
| `Bookmark.start(direction)`, `Bookmark.end(direction)` | The two ends of a listing. |
| `bookmark.turned()` | The same place facing the other way, to retrace the listing exactly, as for paging up. |
| `bookmark.to_u64()`, `Bookmark.from_u64(n)` | A bookmark as a number, which fits in 16 bits for up to 4,096 items, and in 32 for up to 2^28. |
| `read_from(table, key_of, edit workspace, bookmark, visit)` | Borrows a slice of any size as the workspace, calls `visit(index, item)` until that returns false, and returns the new bookmark. If `visit` fails, the failure is passed on and there's no new bookmark. |
| `Layout.choose(items, bytes)`, `reader.layout()` | What a workspace buys: `buckets`, `bucket_size`, `bytes()`, `max_reads_per_item()` and `max_reads_until_built()`. |

`key_of` is a named function. A key can be an integer, text, a tuple or any other ordered type that has no floats. It's made again each time that an item is read, so return a `Str` and not a `Text`, which would allocate. So does [a bound argument](#memory).

A bookmark only makes sense with the table and key that it came from. Every call that takes one fails with `OutsideTable` if it names an item past the table's end, but can't detect any other mix-up. If the table has changed, items may be skipped or repeated without warning, so discard saved bookmarks whenever it does.

## Filters, row numbers and jumps
A listing's rows are the items that pass its filter, in their usual order and with the table's indexes. With no filter, every item is a row. A filter is a record of your own, so it can hold or borrow values that are chosen as the program runs, and needs no heap. This uses the table above.

```stet
import local/sortedread { Filter, FilteredReader }

data Search { letters: Str }

Search is Filter<Part> {
  fn passes(self, part: Part) -> Bool { part.name.contains(@letters) }
}

fn main() {
  // The rows are bolt and nut, so this prints "nut is row 2 of 2".
  var menu = FilteredReader(parts, name_of, workspace: [u8(0); 16], filter: Search { letters: "t" })
  menu.jump(1)
  if menu.next() is some(part) {
    Console.print("{part.name} is row {menu.row_number()} of {menu.row_count()}")
  }
}
```

`FilteredReader(table, key_of, workspace, filter, direction)` has all of a `Reader`'s calls. A caller who has only a bookmark uses these, and passes `Everything {}` for no filter.

| Call | What it does |
|-|-|
| `read_filtered(table, key_of, edit workspace, bookmark, filter, visit)` | Does what `read_from` does, for just the rows. |
| `row_count(table, filter)` | How many rows there are. |
| `row_number(table, key_of, bookmark, filter)` | How many rows are behind the bookmark, the way that it faces. |
| `jump_from(table, key_of, bookmark, row, filter)` | Returns the bookmark that `jump` would move to. |
| `seek_from(table, key_of, bookmark, key)` | Returns the bookmark that `seek` would move to, which is the same with any filter. |

A bookmark is a place among all the items, and can be resumed under any filter or none, even if the item that it names doesn't pass. So to change the filter, make a new reader and resume from the old one's bookmark.

## What it costs
This is for a table that has to be sorted. [A log](#what-a-log-costs) costs much less.

The table is divided into buckets, with a tournament between their next candidates. Each match keeps a few bits that say roughly where its loser is, about 4 bits for each bucket in all. This is Asano, Elmasry and Katajainen's navigation pile, kept as a tree of losers, which halves its size.

With n items and w bytes, an item takes about 0.75 n / w + log2(w) reads. More than about one bit for each item doesn't help. Building the tournament takes up to 2n reads, once after each start, seek, resume or jump. Finding the first item takes up to n more after a start or a seek. Finding that the table isn't a log takes about three reads if it's shuffled, and n if only its last item is out of place.

A menu page usually needs no tournament. If the table has at least 256 items and `Layout.bytes()` is enough for nine indexes (a workspace of 16 bytes will do for up to 16,384 items), one pass puts the next nine items in the workspace, and the tournament is only built if you read past them. On a shuffled table that pass takes from about n reads near an end of the listing to about 1.5n in the middle. It takes at most 2n + 162 b, where an index has b bits. It gives up on a table that's stored in the opposite order to the listing's, and the tournament is built instead. But if a seek has then found ten items with one key that are stored together, they're listed first, and take only the ten reads that found them.

`max_reads_until_built()` limits all of that together: every read from a start, seek or resume, or from the end of a jump, until the tournament has been built, which is by the eleventh item. It's 4n + 1 for fewer than 256 items, and otherwise 6n + 162 b + 31. That's the same for every workspace, though one with room for a page may use more of it than one without. From then on, `max_reads_per_item()` limits each item.

Those limits are the same with a filter. They hold for each row, however many items are left out before it, and separately for calls of `passes`. A page from a key takes one more pass with a filter, to find the bookmark.

The count takes at most n calls of `passes` and no reads, and a row number at most n calls and n + 1 reads. Neither is remembered, so keep the answer if you need it again.

A jump is a quickselect that uses no workspace, and takes about 2 ln(n) passes. For u32 keys that's about 0.7 ms on 10,000 items, and 90 ms on a million. On 10,000 items that are shuffled, rising, falling or all tied, it takes at most 500,000 reads, though about one shuffle in 50 million has a row that takes more. **The worst case for any table is n (r + 1) reads,** where there are r rows, and as many calls of `passes`. That takes keys that rise or fall with the package's own hash of their indexes. Its seed was drawn at random, so a common generator's keys don't, but someone who reads rows.stet and chooses a table's keys can make its jumps slow.

These are from bench/main.stet on an x86-64 server, with keys in random order.

| Items | Workspace bytes | Most reads for an item | ns an item, u32 keys | ns an item, text keys |
|-:|-:|-:|-:|-:|
| 10,000 | 0 | 10,000 | 6,600 | 40,000 |
| 10,000 | 16 | 443 | 590 | 2,200 |
| 10,000 | 256 | 36 | 230 | 470 |
| 10,000 | 1,250 | 15 | 180 | 300 |
| 1,000,000 | 4,096 | 192 | 1,000 | 3,000 |
| 1,000,000 | 125,000 | 21 | 470 | 1,100 |

bench/menus.stet times pages too. With 10,000 items and 16 bytes or more, a page of eight rows from a key or a bookmark takes about 11 µs by a u32, 40 µs by a name, and 1.4 µs by a key that has 16 values.

### What a log costs
A table is a log if no item's key is less than that of the item stored before it. The package notices that by itself, in one pass, and then walks the table in either direction, with no tournament. Ties are still in stored order, so the keys 10, 20, 20, 30 give 3, 1, 2, 0 going backward.

**With no filter, the next k items of a log of n take at most 2n + 5k reads, with any workspace, even an empty one.** That's from a start or a resume, or from when a seek or a jump returns. Those two calls keep the limits above, and `max_reads_until_built()` and `max_reads_per_item()` hold for a log too. If no keys tie, it's about n reads going forward, and n + 4k going backward. Listing 10,000 items by a u32 takes about 6 ns an item.

A reader makes that pass only once, however it's moved. `read_from` makes it in every call, since a bookmark doesn't say whether its table is a log. A listing with a filter is sorted like any other, unless the filter is `Everything {}`, and so is a table with even one entry out of place.

### Memory
Beside its workspace and its filter, a reader takes 80 bytes.

A call doesn't recurse, so its stack doesn't depend on the table's size. It does grow with the key, of which it holds several copies. These are the bytes of stack that `stet release --lib c` reports on x86-64, for a function that makes a reader with 16 bytes, or borrows a workspace.

| Key | A `Reader` seeks and reads | A `FilteredReader` also jumps and counts | `read_filtered` |
|-|-:|-:|-:|
| 4 or 8 bytes | 1,216 | 1,600 | 1,280 |
| A `Str` of any length | 1,472 | 2,128 | 1,536 |
| 32 bytes | 1,760 | 2,272 | 1,920 |
| 256 bytes | 4,304 | 6,736 | 5,360 |
| 1,024 bytes | 9,056 | 16,096 | 12,416 |

So seeking and reading takes up to about 1,400 bytes and 12 more for each byte of the key, and all of these fit in 2,000 bytes and 20 more for each. A larger workspace adds about its own size if the reader is on the stack. To keep a long key cheap, return a slice of the item and not an array. The figures vary with the code around the calls, so size your stack by what your own release reports.

**A key function with a bound argument, such as `masked(_, mask)`, allocates** when it's made. To sort by a column that the user picks with no heap, give each column a named function, and choose between those.

```stet
type Column = name | shelf

fn shelf_of(part: Part) -> u8 { part.shelf }

fn first_by<K: Ordered + Key + Copy>(take key_of: fn(Part) -> K) -> Size? {
  var reader = Reader(parts, key_of, workspace: [u8(0); 16])
  reader.next_index()
}

fn first_in(column: Column) -> Size? {
  claim never allocates

  match column {
    :name => first_by(name_of)
    :shelf => first_by(shelf_of)
  }
}
```

## Releasing your program
You needn't trust the package for any of this.

- **A program with no claims is released with any key and any filter,** even one that could panic. `claim never allocates` doesn't count as a claim here.
- **`must terminate` is accepted** with all of the package's calls, and with a `for` or a `while` that reads to the end. Any loop in your key, filter or `visit` has to end too.
- **`must not panic` stops a release,** since about 80 indexes, sums and conversions in the package are still checked at run time. Put `claim never panics` on your own function instead, which proves that those checks pass. Your key, filter and `visit` then mustn't be able to panic. `must only panic explicitly` is accepted too, and covers your own code.
- **With any other claim, even on a function that doesn't use the package,** the release proves the package again for your key and filter, which takes about a minute the first time. Ordinary lookups and arithmetic pass. But an array or tuple key with a part that could panic may be refused, for one of the package's claims. `[part.shelf + 1, 1]` and `(-part.stock, part.name.trim())` are, though `(-part.stock, part.name)` isn't. If that happens, write the key or the filter so that it can't panic, as in `part.shelf +% 1`, `0 -% part.stock` or `labels.get(part.shelf) else ""`.

## What's proved
These hold for any table, whatever the workspace held at first, and for [the keys and filters that are used here](#where-the-proofs-stop). order.stet says what "in order" and "still to come" mean. The claims are in sortedread.stet, filtered.stet and proved.stet.

- **Nothing is skipped, repeated or out of order.** `next` and `next_index` give the first item that's still to come, by key and then by stored order, and none only when there's none left. So reading to the end gives every item once. That includes a log, and a table that's a log but for one entry.
- **With no filter, the next k items of a log of n take at most 2n + 5k reads.** That holds for a `Reader`, whatever it has done before, and for each call of `read_from`, up to its kth `visit`.
- **With a filter, you get every item that passes once, in that order, and no other.** From any bookmark, you get those of them that were ahead of it.
- **`read_from` and `read_filtered` go through the same items** until `visit` returns false or there are no more, and return the bookmark for what's left. They fail only for a bookmark that's outside the table, or if `visit` fails.
- **`seek` and `seek_from` leave out the items before the key, and no others,** whatever the filter.
- **The count is the number of rows, and a row number is the number that are behind the place.** Reading a row adds one to it, and a turned place's is the count less the place's own.
- **After a jump to row N, you get what you'd have got by reading N rows from the start and carrying on.** The row number is then N, or the count if that's less, and the place faces the same way.
- **`row_number`, `jump_from` and `seek_from` refuse a bookmark that's outside the table, and no other.**
- **A bookmark carries on alike with any workspace,** since the next item depends only on the table, the key, the filter and the bookmark. `resume` fails only for a bookmark that's outside the table, and then changes nothing. A bookmark comes back unchanged from its number.
- **A turned bookmark has ahead of it just what was behind it,** from last to first.
- **The layout fits, and so does all that's written.** `Layout.bytes()` is never more than the workspace's size, and `read_from` and `read_filtered` change no byte past it.
- **A reader's layout is the one that `Layout.choose` gives for its whole workspace,** and buckets of one item fewer wouldn't have fitted.
- **More workspace never raises `max_reads_per_item()` or `max_reads_until_built()`.** Whether the calls keep to those limits is only tested.
- **No series of calls panics or hangs,** with any saved numbers as bookmarks. A loop that reads to the end does get there.
- **A program that starts, seeks, resumes, counts, jumps and reads never allocates,** with an integer key, a `Str` key and a filter that borrows some letters (test/no_heap.stet).

The compiler rules out writing to the table, which is only lent for reading.

### Where the proofs stop
- Generic code is proved for the types that it's given here. Those are integer, `Str` and `(Str, u32)` keys, a few filters, such as one by a number and some letters, and readers of a few sizes. One key and one filter may panic, and for those the claims cover just the calls that return. `read_from` and `read_filtered` are proved for every size of workspace, and run the same code.
- The claims are only proved for your own key and filter if [your program has a claim](#releasing-your-program), and then just those that its proofs rely on.
- The proof about a log counts the items that the package fetches for your key function, since a claim can't count the function's own calls. Those are only counted by a test. Reads that your own `visit` makes aren't counted.
- Whether a call panics, hangs or allocates depends on your key function, your filter and your `visit` too. To prove it for yours, put `claim never panics`, `claim terminates` or `claim never allocates` on your own function, as `make_calls` and `read_to_end` do in proved.stet.
- `stet add` lists the checks that are made at run time as unproved. It counts without the claims, which are what show that those checks pass.

## What's only tested
- **That the calls keep to the other limits on reads,** and that a page takes one pass. test/reads.sh counts the calls of a real key function and a real filter through the public calls, on eight shapes of table, in each direction and turned. It holds logs to 2n + 5k by that count too. rows.tests counts a jump to the hardest row of several tables of 10,000, and one on the worst kind of table. It works out the hardest row's reads for keys from common generators and hashes.
- That a program in another project can be released. The release scripts in test/ and slow/ try that. Run those in slow/ by hand, from this folder.
- That a filter whose `passes_everything` is wrong still gets just its rows.
- That a seek gives the very same bookmark with a filter as without one. What's proved is that the same items are ahead of it.
- The one line that calls `visit`: that it's given the index that was found and the item there, and that its answer or failure is passed back unchanged.
- Keys that own their memory, such as a `Text`.

The tests also compare the listings with a stable sort, on generated tables and series of calls, and on up to a million items.
