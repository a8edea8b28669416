# sortedread

Firmware sometimes has to list a table in an order that it wasn't stored in, with no room for an index. This package lists a read-only array in order of a key, using a workspace of as few bytes as you can spare. With less workspace it rereads the table more, and it works even with none. It never writes to the table, and needs no heap unless your key does.

## List a table, and page through it
Make a project, and add this package to it.

```sh
stet new menu tool empty
cd menu
stet add PATH/TO/THIS/FOLDER local/sortedread
```

Put this in src/main.stet.

```stet
import local/sortedread { Bookmark, Reader }

data Part { name: Text, shelf: u8 }

const parts: List<Part> = [
  Part { name: "washer", shelf: 2 },
  Part { name: "bolt", shelf: 3 },
  Part { name: "nut", shelf: 2 },
]

fn name_of(part: Part) -> Str { part.name }

// Prints the two parts that follow a saved bookmark, and returns the bookmark for the next page.
fn print_page(saved: u64) -> u64 {
  var reader = Reader(parts, name_of, workspace: [u8(0); 16])
  reader.resume(Bookmark.from_u64(saved) else panic("this program saved the bookmark"))
  for _ in 0..2 {
    part = reader.next() else break
    Console.print(part.name)
  }

  reader.bookmark().to_u64()
}

fn main() {
  for part in Reader(parts, name_of, workspace: [u8(0); 16]) { Console.print(part.name) }

  var saved = Bookmark.start().to_u64()
  for page in 1..=2 {
    Console.print("Page {page}")
    saved = print_page(saved)
  }
}
```

Then `stet run` prints the whole table by name, and its two pages.

```text
bolt
nut
washer
Page 1
bolt
nut
Page 2
washer
```

The key comes from a named function. It can be an integer, text, a tuple or any other ordered type that has no floats. Items that tie stay in stored order, even going backward. The key is made again each time that an item is read, so return a `Str` and not a `Text`, which would allocate.

A bookmark is a place in the listing, and a direction. It can be resumed with any size of workspace, but only with the table and key that it came from. Every call that takes one fails with `OutsideTable` if it names an item past the table's end, but can't detect any other mix-up. So discard saved bookmarks whenever the table changes, or items may be skipped or repeated.

demo/main.stet is a longer example, which has a filter and a scroll bar.

## Choose a workspace's size
**Start with 16 bytes.** For a table of up to 16,384 items, that's enough to find a page of nine in about one pass over the table.

If you read further than a page at a time, more workspace makes each item cheaper. A *read* is one call of your key function. With n items and w bytes, an item takes about 0.75 n / w + log2(w) reads, so doubling a small workspace halves the work. More than about one bit for each item doesn't help. `Layout.choose(items, bytes).max_reads_per_item()` gives the exact limit for any size.

These are from bench/main.stet on an x86-64 server, with keys in random order.

| Items | Workspace bytes | Most reads for an item | ns an item, u32 keys | ns an item, text keys |
|-:|-:|-:|-:|-:|
| 10,000 | 0 | 10,000 | 6,600 | 40,000 |
| 10,000 | 16 | 443 | 590 | 2,200 |
| 10,000 | 256 | 36 | 230 | 470 |
| 10,000 | 1,250 | 15 | 180 | 300 |
| 1,000,000 | 4,096 | 192 | 1,000 | 3,000 |
| 1,000,000 | 125,000 | 21 | 470 | 1,100 |

A *log* is a table in which no item's key is less than that of the item stored before it. The package notices one by itself, and with no filter it needs no workspace to list it quickly.

## What's proved
These hold for any table, whatever the workspace held at first, and for [the keys and filters that are used here](#where-the-proofs-stop).

- **Nothing is skipped, repeated or out of order.** From any bookmark, reading to the end gives each item that was ahead of it once, by key and then in stored order. With a filter, it gives just those that pass.
- **A bookmark carries on alike with any workspace,** and comes back unchanged from its number. A turned one retraces just what was behind it.
- **A bookmark is refused only if it's outside the table,** and then it always is. The reader stays where it was.
- **A seek leaves out the items before its key, and no others.**
- **A jump to row N gives what reading N rows and carrying on would have,** facing the same way. The count of rows is right, and so is the number of them behind any place.
- **`read_from` and `read_filtered` go through the same items as a reader** until `visit` says to stop, and return the bookmark for what's left. They fail only for a bookmark that's outside the table, or if `visit` fails.
- **The layout fits your workspace,** and buckets of one item fewer wouldn't have. `read_from` and `read_filtered` change no byte past `Layout.bytes()`.
- **More workspace never raises `max_reads_per_item()` or `max_reads_until_built()`.**
- **With no filter, the next k items of a log of n take at most 2n + 5k reads.**
- **No series of calls panics or hangs,** with any saved numbers as bookmarks. A loop that reads to the end does get there.
- **The calls never allocate,** with an integer or `Str` key, and a filter that borrows some letters.

The compiler rules out writing to the table, which is only lent for reading.

## What's only tested
- The calls keep to the other limits on reads, and a page takes one pass.
- A program in another project can be released.
- A filter whose `passes_everything` is wrong still gets just its rows.
- A seek gives the very same bookmark with a filter as without one. What's proved is that the same items are ahead of it.
- The one line that calls `visit` gives it the right index and item, and passes back its answer or its failure.
- A key may own its memory, as a `Text` does.

The tests also compare the listings with a stable sort, on generated tables and series of calls, and on up to a million items.

## Filter a listing, and jump in it
A listing's *rows* are the items that pass its filter, in their usual order and with the table's indexes. With no filter, every item is a row. A filter is a record of your own, so it can hold or borrow values that are chosen as the program runs, and needs no heap. Run this like the first example.

```stet
import local/sortedread { Filter, FilteredReader }

data Part { name: Text, shelf: u8 }

const parts: List<Part> = [
  Part { name: "washer", shelf: 2 },
  Part { name: "bolt", shelf: 3 },
  Part { name: "nut", shelf: 2 },
]

fn name_of(part: Part) -> Str { part.name }

data Search { letters: Str }

Search is Filter<Part> {
  fn passes(self, part: Part) -> Bool { part.name.contains(@letters) }
}

fn main() {
  var menu = FilteredReader(parts, name_of, workspace: [u8(0); 16], filter: Search { letters: "t" })
  menu.jump(1)
  if menu.next() is some(part) {
    Console.print("{part.name} is row {menu.row_number()} of {menu.row_count()}")
  }
}
```

```text
nut is row 2 of 2
```

A bookmark is a place among all the items, and can be resumed under any filter or none, even if the item that it names doesn't pass. So to change the filter, make a new reader and resume from the old one's bookmark.

## The calls
| Call | What it does |
|-|-|
| `Reader(table, key_of, workspace, direction)` | Starts a listing. The workspace is a byte array, which the reader keeps, and which needn't be cleared. The direction is `:forward` (the default) or `:backward`, and ties are in stored order in both. |
| `next()`, `next_index()` | Returns the next item or its index, or none at the end. |
| `seek(key)` | Moves to the first item with that key, or to where it would be. |
| `jump(row)` | Moves to just before a row, or to the end if there are too few. Rows are numbered from 0, the way that the reader faces. |
| `row_count()`, `row_number()` | How many rows there are, and how many are behind the reader. |
| `bookmark()`, `resume(bookmark)` | Gives the reader's place and direction, or moves to them. |
| `Bookmark.start(direction)`, `Bookmark.end(direction)` | The two ends of a listing. |
| `bookmark.turned()` | The same place facing the other way, to retrace the listing exactly, as for paging up. |
| `bookmark.to_u64()`, `Bookmark.from_u64(n)` | A bookmark as a number, which fits in 16 bits for up to 4,096 items, and in 32 for up to 2^28. The start of a forward listing is 0. |
| `read_from(table, key_of, edit workspace, bookmark, visit)` | Borrows a slice of any size as the workspace, calls `visit(index, item)` until that returns false, and returns the new bookmark. If `visit` fails, the failure is passed on and there's no new bookmark. |
| `Layout.choose(items, bytes)`, `reader.layout()` | What a workspace buys: `buckets`, `bucket_size`, `bytes()`, `max_reads_per_item()` and `max_reads_until_built()`. |

`FilteredReader(table, key_of, workspace, filter, direction)` has all of a `Reader`'s calls. A caller who has only a bookmark uses these, and passes `Everything {}` for no filter.

| Call | What it does |
|-|-|
| `read_filtered(table, key_of, edit workspace, bookmark, filter, visit)` | Does what `read_from` does, for just the rows. |
| `row_count(table, filter)` | How many rows there are. |
| `row_number(table, key_of, bookmark, filter)` | How many rows are behind the bookmark, the way that it faces. |
| `jump_from(table, key_of, bookmark, row, filter)` | Returns the bookmark that `jump` would move to. |
| `seek_from(table, key_of, bookmark, key)` | Returns the bookmark that `seek` would move to, which is the same with any filter. |

## The limits on reads
The table is divided into buckets, with a tournament between their next candidates. Each match keeps a few bits that say roughly where its loser is, about 4 bits for each bucket in all. This is Asano, Elmasry and Katajainen's navigation pile, kept as a tree of losers, which halves its size.

**Before the tournament is built,** `max_reads_until_built()` limits all the reads from a start, seek or resume, or from the end of a jump. It's 4n + 1 for fewer than 256 items, and otherwise 6n + 162 b + 31, where an index has b bits. That's the same for every workspace, though one with room for a page may use more of it. Finding that the table isn't a log takes about three reads if it's shuffled, and at most n. Finding the first item takes up to n, and building the tournament up to 2n.

**From then on,** which is by the eleventh item, `max_reads_per_item()` limits each item.

**A page** usually needs no tournament. If the table has at least 256 items and `Layout.bytes()` is enough for nine indexes, one pass finds the next nine items, and the tournament is only built if you read past them. That pass takes from n to about 1.5n reads on a shuffled table, and at most 2n + 162 b. With 10,000 items and 16 bytes or more, bench/menus.stet finds a page of eight in about 11 µs by a u32, 40 µs by a name, and 1.4 µs by a key that has 16 values. The pass gives up on a table that's stored in the opposite order to the listing's. But if a seek has then found ten items with one key that are stored together, they take only the ten reads that found them.

**A filter** leaves the limits the same. They hold for each row, however many items are left out before it, and separately for calls of `passes`. A page from a key takes one more pass, to find the bookmark.

**The count** takes at most n calls of `passes` and no reads, and a row number at most n calls and n + 1 reads. Neither is remembered, so keep the answer if you need it again.

**A jump** is a quickselect that uses no workspace, and takes about 2 ln(n) passes. For u32 keys that's about 0.7 ms on 10,000 items, and 90 ms on a million. On 10,000 items that are shuffled, rising, falling or all tied, it takes at most 500,000 reads, though about one shuffle in 50 million has a row that takes more. The worst case for any table is n (r + 1) reads, where there are r rows, and as many calls of `passes`. That takes keys that rise or fall with the package's own hash of their indexes. Its seed was drawn at random, so a common generator's keys don't, but someone who reads rows.stet and chooses a table's keys can make its jumps slow.

**A log** with no filter is walked, in either direction. Its next k items take at most 2n + 5k reads, from a start or a resume, or from when a seek or a jump returns. The limits above hold for it too. If no keys tie, it takes about n reads going forward, and n + 4k going backward, or about 6 ns an item by a u32. A reader makes the pass that notices a log only once, but `read_from` makes it in every call. A table with even one entry out of place is sorted like any other, and so is a log with a filter, unless that's `Everything {}`.

## Memory
Beside its workspace and its filter, a reader takes 80 bytes.

A call doesn't recurse, so its stack doesn't depend on the table's size. It does grow with the key, of which it holds several copies. These are the bytes of stack that `stet release --lib c` reports on x86-64, for a function that makes a reader with 16 bytes, or borrows a workspace.

| Key | A `Reader` seeks and reads | A `FilteredReader` also jumps and counts | `read_filtered` |
|-|-:|-:|-:|
| 4 or 8 bytes | 1,216 | 1,600 | 1,280 |
| A `Str` of any length | 1,552 | 2,128 | 1,536 |
| 32 bytes | 1,920 | 2,272 | 1,920 |
| 256 bytes | 4,304 | 6,736 | 5,360 |
| 1,024 bytes | 9,056 | 16,096 | 12,416 |

So seeking and reading takes up to about 1,550 bytes and 12 more for each byte of the key, and all of these fit in 2,000 bytes and 20 more for each. A larger workspace adds about its own size if the reader is on the stack. To keep a long key cheap, return a slice of the item and not an array. The figures vary with the code around the calls, so size your stack by what your own release reports.

**A key function with a bound argument, such as `masked(_, mask)`, allocates** when it's made. To sort by a column that the user picks with no heap, give each column a named function, and choose between those. This adds to the first example.

```stet fragment
type Column = name | shelf

fn shelf_of(part: Part) -> u8 { part.shelf }

fn first_by<K: Ordered + Key + Copy>(take key_of: fn(Part) -> K) -> Size? {
  var reader = Reader(parts, key_of, workspace: [u8(0); 16])
  reader.next_index()
}

fn first_in(column: Column) -> Size? {
  claim never allocates

  match column {
    :name => first_by(name_of)
    :shelf => first_by(shelf_of)
  }
}
```

## Releasing your program
You needn't trust the package for any of this.

- **A program with no claims is released with any key and any filter,** even one that could panic. `claim never allocates` doesn't count as a claim here.
- **`must terminate` is accepted** with all of the package's calls, and with a `for` or a `while` that reads to the end. Any loop in your key, filter or `visit` has to end too.
- **`must not panic` stops a release,** since about 80 indexes, sums and conversions in the package are still checked at run time. Put `claim never panics` on your own function instead, which proves that those checks pass. Your key, filter and `visit` then mustn't be able to panic. `must only panic explicitly` is accepted too, and covers your own code.
- **With any other claim, even on a function that doesn't use the package,** the release proves the package again for your key and filter, which takes about a minute the first time. Ordinary lookups and arithmetic pass. But an array or tuple key with a part that could panic may be refused, for one of the package's claims. `[part.shelf + 1, 1]` and `(-part.stock, part.name.trim())` are, though `(-part.stock, part.name)` isn't. If that happens, write the key or the filter so that it can't panic, as in `part.shelf +% 1`, `0 -% part.stock` or `labels.get(part.shelf) else ""`.

## Where the proofs stop
- Generic code is proved for the types that it's given here. Those are integer, `Str` and `(Str, u32)` keys, a few filters, such as one by a number and some letters, and readers of a few sizes. One key and one filter may panic, and for those the claims cover just the calls that return. `read_from` and `read_filtered` are proved for every size of workspace, and run the same code.
- The claims are only proved for your own key and filter if [your program has a claim](#releasing-your-program), and then just those that its proofs rely on.
- The proof about a log counts the items that the package fetches for your key function, since a claim can't count the function's own calls. Those are only counted by a test. Reads that your own `visit` makes aren't counted.
- Whether a call panics, hangs or allocates depends on your key function, your filter and your `visit` too. To prove it for yours, put `claim never panics`, `claim terminates` or `claim never allocates` on your own function, as `make_calls` and `read_to_end` do in proved.stet.
- `stet add` lists the checks that are made at run time as unproved. It counts without the claims, which are what show that those checks pass.

## Where things are
- **The public calls** and their claims are in sortedread.stet and filtered.stet. listing.stet keeps the place, and finder.stet finds the next row, by walk.stet, shortlist.stet or tournament.stet.
- **The proofs** start from order.stet, which says what "in order" means. The rules that take several calls are in proved.stet, and the lemmas are in proofs/.
- **Tests of the public calls** are the .tests files in test/, with their helpers in test/support/. A private module's tests are beside it.
- **The scripts** in test/ try large tables, the heap, importers and this page's examples, and count the reads of the steps in meter/.

To check a change, run `stet prove --thorough` and then `stet test --thorough --scripts`. A proof can pass here and fail for an importer, so also run each script in slow/, from this folder.
