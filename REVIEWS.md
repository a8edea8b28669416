# Reviews

Bugs 1 to 4 below have been fixed, and the owner has settled bug 5 and the questions.

## 2027-01-08, at 45e5367
I found no wrong listing, panic or hang, and no call that went over a limit on reads. There are two bugs, and both stop a program that imports the package from being released.

To see either, make a project with `stet new . tool empty` and `stet add PATH/TO/THIS/FOLDER local/sortedread`, and put the program in src/main.stet.

### Bug 1: a program with a filter of its own can't be released with some ordinary keys
**Input.** README.md's second example, the one with `Search`, with just the key function changed:

```stet
fn name_of(part: Part) -> Str { part.name.trim() }
```

**The right answer.** `stet release` builds it. README.md allows any named function that returns an ordered key with no floats, and the program has no claim of its own. README.md's first example, which has no filter, is released with that same key.

**What happened.** `stet run` prints "nut is row 2 of 2", but `stet release` builds nothing, and ends with:

```
release: FAILED: the claim at deps/local.sortedread/search.stet:41 isn't proved.
```

These are the keys that I tried with that filter, on a `Part` that also has `stock: Int`. `labels` is a constant list of texts. Each program ran and printed the right rows.

| Key | `stet release` |
|-|-|
| `part.name.trim()` | Refused, for 1 of the package's claims |
| `labels[part.shelf]` | Refused, for 4 |
| `-part.stock` | Refused, for 6. With a `Reader` and no filter, it's released. |
| `part.stock * Int(part.shelf)` | Refused, for 6, after more than two minutes |
| `part.stock`, `0 -% part.stock`, `part.stock > 6`, `[part.shelf, 1]`, `(part.shelf, part.name)`, `part.name.lower_ascii()`, `labels.get(part.shelf) else ""` | Released |

### Bug 2: an importer can't prove that `read_from` never panics
**Input.**

```stet
import local/sortedread { Bookmark, read_from }

fn itself(item: u32) -> u32 { item }

fn go(table: [u32], edit spare: [u8]) -> Bool {
  claim never panics

  _ = read_from(table, itself, edit spare, Bookmark.start(), (_, _) => true) catch _ { return false }
  true
}

fn main() {
  var spare = [u8(0); 16]
  Console.print("{go([3, 1, 2], edit spare)}")
}
```

**The right answer.** It's proved and released. README.md says that no call panics, for every size of borrowed workspace, and tells a caller to prove that for their own key with this very claim.

**What happened.** `stet prove` fails too, and `stet release` ends with:

```
release: FAILED: the claim at deps/local.sortedread/proofs/shortlist.stet:305 isn't proved.
```

The same claim is proved on a function that uses only a `Reader`, and `claim terminates` is proved on this one.

### For the owner to decide
- **Is a jump's worst case acceptable, given that a table can meet it by accident?** README.md puts it down to someone who chooses the keys. But the first outputs of the common SplitMix64 generator, from seed 0, are such a table, and so are their top 32 bits. A jump to the middle row of 10,000 such keys took 434 ms, against 2 ms for other random keys. With 100,000 it took 34 s, against 19 ms.
- **Should a bookmark survive a log that drops its oldest entry?** It's settled that a bookmark doesn't notice a changed table, but that was before logs, which change often. Going backward, 10, 20, 30, 40, 50 gives 50, 40 and bookmark 53. Resumed on 20, 30, 40, 50, 60, that gives 40 again, with no warning. If 60 is only appended, it carries on rightly.
- NOTES.md's question on a log's ties seems to be answered by an earlier ticket (52a1a3c): "Ties stay in stored order going backward."

### What I tried
All of it was from another project that had added the package.
- 30,000 generated tables of up to 2,100 items, against a stable sort. They included logs with runs of ties, logs with one entry out of place, wrapped logs and sawtooth keys. Each had a series of seeks, jumps, turns, resumes, counts and borrowed reads, with 0 to 2,000 bytes of junk as the workspace, and half had a filter.
- In those runs I counted the real calls of the key function and the filter, and held them to `max_reads_per_item()`, `max_reads_until_built()`, 2n + 5k for a log, and the limits on a count, a row number and a jump's worst case.
- Tables of 2,000,000 items in each direction and turned. A log took under 50 ms with no workspace. `Layout.choose` with up to 2^56 items and bytes.
- Keys that are an owned `Text`, bytes, an array, a `Moment`, a record, a `Bool`, `()` and a function with a bound argument. A key function and a `visit` that use the package themselves.
- A filter that wrongly says `passes_everything`. `stet run` lists the rows that it should leave out, but a release refuses it.

I didn't measure the reader's size or a call's stack.

## 2027-01-08, a second review, at cfe1bf7
I found no wrong listing, panic or hang either. Bugs 1 and 2 reach further than the review above and README.md say (bugs 3 and 4), and one limit on reads is missed by one (bug 5). Each was seen in an importing project, made as above.

### Bug 3: some ordinary filters can't be released, even with README.md's own key
This is like bug 1, but it's the filter's test that's changed, and not the key.

**Input.** README.md's second example, with `filter: Search { step: 20 }` and this filter, on a `Part` that also has `stock: Int`:

```stet
data Search { step: Int }

Search is Filter<Part> {
  fn passes(self, part: Part) -> Bool { part.stock % @step == 0 }
}
```

**The right answer.** `stet release` builds it. A filter may depend on values that are chosen as the program runs, and the program has no claim of its own. README.md warns only of keys.

**What happened.** It runs and prints the right row, but after two minutes `stet release` builds nothing, and ends with:

```
release: FAILED: 7 claims aren't proved (deps/local.sortedread/bits.stet:52, deps/local.sortedread/proofs/listing.stet:163, deps/local.sortedread/proofs/rows.stet:56 and 4 more).
```

| Test | `stet release` |
|-|-|
| `@shown[part.shelf]`, with `shown: [Bool; 4]` | Refused, for 9 of the package's claims |
| `part.stock - @need > 5` | Refused, for 11 |
| `(@mask >> part.shelf) & 1 == 1` | Refused, for 12 |
| `part.stock % 20 == 0`, the first test with a `step` whose type rules out 0, `@shelves.has(part.shelf)` on a `Set`, `part.name.lower_ascii().contains(@letters)`, `@letters.words().all(word => part.name.contains(word))` | Released |

### Bug 4: an importer can't prove that a `Reader` that seeks never panics
This is refused at the same line as bug 2, but with no `read_from`.

**Input.** README.md's first example, with this in place of its `main`:

```stet
fn go(table: [Part]) -> Bool {
  claim never panics

  var reader = Reader(table, name_of, workspace: [u8(0); 16])
  reader.seek("m")
  reader.next() is not none
}

fn main() { Console.print("{go(parts)}") }
```

**The right answer.** It's proved and released. README.md says "Today `claim never panics` is proved for a `Reader`", and that sentence is wrong until this is fixed.

**What happened.**

```
release: FAILED: the claim at deps/local.sortedread/proofs/shortlist.stet:305 isn't proved.
```

It's refused with a `u8` key too, and released without the `seek`. With `reader.jump(1)` after the seek, it's refused with 16 or 256 bytes, and released with 2 bytes or with a `FilteredReader` and README.md's `Search`.

### Bug 5 (minor): a table that isn't a log can take n + 1 more reads than before
**Input.** 300 items with the keys 0, 1, … 298 and then -1. A `Reader` with 16 bytes gives the first two going forward, and a `trace` in the key function counts the reads.

**The right answer.** At most 1,202 reads. It took 902 at f0f8363, before logs were added, and the ticket and NOTES.md allow "up to n more".

**What happened.** It took 1,203. The same happens after a resume or a jump, and with 64 bytes. I saw it miss by no more than one, and the items were right.

### For the owner to decide
- **Should a program with `must not panic` or `must terminate` be able to use the package?** Firmware is likely to want those lines, and README.md says that no series of calls panics or hangs. With either one, a program that makes a `Reader`, seeks and reads an item isn't released. For `must terminate`, the release names four of the package's loops, and says "Its author needs to fix it". README.md says that those checks and loops are listed as unproved, but not that they stop a release. `must only panic explicitly` is released.
- **Is "about 1 KB of stack" close enough to size a stack by?** It depends on the key. A C library's release reports 1.2 to 1.3 KB for a `u32`, 1.6 KB for a slice, 1.9 KB for a `[u8; 32]` or a slice and a `u32`, and 4.7 KB for a `[u8; 256]`. Those include a reader with 16 bytes.
- **Should README.md say that a key function with a bound argument allocates?** `Reader(table, masked(_, mask), …)` is the natural way to sort by a column that the user picks. It's accepted, and calls `malloc` once, though rule 3 says that nothing comes from the heap.
- **Should a log in a ring buffer be walked too?** Once it has wrapped, it isn't a log by the ticket's words. Listing 100,000 entries backward with 16 bytes then goes from about 1 ms to 540 ms, where a shuffled table takes 310 ms.

### What I tried
- A released C library, called from C on 20,000 tables, in pages that each had another size of workspace, against a stable sort. The table was in read-only memory, and half the time each of it and the workspace ended at an unreadable page, and otherwise began at one. Nothing faulted or called `malloc`, and bookmarks fitted in 16 bits up to 4,096 items.
- A table of 2^32 + 1,000 items, with 64 bytes and with 1 MB: its first 30 items, a row number and a seek.
- 5,000 tables of text keys that were empty, had NULs or long shared prefixes, or weren't ASCII. The filter changed between pages, and said `passes_everything` when no letters were typed. The reader was copied before each item, and both copies were read.
- Tables of optionals and of borrowed `Str`s.
- The reads and answers before and after logs were added, on nine shapes of table that are meant not to be logs. bench/menus.stet on a shuffled table takes the same time at both commits, to within the noise.
- README.md's figures. A reader took 72 bytes beside its workspace, 16 bytes hold a page at every size from 256 to 16,384 items, and bench/main.stet's times are near those in the table.
- An importer's `claim terminates` on a loop with `items_left()`, and `claim never allocates` with a filter. Both are proved. `stet prove deps` and the package's own `stet release` pass.
