# Reviews

## 2027-01-08, at 45e5367
I found no wrong listing, panic or hang, and no call that went over a limit on reads. There are two bugs, and both stop a program that imports the package from being released.

To see either, make a project with `stet new . tool empty` and `stet add PATH/TO/THIS/FOLDER local/sortedread`, and put the program in src/main.stet.

### Bug 1: a program with a filter of its own can't be released with some ordinary keys
**Input.** README.md's second example, the one with `Search`, with just the key function changed:

```stet
fn name_of(part: Part) -> Str { part.name.trim() }
```

**The right answer.** `stet release` builds it. README.md allows any named function that returns an ordered key with no floats, and the program has no claim of its own. README.md's first example, which has no filter, is released with that same key.

**What happened.** `stet run` prints "nut is row 2 of 2", but `stet release` builds nothing, and ends with:

```
release: FAILED: the claim at deps/local.sortedread/search.stet:41 isn't proved.
```

These are the keys that I tried with that filter, on a `Part` that also has `stock: Int`. `labels` is a constant list of texts. Each program ran and printed the right rows.

| Key | `stet release` |
|-|-|
| `part.name.trim()` | Refused, for 1 of the package's claims |
| `labels[part.shelf]` | Refused, for 4 |
| `-part.stock` | Refused, for 6. With a `Reader` and no filter, it's released. |
| `part.stock * Int(part.shelf)` | Refused, for 6, after more than two minutes |
| `part.stock`, `0 -% part.stock`, `part.stock > 6`, `[part.shelf, 1]`, `(part.shelf, part.name)`, `part.name.lower_ascii()`, `labels.get(part.shelf) else ""` | Released |

### Bug 2: an importer can't prove that `read_from` never panics
**Input.**

```stet
import local/sortedread { Bookmark, read_from }

fn itself(item: u32) -> u32 { item }

fn go(table: [u32], edit spare: [u8]) -> Bool {
  claim never panics

  _ = read_from(table, itself, edit spare, Bookmark.start(), (_, _) => true) catch _ { return false }
  true
}

fn main() {
  var spare = [u8(0); 16]
  Console.print("{go([3, 1, 2], edit spare)}")
}
```

**The right answer.** It's proved and released. README.md says that no call panics, for every size of borrowed workspace, and tells a caller to prove that for their own key with this very claim.

**What happened.** `stet prove` fails too, and `stet release` ends with:

```
release: FAILED: the claim at deps/local.sortedread/proofs/shortlist.stet:305 isn't proved.
```

The same claim is proved on a function that uses only a `Reader`, and `claim terminates` is proved on this one.

### For the owner to decide
- **Is a jump's worst case acceptable, given that a table can meet it by accident?** README.md puts it down to someone who chooses the keys. But the first outputs of the common SplitMix64 generator, from seed 0, are such a table, and so are their top 32 bits. A jump to the middle row of 10,000 such keys took 434 ms, against 2 ms for other random keys. With 100,000 it took 34 s, against 19 ms.
- **Should a bookmark survive a log that drops its oldest entry?** It's settled that a bookmark doesn't notice a changed table, but that was before logs, which change often. Going backward, 10, 20, 30, 40, 50 gives 50, 40 and bookmark 53. Resumed on 20, 30, 40, 50, 60, that gives 40 again, with no warning. If 60 is only appended, it carries on rightly.
- NOTES.md's question on a log's ties seems to be answered by an earlier ticket (52a1a3c): "Ties stay in stored order going backward."

### What I tried
All of it was from another project that had added the package.
- 30,000 generated tables of up to 2,100 items, against a stable sort. They included logs with runs of ties, logs with one entry out of place, wrapped logs and sawtooth keys. Each had a series of seeks, jumps, turns, resumes, counts and borrowed reads, with 0 to 2,000 bytes of junk as the workspace, and half had a filter.
- In those runs I counted the real calls of the key function and the filter, and held them to `max_reads_per_item()`, `max_reads_until_built()`, 2n + 5k for a log, and the limits on a count, a row number and a jump's worst case.
- Tables of 2,000,000 items in each direction and turned. A log took under 50 ms with no workspace. `Layout.choose` with up to 2^56 items and bytes.
- Keys that are an owned `Text`, bytes, an array, a `Moment`, a record, a `Bool`, `()` and a function with a bound argument. A key function and a `visit` that use the package themselves.
- A filter that wrongly says `passes_everything`. `stet run` lists the rows that it should leave out, but a release refuses it.

I didn't measure the reader's size or a call's stack.
