# Notes

## Open questions about the spec
None.

## Rules that must always hold
1. My table is never written.
2. With no filter, I get every item exactly once, in order of key, with ties in stored order.
3. Any workspace will do, even an empty one. The layout fits in it, and nothing comes from the heap.
4. Resuming from a bookmark gives me just what I would have got by carrying on, whatever the new workspace's size.
5. Starting at a key leaves out the items that come before that key, and no others.
6. More workspace never raises the limit on how much is reread for an item once the tournament has been built, nor the limit on how much is read before then. Those limits count calls of my key function, and hold separately for calls of my filter's test.
7. After a jump to row N, I get just what I'd have got by reading N rows from the start and carrying on. The row number is then N, or the count if that's less.
8. With a filter, I get every item that passes exactly once, in order, and no other, whatever the workspace.
9. With no filter, reading k items of a log of n takes at most 2n + 5k reads, whatever my workspace. A log is a table in which no item's key is less than that of the item stored before it. The reads are counted from a start or a resume, or from when a seek or a jump returns.
10. If even one entry is out of place, as when the clock was set back, I still get my table in order of key.
11. My program can be released from my own project without trusting the package, even if its key or its filter does a lookup or arithmetic that could panic. README.md names any kind that can't be, and what to write instead.
12. My program can say `must terminate`, whichever calls it makes, and can prove `claim never panics` if its own key, filter and `visit` don't panic.

## Other rules
- Asking for the row number or the count doesn't move the reader, or make its next item cost more.
- Keys from a common generator or hash count as shuffled, for the limit on a jump's reads. Only keys that are made to defeat the package may meet the worst case.
- A jump moves to just before a row's item, even for row 0, or to the end if there's no such row. It keeps the direction, and ties stay reversed if the place was turned.
- A table that isn't a log may take up to n + 1 more reads after each start, seek, resume or jump, to find that out, within the same overall limits, but a shuffled one is no slower for it. A seek or a jump makes none of those reads itself.
- A ring buffer that has wrapped isn't a log, and a bookmark needn't survive a log that drops its oldest entry.
- A filter may add one pass over the table after a start, seek, resume or jump.
- A filter whose `passes_everything` returns true is treated as no filter, for speed. If it's wrong, it still gets just its rows, but the limits on reads needn't hold, and a seek's bookmark may skip items that it leaves out. Only a program that has a claim is refused for it.
- A reader that has returned none stays at the end, and so does one that's resumed from its bookmark.
- `seek` can move to any key, even one that has been passed. It keeps the reader's direction, and its ties stay reversed if it was turned.
- A refused bookmark leaves the reader where it was.
- A bookmark's number is a format that callers save, and is described in bookmark.stet. 0 is the start of a forward listing, and all ones (erased flash) isn't a bookmark.
- A workspace needn't be cleared first. `read_from` leaves alone the bytes past `Layout.bytes()`.
