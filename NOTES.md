# Notes

## Open questions about the spec
None.

## Rules that must always hold
1. My table is never written.
2. I get every item that passes my filter exactly once, and no other, in order of key, with ties in stored order. With no filter, that's every item. It holds for any workspace and any table, even a log with just one entry out of place.
3. Any workspace will do, even an empty one. The layout fits in it, and nothing comes from the heap.
4. Resuming from a bookmark gives me just what I would have got by carrying on, whatever the new workspace's size.
5. Starting at a key leaves out the items that come before that key, and no others.
6. After a jump to row N, I get just what I'd have got by reading N rows from the start and carrying on. The row number is then N, or the count if that's less.
7. More workspace never raises the limit on how much is reread for an item once the tournament has been built, nor the limit on how much is read before then. Those limits count calls of my key function, and hold separately for calls of my filter's test.
8. With no filter, reading k items of a log of n takes at most 2n + 5k reads, whatever my workspace. A log is a table in which no item's key is less than that of the item stored before it. The reads are counted from a start or a resume, or from when a seek or a jump returns.
9. My program can be released from my own project without trusting the package, even if its key or its filter does a lookup or arithmetic that could panic. README.md names any kind that can't be, and what to write instead. It can say `must terminate`, whichever calls it makes, and can prove `claim never panics` if its own key, filter and `visit` don't panic.

## Other rules
- Asking for the row number or the count doesn't move the reader, or make its next item cost more.
- A reader that has returned none stays at the end, and so does one that's resumed from its bookmark.
- A seek can move to any key, even one that has been passed. A jump's bookmark is just before a row's item, even for row 0. Both keep the direction, and ties stay reversed if the place was turned.
- Finding that a table isn't a log may take up to n + 1 reads after each start, seek, resume or jump, within the same overall limits. A seek or a jump makes none of those reads itself.
- A ring buffer that has wrapped isn't a log.
- A filter may add one pass over the table after a start, seek, resume or jump.
- A filter whose `passes_everything` returns true is treated as no filter, for speed. If it's wrong, it still gets just its rows, but the limits on reads needn't hold, and a seek's bookmark may skip items that it leaves out. Only a program that has a claim is refused for it.
- A bookmark's number is a format that callers save, and is described in bookmark.stet. All ones (erased flash) isn't a bookmark.
