# Notes

## Open questions about the spec
- **Is it enough that the limit on reads before the tournament is built is the same for every workspace?** Rule 6 now covers those reads, by one limit that depends on the table's size alone. The reads themselves can still rise with the workspace, since one that has room for a page tries a pass that may give up. Dropping that pass would slow existing callers' pages, so it stays.
- **Does a jump's limit of 500,000 reads have to hold for every order of 10,000 items?** "Shuffled" is taken to mean at random. If the hash that picks a jump's pivots is as good as random, about one shuffle in 50 million has a row that takes more, and a table that's built against that hash can take 100 million.

## Rules that must always hold
1. My table is never written.
2. With no filter, I get every item exactly once, in order of key, with ties in stored order.
3. Any workspace will do, even an empty one. The layout fits in it, and nothing comes from the heap.
4. Resuming from a bookmark gives me just what I would have got by carrying on, whatever the new workspace's size.
5. Starting at a key leaves out the items that come before that key, and no others.
6. More workspace never raises the limit on how much is reread for an item once the tournament has been built, nor the limit on how much is read before then. Those limits count calls of my key function, and hold separately for calls of my filter's test.
7. After a jump to row N, I get just what I'd have got by reading N rows from the start and carrying on. The row number is then N, or the count if that's less.
8. With a filter, I get every item that passes exactly once, in order, and no other, whatever the workspace.

## Other rules
- Asking for the row number or the count doesn't move the reader, or make its next item cost more.
- A jump moves to just before a row's item, even for row 0, or to the end if there's no such row. It keeps the direction, and ties stay reversed if the place was turned.
- A filter may add one pass over the table after a start, seek, resume or jump.
- A reader that has returned none stays at the end, and so does one that's resumed from its bookmark.
- `seek` can move to any key, even one that has been passed. It keeps the reader's direction, and its ties stay reversed if it was turned.
- A refused bookmark leaves the reader where it was.
- A bookmark's number is a format that callers save, and is described in bookmark.stet. 0 is the start of a forward listing, and all ones (erased flash) isn't a bookmark.
- A workspace needn't be cleared first. `read_from` leaves alone the bytes past `Layout.bytes()`.
