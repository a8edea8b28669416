# Notes

## Open questions about the spec
- **Do ties stay in stored order going backward?** The spec says "with ties in stored order" and makes no exception, so they do. Going backward is therefore not quite the forward listing upside down. A caller who wants that, as for paging up, turns a bookmark around instead.
- **Should a bookmark notice that its table has changed, as after a firmware update?** The spec has a fixed table and a small bookmark, so it only names an index. One that's saved after the 10 of `[50, 10, 40, 20, 30]` and resumed on `[50, 45, 10, 40, 20, 30]` gives just 50, with no warning. A checksum would catch most of that, but bookmarks would no longer fit in 16 bits.
- **Should `read_from` give a bookmark when `visit` fails?** It gives none, so a retry from the old bookmark visits the earlier items again. To keep its place, a caller has to catch the failure inside `visit` and return false.

## Rules that must always hold
1. My table is never written.
2. I get every item exactly once, in order of key, with ties in stored order.
3. Any workspace will do, even an empty one. The layout fits in it, and nothing comes from the heap.
4. Resuming from a bookmark gives me just what I would have got by carrying on, whatever the new workspace's size.
5. Starting at a key leaves out the items that come before that key, and no others.
6. More workspace never raises the limit on how much is reread for an item, once the tournament has been built. That limit counts calls of my key function.

## Other rules
- A reader that has returned none stays at the end, and so does one that's resumed from its bookmark.
- `seek` can move to any key, even one that has been passed. It keeps the reader's direction, and its ties stay reversed if it was turned.
- A refused bookmark leaves the reader where it was.
- A bookmark's number is a format that callers save, and is described in bookmark.stet. 0 is the start of a forward listing, and all ones (erased flash) isn't a bookmark.
- A workspace needn't be cleared first. `read_from` leaves alone the bytes past `Layout.bytes()`.
