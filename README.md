# sortedread

Yields a read-only array's items in sorted order, using whatever tiny workspace it gets.
