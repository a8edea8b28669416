// A caller's table, as the searches read it. The innermost loops are here.

import ./bookmark { Bookmark, Direction, Gap }
import ./filter { Filter }
import ./order
import ./search { Item, Keys, Offsets, is_between, is_within, lists, rises_below }

pub data Source<T, K> { table: [T], key_of: fn(T) -> K }

// A table as the tournament sees it. That always puts ties in order of position, so to reverse
// them, positions count from the table's end.
pub data View<T, K, F> {
  source: read Source<T, K>,
  filter: read F,
  direction: Direction,
  is_turned: Bool,
}

// The table as it's seen from a bookmark.
pub inline fn View.new(source: Source<T, K>, filter: F, place: Bookmark) -> View<T, K, F> {
  View { source, filter, direction: place.direction, is_turned: place.is_turned }
}

// Converts an index to a position, or back.
pub fn View.mirror(self, at: Int) -> Int {
  if @is_turned { @source.table.size - 1 - at } else { at }
}

// Whether no item's key is less than that of the item stored before it. This stops at the first
// that is, which in a shuffled table takes about three reads.
internal fn View.is_log<T, K: Ordered + Copy, F: Filter<T>>(self) -> Bool {
  claim result == order.is_log(@source)
  claim reads() <= @size()

  stored = View(@source, @filter, Bookmark.start())
  if stored.size() == 0 { return true }
  var previous = stored.key(0)

  // A log's page spends much of its time here, so this takes two items at a time.
  for index in 1..stored.size() by 2 {
    // The items so far are a log, and `previous` is the key of its last.
    invariant every earlier in 1..index { rises_at(@source, earlier) }
    invariant identical(previous, stored.key(index - 1))

    key = stored.key(index)
    if key < previous { return false }
    if index + 1 == stored.size() { return true }
    previous = stored.key(index + 1)
    if previous < key { return false }
  }

  true
}

spec fn rises_at<T, K: Ordered + Copy>(source: Source<T, K>, index: Int) -> Bool {
  order.has_key(source, index - 1)
    and order.has_key(source, index)
    and not (source.key_of(source.table[index]) < source.key_of(source.table[index - 1]))
}

// Whether a log's keys, taken by position, are in the opposite order to the listing's.
internal inline fn View.is_opposite(self) -> Bool { (@direction == :backward) != @is_turned }

// The opposite of `is_row`, but with no guard, so that it costs nothing if there's no filter.
internal inline fn View.leaves_out<T, K, F: Filter<T>>(self, position: Size) -> Bool {
  @source.table.get(@mirror(position)) is some(item) and not @filter.passes(item)
}

// The gap just before the item that a search found, or the end if it found none.
internal inline fn View.gap_before(self, found: Size?) -> Gap {
  if found is some(position) { :before(@mirror(position)) } else { :end }
}

pub View<T, K: Ordered + Copy, F: Filter<T>> is Keys {
  fn size(self) -> Size { @source.table.size }
  fn is_backward(self) -> Bool { @direction == :backward }
  inline fn key(self, position: Int) -> K { @source.key_of(@fetch(position)) }

  inline fn is_row(self, position: Int) -> Bool { @filter.passes(@source.table[@mirror(position)]) }

  inline fn find(self, start: Int, end: Int, low: K, high: K) -> Item<K>? {
    var next = start
    if not @is_turned {
      // Most of the time goes here, and the compiler doesn't unroll a loop that compares text.
      while next < end - 3 {
        items = @fetch_many(next, next + 4)
        a = @source.key_of(items[0])
        if is_between(low, a, high) { return Item { position: next, key: a } }
        b = @source.key_of(items[1])
        if is_between(low, b, high) { return Item { position: next + 1, key: b } }
        c = @source.key_of(items[2])
        if is_between(low, c, high) { return Item { position: next + 2, key: c } }
        d = @source.key_of(items[3])
        if is_between(low, d, high) { return Item { position: next + 3, key: d } }
        next += 4
      }
    }

    for position in next..end {
      key = @key(position)
      if is_between(low, key, high) { return Item { position, key } }
    }

    none
  }

  fn sift(self, start: Int, end: Int, limit: K, is_highest: Bool, edit offsets: Offsets) -> Size {
    var done: Size = 0, count: Size = 0
    if not @is_turned {
      items = @fetch_many(start, end)
      done = items.size - items.size % 4
      count = if is_highest {
        sift_fours(items, edit offsets, item => @source.key_of(item) <= limit)
      } else {
        sift_fours(items, edit offsets, item => limit <= @source.key_of(item))
      }
    }

    for offset in done..end - start {
      invariant count <= offset and rises_below(offsets[..count], offset)

      // For a key such as a trimmed text, the prover doesn't find this by itself.
      invariant every earlier in 0..offset {
        if is_within(@key(start + earlier), limit, is_highest) { lists(offsets[..count], earlier) }
      }

      note(edit offsets, edit count, offset, is_within(@key(start + offset), limit, is_highest))
    }

    count
  }
}

// A claim can't count the calls of a key function, so each item that it's given comes from one of
// these two, and nothing else uses them.
inline fn View.fetch(self, position: Int) -> read T { @source.table[@mirror(position)] }
inline fn View.fetch_many(self, start: Int, end: Int) -> [T] { @source.table[start..end] }

// At least as many keys as a call has read so far. It's only for the claims about a log, which is
// walked one item at a time. So the sizes of ranges aren't added up. A range counts as 2^60 reads,
// which is more than any has, and more than 2n, so those claims fail if a log ever fetches one.
internal spec fn reads() -> Int {
  View.fetch.calls.size + (1 << 60) * View.fetch_many.calls.size
}

// Sifts all the items but the last few, four at a time.
inline fn sift_fours<T>(items: [T], edit offsets: Offsets, is_kept: fn(T) -> Bool) -> Size {
  require items.size <= offsets.size
  spec done = items.size - items.size % 4
  claim result <= done and rises_below(offsets[..result], done)
  claim every at in 0..done {
    if is_kept(items[at]) { lists(offsets[..result], at) }
  }

  var count: Size = 0
  for at in 0..items.size - 3 by 4 {
    // For a key such as a trimmed text, the prover doesn't find this by itself.
    invariant every earlier in 0..at {
      if is_kept(items[earlier]) { lists(offsets[..count], earlier) }
    }

    note(edit offsets, edit count, at, is_kept(items[at]))
    note(edit offsets, edit count, at + 1, is_kept(items[at + 1]))
    note(edit offsets, edit count, at + 2, is_kept(items[at + 2]))
    note(edit offsets, edit count, at + 3, is_kept(items[at + 3]))
  }

  count
}

// Adds an offset to the list if it's kept. To need no branch, it's written either way.
inline fn note(edit offsets: Offsets, edit count: Size, offset: Int, is_kept: Bool) {
  proved require count <= offset < offsets.size and rises_below(offsets[..count], offset)
  claim count == old count + Int(is_kept) and rises_below(offsets[..count], offset + 1)
  claim if is_kept { lists(offsets[..count], offset) }
  claim every earlier in 0..offset {
    if lists((old offsets)[..old count], earlier) { lists(offsets[..count], earlier) }
  }

  offsets[count] = u8(offset)
  count += Int(is_kept)
}
