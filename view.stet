// A caller's table, as the searches read it. The innermost loops are here.

import ./bookmark { Direction }
import ./search { Item, Keys, Offsets, is_between, is_within }

pub data Source<T, K> { table: [T], key_of: fn(T) -> K }

// A table as the tournament sees it. That always puts ties in order of position, so to reverse
// them, positions count from the table's end.
pub data View<T, K> { source: read Source<T, K>, direction: Direction, is_turned: Bool }

// Converts an index to a position, or back.
pub fn View.mirror(self, at: Int) -> Int {
  if @is_turned { @source.table.size - 1 - at } else { at }
}

pub View<T, K: Ordered + Copy> is Keys {
  fn size(self) -> Size { @source.table.size }
  fn is_backward(self) -> Bool { @direction == :backward }
  inline fn key(self, position: Int) -> K { @source.key_of(@source.table[@mirror(position)]) }

  inline fn find(self, start: Int, end: Int, low: K, high: K) -> Item<K>? {
    var next = start
    if not @is_turned {
      // Most of the time goes here, and the compiler doesn't unroll a loop that compares text.
      while next < end - 3 {
        invariant start <= next <= end
        invariant every position in start..next { not (low <= @key(position) <= high) }

        rows = @source.table[next..next + 4]
        a = @source.key_of(rows[0])
        if is_between(low, a, high) { return Item { position: next, key: a } }
        b = @source.key_of(rows[1])
        if is_between(low, b, high) { return Item { position: next + 1, key: b } }
        c = @source.key_of(rows[2])
        if is_between(low, c, high) { return Item { position: next + 2, key: c } }
        d = @source.key_of(rows[3])
        if is_between(low, d, high) { return Item { position: next + 3, key: d } }
        next += 4
      }
    }

    for position in next..end {
      key = @key(position)
      if is_between(low, key, high) { return Item { position, key } }
    }

    none
  }

  fn sift(self, start: Int, end: Int, limit: K, is_highest: Bool, edit offsets: Offsets) -> Size {
    var done: Size = 0, count: Size = 0
    if not @is_turned {
      rows = @source.table[start..end]
      done = rows.size - rows.size % 4
      count = if is_highest {
        sift_fours(rows, edit offsets, row => @source.key_of(row) <= limit)
      } else {
        sift_fours(rows, edit offsets, row => limit <= @source.key_of(row))
      }
    }

    for offset in done..end - start {
      offsets[count] = u8(offset)
      count += Int(is_within(@key(start + offset), limit, is_highest))
    }

    count
  }
}

// Sifts all the rows but the last few, four at a time.
inline fn sift_fours<T>(rows: [T], edit offsets: Offsets, is_kept: fn(T) -> Bool) -> Size {
  require rows.size <= offsets.size

  var count = 0
  for at in 0..rows.size - 3 by 4 {
    invariant 0 <= count <= at

    offsets[count] = u8(at)
    count += Int(is_kept(rows[at]))
    offsets[count] = u8(at + 1)
    count += Int(is_kept(rows[at + 1]))
    offsets[count] = u8(at + 2)
    count += Int(is_kept(rows[at + 2]))
    offsets[count] = u8(at + 3)
    count += Int(is_kept(rows[at + 3]))
  }

  count
}
