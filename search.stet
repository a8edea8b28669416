// Searches ranges of a table for the item that follows a given one.
//
// Items are known here by their positions, and are ordered by key and then by position. An item is
// pending if it's a row and comes after the last one that was yielded, and a range's candidate is
// its first pending item. So nothing has to record which items have been yielded or left out.

// The keys to be sorted. They mustn't change between calls that share a workspace.
pub trait Keys {
  type Key: Ordered + Copy
  size(self) -> Size

  // Whether larger keys come first.
  is_backward(self) -> Bool

  // The position has to be in the table. With a `require` for that, the prover wouldn't use the
  // claim on `find`.
  key(self, position: Int) -> Self.Key

  // Whether an item is to be listed. The position has to be in the table.
  is_row(self, position: Int) -> Bool

  // Returns the item with the lowest position in a range whose key is from `low` to `high`. It
  // reads no item twice, and none past that one.
  find(self, start: Int, end: Int, low: Self.Key, high: Self.Key) -> Item<Self.Key>?
    from self
    require 0 <= start <= end <= @size()
    claim if result is some(item) {
      start <= item.position < end
        and identical(item.key, @key(item.position))
        and low <= item.key <= high
    }
    claim every position in start..(if result is some(item) { item.position } else { end }) {
      not (low <= @key(position) <= high)
    }

  // Lists the offsets from `start` of the items whose keys aren't beyond a limit, which is a
  // highest key or a lowest one. Returns how many there are. No branch should depend on the keys.
  sift(self, start: Int, end: Int, limit: Self.Key, is_highest: Bool, edit offsets: Offsets) -> Size
    require 0 <= start <= end <= @size(), end - start <= block_size
    claim result <= end - start and rises_below(offsets[..result], end - start)
    claim every offset in 0..end - start {
      if is_within(@key(start + offset), limit, is_highest) { lists(offsets[..result], offset) }
    }
}

pub const block_size = 256

pub type Offsets = [u8; block_size]

pub data Item<K> { position: Int, key: K }

// A range's candidate. If it has none, this is any position in the range, with any key.
pub data Entrant<K> { position: Int, key: K, is_pending: Bool }

pub inline fn item_at<S: Keys>(keys: S, position: Int) -> Item<S.Key> {
  require 0 <= position < keys.size()

  Item { position, key: keys.key(position) }
}

inline fn entrant<K>(take item: Item<K>) -> Entrant<K> {
  Item { position, key } = take item
  Entrant { position, key, is_pending: true }
}

pub inline fn nobody<K: Copy>(position: Int, last: Item<K>) -> Entrant<K> {
  Entrant { position, key: last.key, is_pending: false }
}

pub inline fn Entrant.found(self) -> Size? {
  if @is_pending { Size(@position) } else { none }
}

// Returns the first row's position.
pub fn first<S: Keys>(keys: S) -> Size? {
  claim is_first(keys, result)

  size = keys.size()
  var start = 0
  while start < size and not keys.is_row(start) { start += 1 }
  if start == size { return none }

  var best = item_at(keys, start)
  for position in start + 1..size {
    invariant best.position < position and is_real(keys, best)

    item = item_at(keys, position)
    if beats(keys, item.key, best.key, wins_ties: false) and keys.is_row(position) { best = item }
  }

  Size(best.position)
}

// Returns the position that follows `last`, without a workspace.
pub fn first_after<S: Keys>(keys: S, last: Item<S.Key>) -> Size? {
  claim is_next(keys, last, result)

  scan(keys, 0, keys.size(), last, nobody(0, last)).found()
}

// Returns the candidate of a range of positions, or `to_beat` if that comes first. It reads no item
// twice.
internal fn scan<S: Keys>(
  keys: S,
  start: Int,
  end: Int,
  last: Item<S.Key>,
  take to_beat: Entrant<S.Key>,
) -> Entrant<S.Key> {
  from keys, last, to_beat
  proved require 0 <= start <= end <= keys.size() and may_win(keys, to_beat, last)
  claim is_best_of(keys, last, result, to_beat, start, end)

  spec challenger = to_beat
  var best = to_beat, next = start
  if not best.is_pending {
    item = lowest_pending(keys, start, end, last) else return best
    (best, next) = (entrant(item), item.position + 1)
    if ties_with(keys, best, last) { return best }
  }

  // Few items have keys from the last one's to the best one's, and nearly all of those win.
  loop {
    invariant start <= next <= end and best.is_pending
    invariant is_best_of(keys, last, best, challenger, start, next)
    decreases end - next

    low = if keys.is_backward() { best.key } else { last.key }
    high = if keys.is_backward() { last.key } else { best.key }
    item = keys.find(next, end, low, high) else return best

    // `must terminate` can't use the claim on `find`.
    if item.position < next { never }
    next = item.position + 1
    if not keys.is_row(item.position) { continue }
    if low < item.key and item.key < high {
      best = entrant(item)
    } else if item.key == last.key {
      // If this tie is pending and wins, nothing at a higher position can beat it.
      if last.position < item.position and (item.position < best.position or item.key != best.key) {
        return entrant(item)
      }
    } else if item.position < best.position {
      best = entrant(item)
    }
  }
}

// Returns the candidate of a short range, without a branch that depends on the keys.
internal fn scan_short<S: Keys>(
  keys: S,
  start: Int,
  end: Int,
  last: Item<S.Key>,
) -> Entrant<S.Key> {
  from keys, last
  require 0 <= start < end <= keys.size()
  proved require is_real(keys, last)
  claim is_best_of(keys, last, result, nobody(start, last), start, end)

  // The last item has been read already.
  skipped = if start <= last.position < end { last.position } else { end }
  var best = nobody(start, last)
  for at in start..end - Int(skipped < end) {
    spec done = min(at + Int(at >= skipped), end)

    invariant is_best_of(keys, last, best, nobody(start, last), start, done)

    item = item_at(keys, at + Int(at >= skipped))
    is_earlier = beats(keys, item.key, best.key, wins_ties: false)
    best = choose(is_due(keys, item, last) & (is_earlier | (not best.is_pending)), item, best)
  }

  best
}

// Returns the candidate of the positions from just after the last item's up to `end`, where a tie
// with that item is expected soon. Until there is one, no branch depends on the keys.
internal fn scan_for_tie<S: Keys>(keys: S, end: Int, last: Item<S.Key>) -> Entrant<S.Key> {
  from keys, last
  require 0 <= last.position < end <= keys.size()
  claim is_best_of(keys, last, result, nobody(last.position, last), last.position + 1, end)

  var best = nobody(last.position, last)

  // If the tie doesn't come soon, an ordinary scan is quicker for the rest.
  near = min(end, last.position + 64)
  for position in last.position + 1..near {
    invariant is_best_of(keys, last, best, nobody(last.position, last), last.position + 1, position)

    if not keys.is_row(position) { continue }
    item = item_at(keys, position)
    if item.key == last.key { return entrant(item) }
    is_earlier = beats(keys, item.key, best.key, wins_ties: false)
    is_later = beats(keys, last.key, item.key, wins_ties: false)
    best = choose(is_later & (is_earlier | (not best.is_pending)), item, best)
  }

  if near < end { scan(keys, near, end, last, best) } else { best }
}

// Returns the pending item with the lowest position in a range.
inline fn lowest_pending<S: Keys>(
  keys: S,
  start: Int,
  end: Int,
  last: Item<S.Key>,
) -> Item<S.Key>? {
  from keys
  proved require 0 <= start <= end <= keys.size()
  claim if result is some(item) {
    start <= item.position < end and is_real(keys, item) and is_pending(keys, last, item.position)
  }

  claim every position in start..(if result is some(item) { item.position } else { end }) {
    not is_pending(keys, last, position)
  }

  for position in start..end {
    item = item_at(keys, position)
    if is_due(keys, item, last) { return item }
  }

  none
}

// Returns the rival if it's pending and comes first, or else `best`. Either is as likely to win, so
// this is written to need no branch.
pub inline fn play<S: Keys>(
  keys: S,
  last: Item<S.Key>,
  take best: Entrant<S.Key>,
  take rival: Item<S.Key>,
) -> Entrant<S.Key> {
  claim if may_win(keys, best, last) and is_real(keys, rival) {
    is_best_of(keys, last, result, best, rival.position, rival.position + 1)
  }

  is_earlier = beats(keys, rival.key, best.key, wins_ties: rival.position < best.position)
  choose(is_due(keys, rival, last) & (is_earlier | (not best.is_pending)), rival, best)
}

inline fn choose<K>(is_upset: Bool, take rival: Item<K>, take best: Entrant<K>) -> Entrant<K> {
  Entrant {
    position: if is_upset { rival.position } else { best.position },
    key: if is_upset { rival.key } else { best.key },
    is_pending: is_upset | best.is_pending,
  }
}

// Whether an item is pending. With `and`, short scans would get a branch, even with no filter.
pub inline fn is_due<S: Keys>(keys: S, item: Item<S.Key>, last: Item<S.Key>) -> Bool {
  follows(keys, item, last) & keys.is_row(item.position)
}

pub inline fn follows<S: Keys>(keys: S, item: Item<S.Key>, last: Item<S.Key>) -> Bool {
  beats(keys, last.key, item.key, wins_ties: last.position < item.position)
}

// A pending item that has the last one's key can't be beaten by any item at a higher position.
pub inline fn ties_with<S: Keys>(keys: S, best: Entrant<S.Key>, last: Item<S.Key>) -> Bool {
  best.is_pending and beats(keys, best.key, last.key, wins_ties: true)
}

// Whether key a comes before b. It settles ties too, with one comparison of keys and no branch.
pub inline fn beats<S: Keys>(keys: S, a: S.Key, b: S.Key, wins_ties: Bool) -> Bool {
  is_swapped = wins_ties != keys.is_backward()
  left = if is_swapped { b } else { a }
  right = if is_swapped { a } else { b }
  (left < right) != wins_ties
}

// Each half is hard to predict, but it's rare for both to hold, so they share a branch.
pub inline fn is_between<K: Ordered>(low: K, key: K, high: K) -> Bool {
  Int(key < low) + Int(high < key) == 0
}

pub inline fn is_within<K: Ordered>(key: K, limit: K, is_highest: Bool) -> Bool {
  if is_highest { key <= limit } else { limit <= key }
}

// Whether an item is in the table, and the caller's key function doesn't panic on it.
pub spec fn has_key<S: Keys>(keys: S, position: Int) -> Bool {
  0 <= position < keys.size() and keys.key(position) returns _
}

// The order of the listing, without the trick in `beats`.
pub spec fn comes_after<S: Keys>(keys: S, earlier: Int, later: Int) -> Bool {
  if not (0 <= earlier < keys.size() and 0 <= later < keys.size()) { return false }
  if not has_key(keys, earlier) { return has_key(keys, later) or earlier < later }
  if not has_key(keys, later) { return false }
  a = keys.key(earlier)
  b = keys.key(later)
  if a == b { earlier < later } else if keys.is_backward() { a > b } else { a < b }
}

pub spec fn item_of<S: Keys>(keys: S, position: Int) -> Item<S.Key> {
  require has_key(keys, position)

  Item { position, key: keys.key(position) }
}

// Whether an item has the key that's at its position.
pub spec fn is_real<S: Keys>(keys: S, item: Item<S.Key>) -> Bool {
  has_key(keys, item.position) and identical(item.key, keys.key(item.position))
}

pub spec fn has_row<S: Keys>(keys: S, position: Int) -> Bool {
  0 <= position < keys.size() and keys.is_row(position) returns _ and keys.is_row(position)
}

pub spec fn is_pending<S: Keys>(keys: S, last: Item<S.Key>, position: Int) -> Bool {
  if not (has_row(keys, position) and has_key(keys, position)) { return false }
  key = keys.key(position)
  if key == last.key { return last.position < position }
  if keys.is_backward() { last.key > key } else { last.key < key }
}

pub spec fn is_first<S: Keys>(keys: S, found: Size?) -> Bool {
  match found {
    some(position) => has_row(keys, position) and every other in 0..keys.size() {
      not (has_row(keys, other) and comes_after(keys, other, position))
    }
    none => every other in 0..keys.size() { not has_row(keys, other) }
  }
}

// Whether this is the first pending position, or none because there isn't one.
pub spec fn is_next<S: Keys>(keys: S, last: Item<S.Key>, found: Size?) -> Bool {
  match found {
    some(next) => is_pending(keys, last, next) and every other in 0..keys.size() {
      not (is_pending(keys, last, other) and comes_after(keys, other, next))
    }
    none => every other in 0..keys.size() { not is_pending(keys, last, other) }
  }
}

// Whether an entrant, if it says that it's pending, has the key that's at its position and does
// follow the last item.
pub spec fn may_win<S: Keys>(keys: S, best: Entrant<S.Key>, last: Item<S.Key>) -> Bool {
  if not best.is_pending { return true }
  is_pending(keys, last, best.position) and identical(best.key, keys.key(best.position))
}

// Whether `best` is the first of a range's pending items and `to_beat`.
pub spec fn is_best_of<S: Keys>(
  keys: S,
  last: Item<S.Key>,
  best: Entrant<S.Key>,
  to_beat: Entrant<S.Key>,
  start: Int,
  end: Int,
) -> Bool {
  is_unbeaten = best.position == to_beat.position and best.is_pending == to_beat.is_pending
  may_win(keys, best, last)
    and (is_unbeaten or (best.is_pending and start <= best.position < end))
    and not (to_beat.is_pending and comes_after(keys, to_beat.position, best.position))
    and every other in start..end {
      if is_pending(keys, last, other) {
        best.is_pending and not comes_after(keys, other, best.position)
      }
    }
}

pub spec fn rises_below(offsets: [u8], end: Int) -> Bool {
  every j in 0..offsets.size {
    offsets[j] < end and every i in 0..j { offsets[i] < offsets[j] }
  }
}

pub spec fn lists(offsets: [u8], offset: Int) -> Bool {
  any j in 0..offsets.size { offsets[j] == offset }
}
