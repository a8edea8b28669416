// Finds the first few items after a place in one pass, which is all that a menu page needs. That
// costs much less than building the tournament, which is put off until the caller reads past them.
//
// The items' positions are packed into slots in the workspace. The order of the slots is kept in
// one word, so adding an item never moves another.

import cursor/low_bits { number_at }
import ./bits
import ./search {
  Item, Keys, Offsets, block_size, comes_after, follows, has_key, is_due, is_next, is_pending,
  is_real, is_within, item_at, item_of, lists, rises_below,
}
import ./view { reads }

part proofs/shortlist

// Each slot costs a little in every pass. This is a small screen's rows, and one more to tell
// whether there's another page.
pub const capacity = 9

// A shorter table's tournament is as quick to build. This also makes the slots fill a word.
const min_items = 256

// The slots' numbers in order of their items, at four bits each, with the first lowest. Slot 0
// stands in for the rest, and by the time that it's reached again, its item isn't pending.
// `positions` is what the list stands for, in proofs.
pub type Shortlist {
  slots: Slots = 0,
  pub readonly positions: ProofOnly<List<Int>> = proof_only([]),
}

type Slots = Int where 0 <= it < 1 << (4 * capacity)

pub fn is_worthwhile(items: Size, workspace_bytes: Int) -> Bool {
  claim if result { workspace_bytes >= 8 and fits(items, workspace_bytes) }

  items >= min_items and (capacity * slot_width(items)).ceil_div(8) <= workspace_bytes
}

// The most keys that shortlists read before the tournament is built, whatever the workspace. That's
// for one whole pass, a look for ties if that gives up, and taking the items out.
internal fn max_reads(items: Size) -> Int {
  if items < min_items { return 0 }
  pass = 2 * items + 2 * capacity * capacity * slot_width(items)
  ties = capacity + 1
  pass + ties + 2 * (capacity + 1)
}

// Whether the items that are stored just after this one tie with it, and would fill a list. If so,
// they're the next items, whatever the rest of the table holds.
internal fn is_filled_by_ties<S: Keys>(keys: S, position: Size) -> Bool {
  claim if result {
    position + capacity < keys.size()
      and every at in position + 1..=position + capacity { repeats_key(keys, at) }
  }

  if position >= keys.size() - capacity { return false }
  key = keys.key(position)
  for offset in 1..=capacity {
    if keys.key(position + offset) != key { return false }
  }

  true
}

// Lists the items that follow `last`. Returns none if the table's order makes that slow, as when
// it's stored in the opposite order to the listing's.
internal fn fill<S: Keys>(keys: S, edit workspace: [u8], last: Item<S.Key>) -> Shortlist? {
  require workspace.size >= 8
  proved require fits(keys.size(), workspace.size) and (last.position == -1 or is_real(keys, last))
  claim if result is some(list) {
    list.is_after(keys, workspace, last)
      and if list.positions.is_empty() { is_next(keys, last, none) }
  }

  claim bits.agree_outside(old workspace, workspace, 0, used_bits(keys.size()))

  // A table in no particular order takes about a third of these.
  additions_left = 2 * capacity * slot_width(keys.size())
  var pass = Pass { worst: last, additions_left }, offsets = [u8(0); block_size]

  // An empty list has the best of no items.
  proof nothing_is_seen(keys, last, workspace)

  // The last item's ties are stored after it, and if they fill the list, nothing can beat them.
  for lap, (first, end) in [(last.position + 1, keys.size()), (0, max(last.position, 0))] {
    invariant pass.is_at(keys, workspace, last, :going, lap_start(last, keys.size(), lap))

    for start in first..end by block_size {
      // The list has the best of the items that the pass has covered so far.
      invariant pass.is_at(keys, workspace, last, :going, turn_on_lap(keys.size(), lap, start))

      // Only the slots have been written.
      invariant bits.agree_outside(old workspace, workspace, 0, used_bits(keys.size()))

      size = min(end - start, block_size)
      match pass.search_block(keys, edit workspace, last, start, size, edit offsets) {
        :going => {}
        :full_of_ties => return pass.list
        :gave_up => return none
      }
    }
  }

  // If no item is pending, any will do to end the list.
  if pass.count == 0 { bits.store(edit workspace, 0, slot_width(keys.size()), 0) }
  proof finishing(keys, last, pass.list, workspace, lap_start(last, keys.size(), 2))
  pass.list
}

// A list while it's being filled. `worst` is the last of its `count` items, once it has one. Its
// methods are inline, since a call would make a page slower, and take more stack.
data Pass<K> {
  list: Shortlist = Shortlist {},
  count: Int = 0,
  worst: Item<K>,
  additions_left: Int,
  sifts_by_worst: Bool = false,
}

type Progress = going | full_of_ties | gave_up

// An item has to come after `last` and before `worst`. One of those rules out about half of the
// items or more, so a block is sifted by that, and only what's left is compared with the other.
// `offsets` is scratch space, which is passed in so that it isn't cleared for each block.
inline fn Pass.search_block<K: Ordered + Copy, S: Keys of K>(
  edit self,
  keys: S,
  edit workspace: [u8],
  last: Item<K>,
  start: Int,
  size: Int,
  edit offsets: Offsets,
) -> Progress {
  from keys, last
  proved require is_on_one_side(last, keys.size(), start, start + size)
  proved require @is_at(keys, workspace, last, :going, turn_of(last, keys.size(), start))
  claim @is_at(keys, workspace, last, result, turn_after(last, keys.size(), start, start + size))
  claim bits.agree_outside(old workspace, workspace, 0, used_bits(keys.size()))

  is_highest = @sifts_by_worst != keys.is_backward()
  limit = if @sifts_by_worst { @worst.key } else { last.key }
  left = keys.sift(start, start + size, limit, is_highest, edit offsets)
  spec sieve = limit
  spec block = Block {
    start,
    end: start + size,
    offsets: offsets[..left],
    is_by_worst: @sifts_by_worst,
  }

  var next = 0
  while next < left {
    invariant 0 <= next <= left
    invariant if @sifts_by_worst { is_within(@worst.key, sieve, is_highest) }
    invariant @is_at(keys, workspace, last, :going, block.turn(last, keys.size(), next))
    decreases left - next

    is_full = @count == capacity
    other = if @sifts_by_worst { last.key } else { @worst.key }
    (at, item) = if is_full {
      find_within(keys, start, offsets[next..left], other, not is_highest) else break
    } else {
      (0, item_at(keys, start + offsets[next]))
    }

    proof passing_over(keys, last, @list.positions, block, sieve, next, next + at)
    proof meeting(keys, last, @list.positions, item.position)
    next += at + 1
    if not is_due(keys, item, last) or (is_full and follows(keys, item, @worst)) { continue }
    progress = @add(keys, edit workspace, last, item)
    if progress != :going { return progress }
  }

  proof passing_over(keys, last, @list.positions, block, sieve, next, left)
  if @count == capacity and 2 * left > size { @sifts_by_worst = not @sifts_by_worst }
  :going
}

// Puts an item in the list, unless that has been done too often.
inline fn Pass.add<K: Ordered + Copy, S: Keys of K>(
  edit self,
  keys: S,
  edit workspace: [u8],
  last: Item<K>,
  item: Item<K>,
) -> Progress {
  from keys, last
  spec turn = turn_of(last, keys.size(), item.position)
  proved require @is_at(keys, workspace, last, :going, turn) and is_real(keys, item)
  proved require not is_ruled_out(keys, last, @list.positions, item.position)
    and not @list.positions.has(item.position)
  claim @is_at(keys, workspace, last, result, turn + 1) and @sifts_by_worst == old @sifts_by_worst
  claim if result == :going and old @count == capacity {
    comes_after(keys, @worst.position, old @worst.position)
  }

  claim bits.agree_outside(old workspace, workspace, 0, used_bits(keys.size()))

  if @additions_left == 0 { return :gave_up }
  @additions_left -= 1

  spec before = @list.positions
  @list.insert(keys, edit workspace, @count, item)
  proof adding(keys, last, before, @list.positions, item.position)
  @count = min(@count + 1, capacity)
  @worst = @list.item(keys, workspace, @count - 1)
  if @count < capacity or @worst.key != last.key { return :going }

  proof finishing(keys, last, @list, workspace, turn + 1)
  :full_of_ties
}

// Returns the first of the offsets whose item's key isn't beyond a limit, by its index, with that
// item.
fn find_within<S: Keys>(
  keys: S,
  start: Size,
  offsets: [u8],
  limit: S.Key,
  is_highest: Bool,
) -> (Size, Item<S.Key>)? {
  from keys
  proved require every i in 0..offsets.size { start + offsets[i] < keys.size() }
  claim if result is some((at, item)) {
    0 <= at < offsets.size and item.position == start + offsets[at] and is_real(keys, item)
  }

  claim every i in 0..(if result is some((at, _)) { at } else { offsets.size }) {
    not is_within(keys.key(start + offsets[i]), limit, is_highest)
  }

  for at, offset in offsets {
    item = item_at(keys, start + offset)
    if is_within(item.key, limit, is_highest) { return (at, item) }
  }

  none
}

// Removes the item that follows `last`, or returns none if the list has run out.
internal fn Shortlist.pop<S: Keys>(
  edit self,
  keys: S,
  workspace: [u8],
  last: Item<S.Key>,
) -> Size? {
  // The workspace has to be as `fill` left it.
  proved require @is_after(keys, workspace, last)
  require workspace.size >= 8 and @starts_in_table(keys.size(), workspace)
  claim (result is none) == (old @positions).is_empty()
  claim reads() <= 1
  claim if result is some(next) {
    is_next(keys, last, result) and @is_after(keys, workspace, item_of(keys, next))
  }

  spec before = self
  proof first_is_next(keys, last, self, workspace)
  item = @item(keys, workspace, 0)
  @slots >>= 4
  @positions = proof_only(@positions[min(1, @positions.size)..])
  proof if before.positions.size > 0 { removing(keys, last, before, self, workspace) }
  if is_due(keys, item, last) { Size(item.position) } else { none }
}

// Whether the first slot names an item of the table. Unlike `position`, this can read any bytes.
fn Shortlist.starts_in_table(self, items: Size, workspace: [u8]) -> Bool {
  width = slot_width(items)
  (low_bits.peek_at(workspace, (@slots & 15) * width) & bits.mask(width)) < u64(items)
}

// Adds an item to a list of `count`. If that's full, the item takes the slot of the worst.
inline fn Shortlist.insert<S: Keys>(
  edit self,
  keys: S,
  edit workspace: [u8],
  count: Int,
  item: Item<S.Key>,
) {
  require 0 <= count <= capacity
  proved require count == @positions.size
    and @is_growing(keys.size(), workspace)
    and is_real(keys, item)
  proved require is_in_order(keys, @positions) and not @positions.has(item.position)
  claim @is_growing(keys.size(), workspace)
    and is_added(keys, old @positions, @positions, item.position)
  claim bits.agree_outside(old workspace, workspace, 0, used_bits(keys.size()))

  spec (before, was) = (self, workspace)
  kept = min(count, capacity - 1)
  slot = if count == capacity { @slot(kept) } else { count }

  // Counting takes more comparisons than a search would, but no branches.
  var rank = 0
  for other in 0..kept {
    invariant 0 <= rank <= other
    invariant every i in 0..other {
      comes_after(keys, @positions[i], item.position) == (i < rank)
    }

    rank += Int(follows(keys, item, @item(keys, workspace, other)))
  }

  ahead = @first_slots(rank)
  @slots = ahead | (slot << (4 * rank)) | ((@first_slots(kept) - ahead) << 4)
  @positions = proof_only(@positions[..rank] + [item.position] + @positions[rank..kept])
  width = slot_width(keys.size())
  bits.store(edit workspace, slot * width, width, item.position)
  proof packing(keys.size(), before, self, was, workspace, rank, item.position)
  prove is_added(keys, before.positions, @positions, item.position) by {
    inserting(keys, before.positions, rank, item.position)
  }
}

inline fn Shortlist.item<S: Keys>(self, keys: S, workspace: [u8], rank: Int) -> Item<S.Key> {
  from keys
  proved require 0 <= rank < capacity
    and @slot_at(rank) < capacity
    and fits(keys.size(), workspace.size)
  proved require stored(keys.size(), workspace, @slot_at(rank)) < keys.size()
  claim result.position == stored(keys.size(), workspace, @slot_at(rank)) and is_real(keys, result)

  item_at(keys, @position(keys.size(), workspace, rank))
}

inline fn Shortlist.position(self, items: Size, workspace: [u8], rank: Int) -> Int {
  bits.load(workspace, @slot(rank) * slot_width(items), slot_width(items))
}

inline fn Shortlist.slot(self, rank: Int) -> Int {
  proved require 0 <= rank < capacity
  claim result == @slot_at(rank)

  (@slots >> (4 * rank)) & 15
}

inline fn Shortlist.first_slots(self, count: Int) -> Int { @slots & ((1 << (4 * count)) - 1) }

inline fn slot_width(items: Size) -> Int { u64(max(items - 1, 0)).bit_width() }

internal spec fn repeats_key<S: Keys>(keys: S, position: Int) -> Bool {
  opaque

  has_key(keys, position - 1)
    and has_key(keys, position)
    and keys.key(position) == keys.key(position - 1)
}

// The slots' bits are the first so many of the workspace.
internal spec fn used_bits(items: Size) -> Int { capacity * slot_width(items) }

internal spec fn fits(items: Size, workspace_bytes: Int) -> Bool {
  items >= 2 and workspace_bytes >= 8 and used_bits(items) <= 8 * workspace_bytes
}

// Whether the list has the items that follow `last`, with none left out, and then comes to an end.
internal spec fn Shortlist.is_after<S: Keys>(
  self,
  keys: S,
  workspace: [u8],
  last: Item<S.Key>,
) -> Bool {
  opaque

  claim if result {
    workspace.size >= 8 and @starts_in_table(keys.size(), workspace)
  }

  proof first_slot_is_read(self, keys.size(), workspace)

  stopper = stored(keys.size(), workspace, 0)
  @is_packed(keys.size(), workspace)
    and is_in_order(keys, @positions)
    and (every rank in 0..@positions.size { is_pending(keys, last, @positions[rank]) })
    and (every other in 0..keys.size() {
      @positions.is_empty()
        or not is_pending(keys, last, other)
        or @positions.has(other)
        or comes_after(keys, @positions[@positions.size - 1], other)
    })
    and stopper < keys.size()
    and (@positions.has(stopper) or not is_pending(keys, last, stopper))
}
