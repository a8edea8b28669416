// Finds the first few items after a place in one pass, which is all that a menu page needs. That
// costs much less than building the tournament, which is put off until the caller reads past them.
//
// The items' positions are packed into slots in the workspace. The order of the slots is kept in
// one word, so adding an item never moves another.

import ./bits
import ./search { Item, Keys, block_size, follows, is_within, item_at }

// Each slot costs a little in every pass. This is a small screen's rows, and one more to tell
// whether there's another page.
pub const capacity = 9

// A shorter table's tournament is as quick to build. This also makes the slots fill a word.
const min_items = 256

// The slots' numbers in order of their items, at four bits each, with the first lowest. Slot 0
// stands in for the rest, and by the time that it's reached again, its item isn't pending.
pub type Shortlist { slots: Slots = 0 }

type Slots = Int where 0 <= it < 1 << (4 * capacity)

pub fn is_worthwhile(items: Size, workspace_bytes: Int) -> Bool {
  items >= min_items and capacity * slot_width(items) <= 8 * workspace_bytes
}

// Lists the items that follow `last`. Returns none if the table's order makes that slow, as when
// it's stored in the opposite order to the listing's.
pub fn fill<S: Keys>(keys: S, edit workspace: [u8], last: Item<S.Key>) -> Shortlist? {
  require workspace.size >= 8

  var list = Shortlist {}, count = 0, worst = copy last

  // A table in no particular order takes about a third of these.
  var additions_left = 2 * capacity * slot_width(keys.size())

  // An item has to come after `last` and before `worst`. One of those rules out about half of the
  // items or more, so a block is sifted by that, and only what's left is compared with the other.
  var offsets = [u8(0); block_size], sifts_by_worst = false

  // The last item's ties are stored after it, and if they fill the list, nothing can beat them.
  for (first, end) in [(last.position + 1, keys.size()), (0, max(last.position, 0))] {
    for start in first..end by block_size {
      size = min(end - start, block_size)
      is_highest = sifts_by_worst != keys.is_backward()
      limit = if sifts_by_worst { worst.key } else { last.key }
      left = keys.sift(start, start + size, limit, is_highest, edit offsets)
      var next = 0
      while next < left {
        is_full = count == capacity
        other = if sifts_by_worst { last.key } else { worst.key }
        (at, item) = if is_full {
          find_within(keys, start, offsets[next..left], other, not is_highest) else break
        } else {
          (0, item_at(keys, start + offsets[next]))
        }

        next += at + 1
        if not follows(keys, item, last) or (is_full and follows(keys, item, worst)) { continue }
        if additions_left == 0 { return none }
        additions_left -= 1

        list.insert(keys, edit workspace, count, item)
        count = min(count + 1, capacity)
        worst = list.item(keys, workspace, count - 1)
        if count == capacity and worst.key == last.key { return list }
      }

      if count == capacity and 2 * left > size { sifts_by_worst = not sifts_by_worst }
    }
  }

  // If no item is pending, any will do to end the list.
  if count == 0 { bits.store(edit workspace, 0, slot_width(keys.size()), 0) }
  list
}

// Returns the first of the offsets whose item's key isn't beyond a limit, by its index, with that
// item.
fn find_within<S: Keys>(
  keys: S,
  start: Size,
  offsets: [u8],
  limit: S.Key,
  is_highest: Bool,
) -> (Int, Item<S.Key>)? {
  from keys

  for at, offset in offsets {
    item = item_at(keys, start + offset)
    if is_within(item.key, limit, is_highest) { return (at, item) }
  }

  none
}

// Removes the item that follows `last`, or returns none if the list has run out.
pub fn Shortlist.pop<S: Keys>(edit self, keys: S, workspace: [u8], last: Item<S.Key>) -> Size? {
  // The workspace has to be as `fill` left it.
  require workspace.size >= 8 and @position(keys.size(), workspace, 0) < keys.size()

  item = @item(keys, workspace, 0)
  @slots >>= 4
  if follows(keys, item, last) { Size(item.position) } else { none }
}

// Adds an item to a list of `count`. If that's full, the item takes the slot of the worst.
inline fn Shortlist.insert<S: Keys>(
  edit self,
  keys: S,
  edit workspace: [u8],
  count: Int,
  item: Item<S.Key>,
) {
  require 0 <= count <= capacity

  kept = min(count, capacity - 1)
  slot = if count == capacity { @slot(kept) } else { count }

  // Counting takes more comparisons than a search would, but no branches.
  var rank = 0
  for other in 0..kept {
    rank += Int(follows(keys, item, @item(keys, workspace, other)))
  }

  ahead = @first_slots(rank)
  @slots = ahead | (slot << (4 * rank)) | ((@first_slots(kept) - ahead) << 4)
  width = slot_width(keys.size())
  bits.store(edit workspace, slot * width, width, item.position)
}

inline fn Shortlist.item<S: Keys>(self, keys: S, workspace: [u8], rank: Int) -> Item<S.Key> {
  from keys

  item_at(keys, @position(keys.size(), workspace, rank))
}

inline fn Shortlist.position(self, items: Size, workspace: [u8], rank: Int) -> Int {
  bits.load(workspace, @slot(rank) * slot_width(items), slot_width(items))
}

inline fn Shortlist.slot(self, rank: Int) -> Int { (@slots >> (4 * rank)) & 15 }

inline fn Shortlist.first_slots(self, count: Int) -> Int { @slots & ((1 << (4 * count)) - 1) }

inline fn slot_width(items: Size) -> Int { u64(max(items - 1, 0)).bit_width() }
