// Finds the first few items after a place in one pass, which is all that a menu page needs. That
// costs much less than building the tournament, which is put off until the caller reads past them.
//
// The items' positions are packed into slots in the workspace. The order of the slots is kept in
// one word, so adding an item never moves another.

import ./bits
import ./search { Item, Keys, find_between, follows, item_at }

// Each slot costs a little in every pass. This is a small screen's rows, and one more to tell
// whether there's another page.
pub const capacity = 9

// A shorter table's tournament is as quick to build. This also makes the slots fill a word.
const min_items = 256

// The slots' numbers in order of their items, at four bits each, with the first lowest. Slot 0
// stands in for the rest, and by the time that it's reached again, its item isn't pending.
pub type Shortlist { slots: u64 = 0 }

pub fn is_worthwhile(items: Size, workspace_bytes: Int) -> Bool {
  items >= min_items and capacity * slot_width(items) <= 8 * workspace_bytes
}

// Lists the items that follow `last`. Returns none if the table's order makes that slow, as when
// it's stored in the opposite order to the listing's.
pub fn fill<S: Keys>(keys: S, edit workspace: [u8], last: Item<S.Key>) -> Shortlist? {
  require workspace.size >= 8

  var list = Shortlist {}, count = 0, worst = copy last

  // A table in no particular order takes about a third of these.
  var additions_left = 2 * capacity * slot_width(keys.size())

  // The last item's ties are stored after it, and if they fill the list, nothing can beat them.
  for (start, end) in [(last.position + 1, keys.size()), (0, max(last.position, 0))] {
    var next = start
    while next < end {
      is_full = count == capacity
      item = if is_full {
        find_between(keys, next, end, last.key, worst.key) else break
      } else {
        item_at(keys, next)
      }

      next = item.position + 1
      if not follows(keys, item, last) or (is_full and follows(keys, item, worst)) { continue }
      if additions_left == 0 { return none }
      additions_left -= 1

      kept = if is_full { capacity - 1 } else { count }
      slot = if is_full { list.slot(kept) } else { count }
      list.insert(keys, edit workspace, kept, slot, item)
      count = kept + 1
      worst = list.item(keys, workspace, kept)
      if count == capacity and worst.key == last.key { return list }
    }
  }

  // If no item is pending, any will do to end the list.
  if count == 0 { bits.store(edit workspace, 0, slot_width(keys.size()), 0) }
  list
}

// Removes the item that follows `last`, or returns none if the list has run out.
pub fn Shortlist.pop<S: Keys>(edit self, keys: S, workspace: [u8], last: Item<S.Key>) -> Size? {
  item = @item(keys, workspace, 0)
  @slots >>= 4
  if follows(keys, item, last) { Size(item.position) } else { none }
}

// Puts an item in a slot, and ranks it among the first `kept` items. Any after those are dropped.
inline fn Shortlist.insert<S: Keys>(
  edit self,
  keys: S,
  edit workspace: [u8],
  kept: Int,
  slot: Int,
  item: Item<S.Key>,
) {
  require 0 <= kept < capacity, 0 <= slot < capacity

  // Counting takes more comparisons than a search would, but no branches.
  var rank = 0
  for other in 0..kept {
    rank += Int(follows(keys, item, @item(keys, workspace, other)))
  }

  ahead = @first_slots(rank)
  @slots = ahead | (u64(slot) << (4 * rank)) | ((@first_slots(kept) - ahead) << 4)
  width = slot_width(keys.size())
  bits.store(edit workspace, slot * width, width, item.position)
}

inline fn Shortlist.item<S: Keys>(self, keys: S, workspace: [u8], rank: Int) -> Item<S.Key> {
  from keys

  width = slot_width(keys.size())
  item_at(keys, bits.load(workspace, @slot(rank) * width, width))
}

inline fn Shortlist.slot(self, rank: Int) -> Int { Int((@slots >> (4 * rank)) & 15) }

inline fn Shortlist.first_slots(self, count: Int) -> u64 { @slots & ((u64(1) << (4 * count)) - 1) }

inline fn slot_width(items: Size) -> Int { u64(max(items - 1, 0)).bit_width() }
