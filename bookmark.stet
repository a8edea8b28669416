// A place in a sorted listing. It names an item and nothing about the layout, so it means the same
// with any workspace.

// Backward is from the largest key to the smallest. Ties are in stored order either way.
pub type Direction = forward | backward

// A gap between two items of the listing. An item is named by its index in the table.
internal type Gap = start | after(Size) | before(Size) | end

pub type Bookmark {
  pub readonly direction: Direction,
  internal is_turned: Bool = false,  // If so, ties are in the reverse of stored order.
  internal gap: Gap,
}

Bookmark is Equal

// Before the first item.
pub fn Bookmark.start(direction: Direction = :forward) -> Bookmark {
  Bookmark { direction, gap: :start }
}

// After the last item.
pub fn Bookmark.end(direction: Direction = :forward) -> Bookmark {
  Bookmark { direction, gap: :end }
}

// The same place, facing the other way, as for paging up. What follows it is just what came before
// this bookmark, from last to first, so even the ties are reversed.
pub fn Bookmark.turned(self) -> Bookmark {
  gap: Gap = match @gap {
    :start => :end
    :after(index) => :before(index)
    :before(index) => :after(index)
    :end => :start
  }

  direction: Direction = if @direction == :forward { :backward } else { :forward }
  Bookmark { direction, is_turned: not @is_turned, gap }
}

// Another place, facing the same way.
internal inline fn Bookmark.with_gap(self, gap: Gap) -> Bookmark { Bookmark { ..self, gap } }

// The place just after an item, facing the same way.
internal spec fn Bookmark.moved_past(self, index: Size) -> Bookmark {
  Bookmark { ..self, gap: :after(index) }
}

// Whether the item that it names, if any, is in a table of this size.
internal fn Bookmark.is_within(self, items: Size) -> Bool {
  match @gap {
    :after(index) | :before(index) => index < items
    :start | :end => true
  }
}

// The number for a bookmark has these fields, and is 0 at the start of a forward listing.
//
//   bit 0      1 if it goes backward
//   bit 1      1 if it has been turned
//   bits 2, 3  the kind of gap: 0 for the start, 1 after an item, 2 before one and 3 for the end
//   the rest   the item's index, or 0 if there's no item

// Returns a number that can be saved or sent. It fits in 32 bits for a table of up to 2^28 items,
// and in 16 for one of up to 4,096.
pub fn Bookmark.to_u64(self) -> u64 {
  claim Bookmark.from_u64(result) == self

  (kind, index) = match @gap {
    :start => (0, 0)
    :after(index) => (1, index)
    :before(index) => (2, index)
    :end => (3, 0)
  }

  u64(index * 16 + kind * 4 + Int(@is_turned) * 2 + Int(@direction == :backward))
}

// Returns none for a number that `to_u64` never returns, such as the all ones of erased flash.
pub fn Bookmark.from_u64(number: u64) -> Bookmark? {
  index = try Size.of(Int(number / 16))
  gap: Gap = match number / 4 % 4 {
    0 if index == 0 => :start
    1 => :after(index)
    2 => :before(index)
    3 if index == 0 => :end
    else => return none
  }

  direction: Direction = if number % 2 == 1 { :backward } else { :forward }
  Bookmark { direction, is_turned: number / 2 % 2 == 1, gap }
}
