part of shortlist

spec fn nibble(slots: Slots, rank: Int) -> Int {
  opaque

  claim 0 <= result < 16

  if 0 <= rank < capacity { (slots >> (4 * rank)) & 15 } else { 0 }
}

spec fn Shortlist.slot_at(self, rank: Int) -> Int { nibble(@slots, rank) }

// The position that's in a slot.
spec fn stored(items: Size, workspace: [u8], slot: Int) -> Int {
  opaque

  claim result >= 0

  number_at(workspace, slot * slot_width(items), slot_width(items))
}

// Whether the slots have the list's positions.
spec fn Shortlist.is_packed(self, items: Size, workspace: [u8]) -> Bool {
  fits(items, workspace.size)
    and @positions.size <= capacity
    and (every rank in 0..@positions.size {
      @slot_at(rank) < capacity
        and stored(items, workspace, @slot_at(rank)) == @positions[rank] < items
    })
    and every rank in @positions.size..capacity { @slot_at(rank) == 0 }
}

// While the list grows, the slots are taken in order.
spec fn Shortlist.is_growing(self, items: Size, workspace: [u8]) -> Bool {
  @is_packed(items, workspace)
    and (every rank in 0..@positions.size { @slot_at(rank) < @positions.size })
    and (@positions.is_empty() or any rank in 0..@positions.size { @slot_at(rank) == 0 })
}

spec fn is_in_order<S: Keys>(keys: S, positions: [Int]) -> Bool {
  every j in 0..positions.size {
    0 <= positions[j] < keys.size()
      and every i in 0..j { comes_after(keys, positions[i], positions[j]) }
  }
}

spec fn Shortlist.is_filling<S: Keys>(
  self,
  keys: S,
  workspace: [u8],
  count: Int,
  worst: Item<S.Key>,
) -> Bool {
  count == @positions.size
    and @is_growing(keys.size(), workspace)
    and is_in_order(keys, @positions)
    and (count == 0 or (is_real(keys, worst) and worst.position == @positions[count - 1]))
}

// Whether an item has been added in its place, and only the worst of a full list has been dropped.
spec fn is_added<S: Keys>(keys: S, before: [Int], after: [Int], position: Int) -> Bool {
  after.size == min(before.size + 1, capacity)
    and after.has(position)
    and (every rank in 0..min(before.size, capacity - 1) { after.has(before[rank]) })
    and (every rank in 0..after.size {
      after[rank] == position or before[..min(before.size, capacity - 1)].has(after[rank])
    })
    and is_in_order(keys, after)
}

// The pass starts just after the last item, and goes round. This is when it gets to a position.
spec fn turn_of<K>(last: Item<K>, items: Int, position: Int) -> Int {
  if position > last.position { position } else { items + position }
}

// When it has got through a range of positions.
spec fn turn_after<K>(last: Item<K>, items: Int, start: Int, end: Int) -> Int {
  turn_of(last, items, start) + end - start
}

// Lap 0 goes to the table's end, and lap 1 from its start. This is when one gets to a position.
spec fn turn_on_lap(items: Int, lap: Int, position: Int) -> Int {
  if lap == 0 { position } else { items + position }
}

// When a lap begins. The pass is over when lap 2 would.
spec fn lap_start<K>(last: Item<K>, items: Int, lap: Int) -> Int {
  if lap == 0 {
    last.position + 1
  } else if lap == 1 {
    items
  } else {
    items + max(last.position, 0)
  }
}

spec fn is_ruled_out<S: Keys>(keys: S, last: Item<S.Key>, positions: [Int], other: Int) -> Bool {
  not is_pending(keys, last, other)
    or (positions.size == capacity and comes_after(keys, positions[capacity - 1], other))
}

// Whether the list has the first pending items of those whose turn has come.
spec fn has_seen<S: Keys>(keys: S, last: Item<S.Key>, positions: [Int], turn: Int) -> Bool {
  opaque

  (every rank in 0..positions.size {
    is_pending(keys, last, positions[rank]) and turn_of(last, keys.size(), positions[rank]) < turn
  })
    and every other in 0..keys.size() {
      turn_of(last, keys.size(), other) >= turn
        or positions.has(other)
        or is_ruled_out(keys, last, positions, other)
    }
}

// What's known of a pass that was to go as far as a turn.
spec fn Pass.is_at<K: Ordered + Copy, S: Keys of K>(
  self,
  keys: S,
  workspace: [u8],
  last: Item<K>,
  progress: Progress,
  turn: Int,
) -> Bool {
  match progress {
    :going => (last.position == -1 or is_real(keys, last))
      and @list.is_filling(keys, workspace, @count, @worst)
      and (@count == capacity or not @sifts_by_worst)
      and @additions_left >= 0
      and has_seen(keys, last, @list.positions, turn)
    :full_of_ties =>
      @count == @list.positions.size == capacity and @list.is_after(keys, workspace, last)
    :gave_up => true
  }
}

// A block's positions, and what sifting left of them.
spec data Block { start: Int, end: Int, offsets: List<u8>, is_by_worst: Bool }

// The position just after the first few of those that were left, and that of the next one.
spec fn Block.after(self, count: Int) -> Int {
  if 0 < count <= @offsets.size { @start + @offsets[count - 1] + 1 } else { @start }
}

spec fn Block.at(self, index: Int) -> Int {
  if 0 <= index < @offsets.size { @start + @offsets[index] } else { @end }
}

// When the pass has got through the first few of those that were left.
spec fn Block.turn<K>(self, last: Item<K>, items: Int, count: Int) -> Int {
  turn_after(last, items, @start, @after(count))
}

spec fn is_on_one_side<K>(last: Item<K>, items: Int, start: Int, end: Int) -> Bool {
  0 <= start <= end <= items and (start > last.position or end <= last.position)
}

spec fn Block.is_sifted<S: Keys>(self, keys: S, last: Item<S.Key>, limit: S.Key) -> Bool {
  opaque

  is_on_one_side(last, keys.size(), @start, @end)
    and rises_below(@offsets, @end - @start)
    and (@is_by_worst or limit == last.key)
    and every offset in 0..@end - @start {
      if has_key(keys, @start + offset)
          and is_within(keys.key(@start + offset), limit, @is_by_worst != keys.is_backward()) {
        lists(@offsets, offset)
      }
    }
}

proof fn nothing_is_seen<S: Keys>(keys: S, last: Item<S.Key>, workspace: [u8]) {
  require -1 <= last.position < keys.size(), fits(keys.size(), workspace.size)
  claim has_seen(keys, last, [], last.position + 1)
    and Shortlist {}.is_growing(keys.size(), workspace)
}

// Items that are ruled out by either comparison needn't be looked at again.
proof fn passing_over<S: Keys>(
  keys: S,
  last: Item<S.Key>,
  positions: [Int],
  block: Block,
  limit: S.Key,
  from: Int,
  to: Int,
) {
  require block.is_sifted(keys, last, limit),
    0 <= from <= to <= block.offsets.size,
    is_in_order(keys, positions)
  require has_seen(keys, last, positions, block.turn(last, keys.size(), from))
  require positions.size == capacity or (from == to and not block.is_by_worst)

  spec is_highest = block.is_by_worst != keys.is_backward()

  require not block.is_by_worst or is_within(keys.key(positions[capacity - 1]), limit, is_highest)
  require every i in from..to {
    other = if block.is_by_worst { last.key } else { keys.key(positions[capacity - 1]) }
    block.at(i) < keys.size() and not is_within(keys.key(block.at(i)), other, not is_highest)
  }

  claim has_seen(keys, last, positions, turn_after(last, keys.size(), block.start, block.at(to)))

  // Each item was either sifted out, or failed the other comparison.
  prove every position in block.after(from)..block.at(to) {
    is_ruled_out(keys, last, positions, position)
  } by {
    cases lists(block.offsets, position - block.start), block.is_by_worst
  }
}

proof fn meeting<S: Keys>(keys: S, last: Item<S.Key>, positions: [Int], position: Int) {
  require has_seen(keys, last, positions, turn_of(last, keys.size(), position)),
    is_on_one_side(last, keys.size(), position, position + 1)
  claim not positions.has(position)
  claim if is_ruled_out(keys, last, positions, position) {
    has_seen(keys, last, positions, turn_of(last, keys.size(), position) + 1)
  }
}

proof fn adding<S: Keys>(keys: S, last: Item<S.Key>, before: [Int], after: [Int], position: Int) {
  require has_seen(keys, last, before, turn_of(last, keys.size(), position)),
    is_on_one_side(last, keys.size(), position, position + 1)
  require is_in_order(keys, before),
    before.size <= capacity,
    is_added(keys, before, after, position)
  require not is_ruled_out(keys, last, before, position), not before.has(position)
  claim has_seen(keys, last, after, turn_of(last, keys.size(), position) + 1)
  claim if before.size == capacity { comes_after(keys, after[capacity - 1], before[capacity - 1]) }
}

// The pass is over once every turn has come, or the list is full of the last item's ties.
proof fn finishing<S: Keys>(
  keys: S,
  last: Item<S.Key>,
  list: Shortlist,
  workspace: [u8],
  turn: Int,
) {
  require has_seen(keys, last, list.positions, turn), is_in_order(keys, list.positions)
  require list.is_growing(keys.size(), workspace), last.position == -1 or is_real(keys, last)
  require not list.positions.is_empty() or stored(keys.size(), workspace, 0) == 0
  require turn == keys.size() + max(last.position, 0)
    or (list.positions.size == capacity and keys.key(list.positions[capacity - 1]) == last.key)
  claim list.is_after(keys, workspace, last)
    and if list.positions.is_empty() { is_next(keys, last, none) }
}

spec fn with_slot(slots: Slots, rank: Int, kept: Int, slot: Int) -> Int {
  require 0 <= rank <= kept < capacity, 0 <= slot < 16

  ahead = slots & ((1 << (4 * rank)) - 1)
  ahead | (slot << (4 * rank)) | (((slots & ((1 << (4 * kept)) - 1)) - ahead) << 4)
}

proof fn slot_moves(slots: Slots, rank: Int, kept: Int, slot: Int, at: Int) {
  require 0 <= rank <= kept < capacity, 0 <= slot < 16, 0 <= at < capacity
  claim 0 <= with_slot(slots, rank, kept, slot) < 1 << (4 * capacity) by bits
  claim (with_slot(slots, rank, kept, slot) >> (4 * at)) & 15
    == if at < rank {
      (slots >> (4 * at)) & 15
    } else if at == rank {
      slot
    } else if at <= kept {
      (slots >> (4 * (at - 1))) & 15
    } else {
      0
    } by bits
}

proof fn other_slot_is_kept(items: Size, before: [u8], after: [u8], slot: Int, other: Int) {
  require 0 <= slot < capacity, 0 <= other < capacity, other != slot, items >= 2

  spec width = slot_width(items)

  require bits.agree_outside(before, after, slot * width, slot * width + width)

  claim stored(items, before, other) == stored(items, after, other)
}

proof fn packing(
  items: Size,
  before: Shortlist,
  after: Shortlist,
  was: [u8],
  now: [u8],
  rank: Int,
  position: Int,
) {
  spec count = before.positions.size
  spec kept = min(count, capacity - 1)
  spec slot = if count == capacity { before.slot_at(kept) } else { count }
  spec width = slot_width(items)

  require before.is_growing(items, was), 0 <= rank <= kept, 0 <= position < items
  require every i in 0..kept {
    count < capacity or before.positions[i] != before.positions[kept]
  }

  require after.slots == with_slot(before.slots, rank, kept, slot)
  require after.positions == before.positions[..rank] + [position] + before.positions[rank..kept]
  require bits.agree_outside(was, now, slot * width, slot * width + width),
    number_at(now, slot * width, width) == position

  claim after.is_growing(items, now)

  prove every at in 0..capacity {
    after.slot_at(at)
      == if at < rank {
        before.slot_at(at)
      } else if at == rank {
        slot
      } else if at <= kept {
        before.slot_at(at - 1)
      } else {
        0
      }
  } by {
    slot_moves(before.slots, rank, kept, slot, at)
  }

  prove every at in 0..kept {
    stored(items, now, before.slot_at(at)) == before.positions[at]
  } by {
    other_slot_is_kept(items, was, now, slot, before.slot_at(at))
  }

  prove after.slot_at(rank) == slot
}

proof fn inserting<S: Keys>(keys: S, before: [Int], rank: Int, position: Int) {
  spec kept = min(before.size, capacity - 1)

  require is_in_order(keys, before),
    before.size <= capacity,
    not before.has(position),
    0 <= position < keys.size()
  require 0 <= rank <= kept,
    every i in 0..kept { comes_after(keys, before[i], position) == (i < rank) }

  spec after = before[..rank] + [position] + before[rank..kept]
  claim is_added(keys, before, after, position)
}

proof fn first_slot_is_read(list: Shortlist, items: Size, workspace: [u8]) {
  // `starts_in_table` is code, and an importer's proof doesn't take this for granted.
  require workspace.size <= Size.max_items()
  claim list.starts_in_table(items, workspace)
    == (stored(items, workspace, list.slot_at(0)) < items)

  bit = (list.slots & 15) * slot_width(items)
  low_bits.number_is_in_word(workspace, 8 * (bit >> 3), bit & 7, slot_width(items))
}

proof fn first_is_next<S: Keys>(keys: S, last: Item<S.Key>, list: Shortlist, workspace: [u8]) {
  require list.is_after(keys, workspace, last)

  spec first = stored(keys.size(), workspace, list.slot_at(0))
  claim fits(keys.size(), workspace.size) and list.slot_at(0) < capacity and first < keys.size()
  claim if list.positions.is_empty() {
    not is_pending(keys, last, first)
  } else {
    first == list.positions[0] and is_next(keys, last, Size(first))
  }
}

proof fn removing<S: Keys>(
  keys: S,
  last: Item<S.Key>,
  before: Shortlist,
  after: Shortlist,
  workspace: [u8],
) {
  require before.is_after(keys, workspace, last),
    before.positions.size > 0,
    0 <= before.positions[0] < keys.size()
  require after.slots == before.slots >> 4, after.positions == before.positions[1..]

  spec first = item_of(keys, before.positions[0])
  claim after.is_after(keys, workspace, first)

  prove every rank in 0..capacity {
    after.slot_at(rank) == if rank + 1 < capacity { before.slot_at(rank + 1) } else { 0 }
  }
}
