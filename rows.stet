// Relates rows to their numbers. It's all done by passes over the table, and needs no workspace.

import ./search { Item, Keys, follows, is_pending, item_at }

// Counts the rows that don't follow `last`.
internal fn count_passed<S: Keys>(keys: S, last: Item<S.Key>) -> Size {
  claim result == passed_below(keys, last, keys.size())

  var count: Size = 0
  for position in 0..keys.size() {
    invariant count == passed_below(keys, last, position)

    if keys.is_row(position) {
      count += Int(not follows(keys, item_at(keys, position), last))
    }
  }

  count
}

// A bound that an item follows, as do just the items that come after it.
internal inline fn just_before<S: Keys>(keys: S, position: Int) -> Item<S.Key> {
  require 0 <= position < keys.size()

  Item { position: position - 1, key: keys.key(position) }
}

// How many of the first few positions have a row that isn't pending.
internal spec fn passed_below<S: Keys>(keys: S, last: Item<S.Key>, end: Int) -> Int {
  decreases end
  claim 0 <= result <= max(end, 0)

  if end <= 0 { return 0 }
  is_passed = end <= keys.size() and keys.is_row(end - 1) and not is_pending(keys, last, end - 1)
  passed_below(keys, last, end - 1) + Int(is_passed)
}
