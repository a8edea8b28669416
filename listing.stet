// The state of one pass through a table, apart from its workspace.

import ./layout { Layout }
import ./tournament { Keys }

// Backward is from the largest key to the smallest. Ties are in stored order either way.
pub type Direction = forward | backward

// A gap in the listing. An item is named by its index in the table.
type Place = start | after(Size) | end

type Source<T, K> { table: [T], key_of: fn(T) -> K }

// A table as the tournament sees it.
type View<T, K> { source: read Source<T, K>, direction: Direction }

View<T, K: Ordered> is Keys {
  fn key(self, position: Int) -> K { @source.key_of(@source.table[position]) }

  fn is_before(self, a: K, b: K) -> Bool {
    if @direction == :forward { a < b } else { b < a }
  }
}

pub type Listing<T, K: Ordered + Key> {
  source: Source<T, K>,
  pub readonly layout: Layout,
  direction: Direction,
  place: Place,
}

pub fn Listing.new(
  table: [T],
  take key_of: fn(T) -> K,
  workspace_bytes: Size,
  direction: Direction,
) -> Listing<T, K> {
  layout = Layout.choose(table.size, workspace_bytes)
  Listing { source: Source { table, key_of }, layout, direction, place: :start }
}

// Returns the next item's index. Nothing else may change the workspace between calls.
pub fn Listing.next(edit self, edit workspace: [u8]) -> Size? {
  view = View { source: @source, direction: @direction }
  found = match @place {
    :start => tournament.build(view, @layout, edit workspace, none)
    :after(last) => tournament.advance(view, @layout, edit workspace, last)
    :end => none
  }

  @place = if found is some(index) { :after(index) } else { :end }
  found
}
