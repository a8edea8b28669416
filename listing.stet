// The state of one pass through a table, apart from its workspace.

import ./bookmark { Bookmark, Direction }
import ./layout { Layout }
import ./tournament { Keys }

// The bookmark names an item past the end of the table, so it's damaged or from another table.
pub data OutsideTable {}

OutsideTable is Shown {
  fn text(self) -> Text { "the bookmark names an item that isn't in the table" }
}

type Source<T, K> { table: [T], key_of: fn(T) -> K }

// A table as the tournament sees it.
type View<T, K> { source: read Source<T, K>, direction: Direction }

View<T, K: Ordered> is Keys {
  fn key(self, position: Int) -> K { @source.key_of(@source.table[position]) }

  fn is_before(self, a: K, b: K) -> Bool {
    if @direction == :forward { a < b } else { b < a }
  }
}

pub type Listing<T, K: Ordered + Key> {
  source: Source<T, K>,
  pub readonly layout: Layout,
  pub readonly bookmark: Bookmark,
  is_built: Bool = false,  // Whether the workspace holds a tournament that the last item won.
}

pub fn Listing.new(
  table: [T],
  take key_of: fn(T) -> K,
  workspace_bytes: Size,
  direction: Direction,
) -> Listing<T, K> {
  Listing {
    source: Source { table, key_of },
    layout: Layout.choose(table.size, workspace_bytes),
    bookmark: Bookmark.start(direction),
  }
}

pub fn Listing.resume(edit self, bookmark: Bookmark) fails OutsideTable {
  if not bookmark.is_within(@source.table.size) { fail OutsideTable {} }
  if bookmark != @bookmark { @is_built = false }
  @bookmark = bookmark
}

pub fn Listing.seek(edit self, take key: K) {
  view = View { source: @source, direction: @bookmark.direction }
  found = tournament.first_from(view, @source.table.size, key)
  @bookmark.gap = if found is some(index) { :before(index) } else { :end }
  @is_built = false
}

// Returns the next item's index. Nothing else may change the workspace between calls.
pub fn Listing.next(edit self, edit workspace: [u8]) -> Size? {
  view = View { source: @source, direction: @bookmark.direction }
  found = match @bookmark.gap {
    :start => tournament.build(view, @layout, edit workspace, none)
    :after(last) if @is_built => tournament.advance(view, @layout, edit workspace, last)
    :after(last) => tournament.build(view, @layout, edit workspace, last)
    :before(index) => index
    :end => none
  }

  @is_built = @bookmark.gap is not :before(_)
  @bookmark.gap = if found is some(index) { :after(index) } else { :end }
  found
}
