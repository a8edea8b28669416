// The state of one pass through a table, apart from its workspace.

import ./bookmark { Bookmark, Direction }
import ./layout { Buckets, Layout }
import ./search { Item, Keys, item_at }
import ./shortlist { Shortlist }
import ./tournament { Winner }
import ./view { Source, View }

// The bookmark names an item past the end of the table, so it's damaged or from another table.
pub data OutsideTable {}

OutsideTable is Shown {
  fn text(self) -> Text { "the bookmark names an item that isn't in the table" }
}

// What the workspace holds about the items that follow the one that the bookmark names.
type Contents = nothing | shortlist(Shortlist) | tournament(is_tie: Bool)

pub type Listing<T, K: Ordered + Key + Copy> {
  pub readonly source: Source<T, K>,
  buckets: Buckets,
  pub readonly bookmark: Bookmark,
  contents: Contents = :nothing,
}

pub fn Listing.new(
  table: [T],
  take key_of: fn(T) -> K,
  workspace_bytes: Size,
  direction: Direction,
) -> Listing<T, K> {
  chosen = Layout.choose(table.size, workspace_bytes)
  Listing {
    source: Source { table, key_of },
    buckets: Buckets { size: chosen.bucket_size, count: chosen.buckets },
    bookmark: Bookmark.start(direction),
  }
}

pub inline fn Listing.layout(self) -> Layout { @buckets.layout(@source.table.size) }

pub fn Listing.resume(edit self, bookmark: Bookmark) fails OutsideTable {
  if not bookmark.is_within(@source.table.size) { fail OutsideTable {} }
  if bookmark != @bookmark { @contents = :nothing }
  @bookmark = bookmark
}

// Nothing else may change the workspace between this and the calls of `next`.
pub fn Listing.seek(edit self, edit workspace: [u8], key: K) {
  keys = View { source: @source, direction: @bookmark.direction, is_turned: @bookmark.is_turned }

  // This comes before every item that ties with it.
  bound = Item { position: -1, key }
  @contents = draw_up(keys, @layout(), edit workspace, bound)
  found = if edit @contents is :shortlist(list) {
    list.pop(keys, workspace, bound)
  } else {
    search.first_after(keys, bound)
  }

  @bookmark.gap = if found is some(position) { :before(keys.mirror(position)) } else { :end }
}

// Returns the next item's index. Nothing else may change the workspace between calls.
pub fn Listing.next(edit self, edit workspace: [u8]) -> Size? {
  claim @bookmark.direction == old @bookmark.direction
  claim @bookmark.is_turned == old @bookmark.is_turned
  claim if result is some(index) { @bookmark.gap == :after(index) } else { @bookmark.gap == :end }

  // Each item is strictly after the one before it, so none is repeated. This holds whatever is in
  // the workspace.
  claim if old @bookmark.gap is :after(last) and result is some(index) { @is_in_order(last, index) }

  keys = View { source: @source, direction: @bookmark.direction, is_turned: @bookmark.is_turned }
  found = match @bookmark.gap {
    :start => search.first(keys)
    :after(last) => follow(keys, @layout(), edit @contents, edit workspace, keys.mirror(last))
    :before(index) => keys.mirror(index)
    :end => none
  }

  next = found.map(position => Size(keys.mirror(position)))
  @bookmark.gap = if next is some(index) { :after(index) } else { :end }
  next
}

// Returns the position that follows `last`.
inline fn follow<S: Keys>(
  keys: S,
  layout: Layout,
  edit contents: Contents,
  edit workspace: [u8],
  last: Size,
) -> Size? {
  winner = if contents is :tournament(is_tie) {
    tournament.advance(keys, layout, edit workspace, Winner { position: last, is_tie })
  } else {
    bound = item_at(keys, last)
    if contents is :nothing { contents = draw_up(keys, layout, edit workspace, bound) }
    if edit contents is :shortlist(list) and list.pop(keys, workspace, bound) is some(next) {
      return next
    }

    tournament.build(keys, layout, edit workspace, last)
  }

  Winner { position, is_tie } = try winner
  contents = :tournament(is_tie)
  position
}

// Puts a shortlist in the workspace, if that pays. It takes no more room than the tournament would.
fn draw_up<S: Keys>(keys: S, layout: Layout, edit workspace: [u8], last: Item<S.Key>) -> Contents {
  if not shortlist.is_worthwhile(keys.size(), layout.bytes()) { return :nothing }
  :shortlist(shortlist.fill(keys, edit workspace, last) else return :nothing)
}

// Whether two items of the table may be yielded in this order.
spec fn Listing.is_in_order(self, first: Int, second: Int) -> Bool {
  if not (0 <= first < @source.table.size and 0 <= second < @source.table.size) { return false }
  a = @source.key_of(@source.table[first])
  b = @source.key_of(@source.table[second])
  if a == b {
    if @bookmark.is_turned { first > second } else { first < second }
  } else {
    if @bookmark.direction == :forward { a < b } else { a > b }
  }
}
