// The state of one pass through a table, apart from its workspace.

import hint
import ./bookmark { Bookmark, Direction }
import ./layout { Layout }
import ./search { Item, Keys, Offsets, is_between, is_within, item_at }
import ./shortlist { Shortlist }
import ./tournament { Winner }

// The bookmark names an item past the end of the table, so it's damaged or from another table.
pub data OutsideTable {}

OutsideTable is Shown {
  fn text(self) -> Text { "the bookmark names an item that isn't in the table" }
}

type Source<T, K> { table: [T], key_of: fn(T) -> K }

// A table as the tournament sees it. That always puts ties in order of position, so to reverse
// them, positions count from the table's end.
type View<T, K> { source: read Source<T, K>, direction: Direction, is_turned: Bool }

// Converts an index to a position, or back.
fn View.mirror(self, at: Int) -> Int {
  if @is_turned { @source.table.size - 1 - at } else { at }
}

View<T, K: Ordered + Copy> is Keys {
  fn size(self) -> Size { @source.table.size }
  fn is_backward(self) -> Bool { @direction == :backward }
  inline fn key(self, position: Int) -> K { @source.key_of(@source.table[@mirror(position)]) }

  inline fn find(self, start: Int, end: Int, low: K, high: K) -> Item<K>? {
    var next = start
    if not @is_turned {
      // Most of the time goes here, and the compiler doesn't unroll a loop that compares text.
      while next < end - 3 {
        rows = @source.table[next..next + 4]
        a = @source.key_of(rows[0])
        if is_between(low, a, high) { return Item { position: next, key: a } }
        b = @source.key_of(rows[1])
        if is_between(low, b, high) { return Item { position: next + 1, key: b } }
        c = @source.key_of(rows[2])
        if is_between(low, c, high) { return Item { position: next + 2, key: c } }
        d = @source.key_of(rows[3])
        if is_between(low, d, high) { return Item { position: next + 3, key: d } }
        next += 4
      }
    }

    for position in next..end {
      key = @key(position)
      if is_between(low, key, high) { return Item { position, key } }
    }

    none
  }

  fn sift(self, start: Int, end: Int, limit: K, is_highest: Bool, edit offsets: Offsets) -> Size {
    hint.no_inline()
    var done: Size = 0, count: Size = 0
    if not @is_turned {
      rows = @source.table[start..end]
      done = rows.size - rows.size % 4
      count = if is_highest {
        sift_fours(rows, edit offsets, row => @source.key_of(row) <= limit)
      } else {
        sift_fours(rows, edit offsets, row => limit <= @source.key_of(row))
      }
    }

    for offset in done..end - start {
      offsets[count] = u8(offset)
      count += Int(is_within(@key(start + offset), limit, is_highest))
    }

    count
  }
}

// Sifts all the rows but the last few, four at a time.
inline fn sift_fours<T>(rows: [T], edit offsets: Offsets, is_kept: fn(T) -> Bool) -> Size {
  require rows.size <= offsets.size

  var count = 0
  for at in 0..rows.size - 3 by 4 {
    invariant 0 <= count <= at

    offsets[count] = u8(at)
    count += Int(is_kept(rows[at]))
    offsets[count] = u8(at + 1)
    count += Int(is_kept(rows[at + 1]))
    offsets[count] = u8(at + 2)
    count += Int(is_kept(rows[at + 2]))
    offsets[count] = u8(at + 3)
    count += Int(is_kept(rows[at + 3]))
  }

  count
}

// What the workspace holds about the items that follow the one that the bookmark names.
type Contents = nothing | shortlist(Shortlist) | tournament(is_tie: Bool)

pub type Listing<T, K: Ordered + Key + Copy> {
  source: Source<T, K>,
  pub readonly layout: Layout,
  pub readonly bookmark: Bookmark,
  contents: Contents = :nothing,
}

pub fn Listing.new(
  table: [T],
  take key_of: fn(T) -> K,
  workspace_bytes: Size,
  direction: Direction,
) -> Listing<T, K> {
  Listing {
    source: Source { table, key_of },
    layout: Layout.choose(table.size, workspace_bytes),
    bookmark: Bookmark.start(direction),
  }
}

pub fn Listing.resume(edit self, bookmark: Bookmark) fails OutsideTable {
  if not bookmark.is_within(@source.table.size) { fail OutsideTable {} }
  if bookmark != @bookmark { @contents = :nothing }
  @bookmark = bookmark
}

pub fn Listing.seek(edit self, edit workspace: [u8], key: K) {
  view = View { source: @source, direction: @bookmark.direction, is_turned: @bookmark.is_turned }

  // This comes before every item that ties with it.
  bound = Item { position: -1, key }
  @contents = draw_up(view, @layout, edit workspace, bound)
  found = if edit @contents is :shortlist(list) {
    list.pop(view, workspace, bound)
  } else {
    search.first_after(view, bound)
  }

  @bookmark.gap = if found is some(position) { :before(view.mirror(position)) } else { :end }
}

// Returns the next item's index. Nothing else may change the workspace between calls.
pub fn Listing.next(edit self, edit workspace: [u8]) -> Size? {
  claim @bookmark.direction == old @bookmark.direction
  claim @bookmark.is_turned == old @bookmark.is_turned
  claim if result is some(index) { @bookmark.gap == :after(index) } else { @bookmark.gap == :end }

  // Each item is strictly after the one before it, so none is repeated. This holds whatever is in
  // the workspace.
  tested claim if old @bookmark.gap is :after(last) and result is some(index) {
    @is_in_order(last, index)
  }

  view = View { source: @source, direction: @bookmark.direction, is_turned: @bookmark.is_turned }
  found = match @bookmark.gap {
    :start => search.first(view)
    :after(last) => follow(view, @layout, edit @contents, edit workspace, view.mirror(last))
    :before(index) => view.mirror(index)
    :end => none
  }

  next = found.map(position => Size(view.mirror(position)))
  @bookmark.gap = if next is some(index) { :after(index) } else { :end }
  next
}

// Returns the position that follows `last`.
inline fn follow<S: Keys>(
  keys: S,
  layout: Layout,
  edit contents: Contents,
  edit workspace: [u8],
  last: Size,
) -> Size? {
  winner = if contents is :tournament(is_tie) {
    tournament.advance(keys, layout, edit workspace, Winner { position: last, is_tie })
  } else {
    bound = item_at(keys, last)
    if contents is :nothing { contents = draw_up(keys, layout, edit workspace, bound) }
    if edit contents is :shortlist(list) and list.pop(keys, workspace, bound) is some(next) {
      return next
    }

    tournament.build(keys, layout, edit workspace, last)
  }

  Winner { position, is_tie } = try winner
  contents = :tournament(is_tie)
  position
}

// Puts a shortlist in the workspace, if that pays. It takes no more room than the tournament would.
fn draw_up<S: Keys>(keys: S, layout: Layout, edit workspace: [u8], last: Item<S.Key>) -> Contents {
  if not shortlist.is_worthwhile(keys.size(), layout.bytes()) { return :nothing }
  :shortlist(shortlist.fill(keys, edit workspace, last) else return :nothing)
}

// Whether two items of the table may be yielded in this order.
spec fn Listing.is_in_order(self, first: Int, second: Int) -> Bool {
  if not (0 <= first < @source.table.size and 0 <= second < @source.table.size) { return false }
  a = @source.key_of(@source.table[first])
  b = @source.key_of(@source.table[second])
  if a == b {
    if @bookmark.is_turned { first > second } else { first < second }
  } else {
    if @bookmark.direction == :forward { a < b } else { a > b }
  }
}
