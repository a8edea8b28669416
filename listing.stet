// The state of one pass through a table, apart from its workspace.

import ./bookmark { Bookmark, Direction }
import ./filter { Everything, Filter }
import ./layout { Buckets, Layout, divides }
import ./order {
  faces_alike, is_ahead, is_at_key, is_at_row, is_before, is_log, is_row, is_step, rows_behind,
  rows_in,
}
import ./rows
import ./search { Item, Keys, is_next, is_real, item_at, item_of }
import ./shortlist { Shortlist }
import ./standings { rank, ranks_are_in_order }
import ./tournament { Winner }
import ./view { Source, View, reads }
import ./walk { Walk, is_walkable }

part proofs/listing

// The bookmark names an item past the end of the table, so it's damaged or from another table.
pub data OutsideTable {}

OutsideTable is Shown {
  fn text(self) -> Text { "the bookmark names an item that isn't in the table" }
}

// What the workspace holds about the items that follow the one that the bookmark names. After
// `gave_up` it holds nothing either, but a pass for a shortlist has been tried. A walk needs no
// workspace, and nor do `ties`, which are at the next positions, up to and including `until`.
type Contents =
  | nothing
  | gave_up
  | ties(until: Size)
  | shortlist(Shortlist)
  | tournament(is_tie: Bool)
  | walk(Walk)

// A log that has no filter is walked. The table can't change, so a listing only decides that once.
type Method = undecided | walking | sorting

pub type Listing<T, K: Ordered + Key + Copy, F: Filter<T>> {
  pub readonly source: Source<T, K>,
  pub readonly filter: F,
  buckets: Buckets,
  pub readonly bookmark: Bookmark,
  contents: Contents = :nothing,
  method: Method = :undecided,

  // No more items than this are still to come. `must terminate` can't rest on a proof about the
  // order, so this is what shows that a loop over the items ends.
  pub readonly max_left: Size,
}
  claim divides(@source.table.size, @buckets.size, @buckets.count)
  claim @bookmark.is_within(@source.table.size)
  claim count_ahead(@source, @filter, @bookmark) <= @max_left
  claim @method.suits(@source, @filter) and @method.allows(@contents, @source.table.size)

pub fn Listing.new(
  table: [T],
  take key_of: fn(T) -> K,
  workspace_bytes: Size,
  direction: Direction,
  take filter: F,
) -> Listing<T, K, F> {
  claim identical(result.source, Source { table, key_of })
    and identical(result.filter, filter)
    and result.bookmark == Bookmark.start(direction)
  claim result.layout() == Layout.choose(table.size, workspace_bytes)
  claim result.is_fresh() and result.layout().used_bytes() <= workspace_bytes

  chosen = Layout.choose(table.size, workspace_bytes)
  Listing {
    source: Source { table, key_of },
    filter,
    buckets: Buckets { size: chosen.bucket_size, count: chosen.buckets },
    bookmark: Bookmark.start(direction),
    max_left: table.size,
  }
}

pub inline fn Listing.layout(self) -> Layout { @buckets.layout(@source.table.size) }

pub fn Listing.resume(edit self, bookmark: Bookmark) fails OutsideTable {
  claim fails == not bookmark.is_within(@source.table.size)
  claim if fails or bookmark == old @bookmark {
    identical(self, old self)
  } else {
    @is_fresh() and @bookmark == bookmark
  }

  claim @has_same_table(old self)

  if not bookmark.is_within(@source.table.size) { fail OutsideTable {} }
  if bookmark == @bookmark { return }
  @contents = :nothing
  @max_left = @source.table.size
  @bookmark = bookmark
}

// Nothing else may change the workspace between this and the calls of `next`.
internal fn Listing.seek(edit self, edit workspace: [u8], key: K) {
  proved require @layout().used_bytes() <= workspace.size
  claim @is_using(workspace)
    and @has_same_table(old self)
    and @layout().has_all_changes(old workspace, workspace)
  claim is_at_key(@source, @bookmark, key) and faces_alike(@bookmark, old @bookmark)

  @max_left = @source.table.size

  // A shortlist has only rows, and the bookmark has to name the first item of all.
  if not @filter.passes_everything() {
    @contents = :nothing
    @bookmark = place_at_key(@source, @bookmark, key)
    return
  }

  keys = View(@source, @filter, @bookmark)

  // This comes before every item that ties with it.
  bound = Item { position: -1, key }
  @contents = draw_up(keys, @layout(), edit workspace, bound)
  found = if edit @contents is :shortlist(list) {
    list.pop(keys, workspace, bound)
  } else {
    search.first_after(keys, bound)
  }

  // Another pass would most likely give up too, but a page of ties needs none.
  if @contents is :gave_up and found is some(first) and shortlist.is_filled_by_ties(keys, first) {
    @contents = :ties(first + shortlist.capacity)
  }

  @bookmark.gap = keys.gap_before(found)
  proof workspace_is_left_ready(self, workspace, keys, @layout(), found)
  proof seeking(@source, @filter, @bookmark, key, found)
}

// Returns the place that a seek moves to, without a workspace.
internal fn place_at_key<T, K: Ordered + Copy>(
  source: Source<T, K>,
  place: Bookmark,
  key: K,
) -> Bookmark {
  claim is_at_key(source, result, key)
    and faces_alike(result, place)
    and result.is_within(source.table.size)

  filter = Everything {}
  keys = View(source, filter, place)
  found = search.first_after(keys, Item { position: -1, key })
  var moved = place
  moved.gap = keys.gap_before(found)
  proof seeking(source, filter, moved, key, found)
  moved
}

internal fn Listing.jump(edit self, row: Size) {
  claim @is_fresh() and @has_same_table(old self)
  claim is_at_row(@source, @filter, @bookmark, row) and faces_alike(@bookmark, old @bookmark)

  @contents = :nothing
  @max_left = @source.table.size
  @bookmark = place_at_row(@source, @filter, @bookmark, row)
}

// Returns the place that a jump moves to.
internal fn place_at_row<T, K: Ordered + Copy, F: Filter<T>>(
  source: Source<T, K>,
  filter: F,
  place: Bookmark,
  row: Size,
) -> Bookmark {
  claim is_at_row(source, filter, result, row)
    and faces_alike(result, place)
    and result.is_within(source.table.size)

  keys = View(source, filter, place)
  found = rows.find(keys, row)
  var moved = place
  moved.gap = keys.gap_before(found)
  proof jumping(source, filter, moved, row, found)
  moved
}

internal fn count_rows<T, F: Filter<T>>(table: [T], filter: F) -> Size {
  claim result == rows_in(table, filter)

  table.count(item => filter.passes(item))
}

internal fn count_behind<T, K: Ordered + Copy, F: Filter<T>>(
  source: Source<T, K>,
  filter: F,
  place: Bookmark,
) -> Size {
  proved require place.is_within(source.table.size)
  claim result == rows_behind(source, filter, place)

  keys = View(source, filter, place)
  last = match place.gap {
    :start => return 0
    :after(index) => item_at(keys, keys.mirror(index))
    :before(index) => rows.just_before(keys, keys.mirror(index))
    :end => return count_rows(source.table, filter)
  }

  proof numbering(source, filter, place, last)
  rows.count_passed(keys, last)
}

// Returns the next row's index. Nothing else may change the workspace between calls.
internal fn Listing.next(edit self, edit workspace: [u8]) -> Size? {
  proved require @is_using(workspace)
  claim @is_using(workspace)
    and @has_same_table(old self)
    and @layout().has_all_changes(old workspace, workspace)
  claim is_step(@source, @filter, old @bookmark, result, @bookmark)
  claim result is none or @max_left < old @max_left
  claim if is_walked(@source, @filter) { reads() + @reserve() <= (old self).reserve() + 5 }

  spec (from, layout) = (@bookmark, @layout())
  keys = View(@source, @filter, @bookmark)
  var found = match @bookmark.gap {
    :start => begin(keys, edit @method, edit @contents)
    :before(index) if keys.is_row(keys.mirror(index)) => keys.mirror(index)
    :after(last) | :before(last) => {
      proof workspace_is_ready(self, workspace, keys, @layout(), keys.mirror(last))
      if edit @contents is :walk(steps) {
        steps.next(keys, keys.mirror(last))
      } else {
        follow(keys, @layout(), edit @method, edit @contents, edit workspace, keys.mirror(last))
      }
    }
    :end => none
  }

  // A walk and ties take the filter's word that every item passes, and it may be wrong.
  if @contents is :walk(_) | :ties(_) and found is some(position) and keys.leaves_out(position) {
    (@method, @contents) = (:sorting, :nothing)
    found = search.first_after(keys, item_at(keys, position))
  }

  next = found.map(position => Size(keys.mirror(position)))
  @bookmark.gap = if next is some(index) { :after(index) } else { :end }
  proof stepping(@source, @filter, from, found, next, @bookmark)
  if next is not none { @max_left -= 1 }
  proof workspace_is_left_ready(self, workspace, keys, layout, found)
  next
}

// Returns the first row's position.
fn begin<T, K: Ordered + Copy, F: Filter<T>>(
  keys: View<T, K, F>,
  edit method: Method,
  edit contents: Contents,
) -> Size? {
  proved require method.suits(keys.source, keys.filter) and contents is :nothing
  claim method.suits(keys.source, keys.filter) and method.allows(contents, keys.size())
  claim if is_walked(keys.source, keys.filter) {
    reads() + contents.reserve(keys.size()) <= 2 * keys.size()
  }

  claim search.is_first(keys, result)
  claim if result is some(first) {
    contents is :nothing or (contents is :walk(steps) and steps.is_after(keys, first))
  }

  method.decide(keys)
  if method == :sorting { return search.first(keys) }

  var steps = Walk.from_start(keys.size(), keys.is_opposite())
  first = steps.next(keys, -1)
  contents = :walk(steps)
  first
}

inline fn Method.decide<T, K: Ordered + Copy, F: Filter<T>>(edit self, keys: View<T, K, F>) {
  proved require @suits(keys.source, keys.filter)
  claim @suits(keys.source, keys.filter) and self != :undecided
  claim if old self == :undecided {
    reads() <= keys.size()
  } else {
    reads() == 0 and self == old self
  }

  claim if self == :walking { is_walkable(keys, keys.is_opposite()) }

  if self != :undecided { return }
  self = if keys.filter.passes_everything() and keys.is_log() { :walking } else { :sorting }
}

// Returns the position that follows `last`, when no walk is under way.
inline fn follow<T, K: Ordered + Copy, F: Filter<T>>(
  keys: View<T, K, F>,
  layout: Layout,
  edit method: Method,
  edit contents: Contents,
  edit workspace: [u8],
  last: Size,
) -> Size? {
  proved require last < keys.size() == layout.items and layout.used_bytes() <= workspace.size
  proved require holds(keys, layout, contents, workspace, last) and contents is not :walk(_)
  proved require method.suits(keys.source, keys.filter) and method.allows(contents, keys.size())
  claim method.suits(keys.source, keys.filter) and method.allows(contents, keys.size())
  claim if is_walked(keys.source, keys.filter) {
    reads() + contents.reserve(keys.size()) <= (old contents).reserve(keys.size()) + 5
  }

  claim search.has_key(keys, last)
    and is_next(keys, item_of(keys, last), result)
    and layout.has_all_changes(old workspace, workspace)
  claim if result is some(next) { holds(keys, layout, contents, workspace, next) }

  winner = if contents is :tournament(is_tie) {
    tournament.advance(keys, layout, edit workspace, Winner { position: last, is_tie })
  } else {
    // What a seek has found is used up first, since it's cheaper than deciding.
    if take_listed(keys, edit contents, workspace, last) is some(next) { return next }

    method.decide(keys)
    if method == :walking {
      var steps = Walk.from_item(keys, last, keys.is_opposite())
      next = steps.next(keys, last)
      contents = :walk(steps)
      return next
    }

    if contents is :nothing {
      contents = draw_up(keys, layout, edit workspace, item_at(keys, last))
      if take_listed(keys, edit contents, workspace, last) is some(next) { return next }
    }

    tournament.build(keys, layout, edit workspace, last)
  }

  Winner { position, is_tie } = try winner
  contents = :tournament(is_tie)
  position
}

// Returns the position that follows `last`, if it has been found already.
inline fn take_listed<S: Keys>(
  keys: S,
  edit contents: Contents,
  workspace: [u8],
  last: Size,
) -> Size? {
  proved require last < keys.size()
  proved require if contents is :shortlist(list) {
    search.has_key(keys, last) and list.is_after(keys, workspace, item_of(keys, last))
  }

  proved require if contents is :ties(until) { has_ties(keys, last, until) }

  if edit contents is :shortlist(list) { return list.pop(keys, workspace, item_at(keys, last)) }
  :ties(until) = contents else return none
  if last >= until { return none }
  last + 1
}

// Puts a shortlist in the workspace, if that pays. It takes no more room than the tournament would.
fn draw_up<S: Keys>(keys: S, layout: Layout, edit workspace: [u8], last: Item<S.Key>) -> Contents {
  proved require layout.used_bytes() <= workspace.size
    and (last.position == -1 or is_real(keys, last))
  claim result is not :tournament(_) and layout.has_all_changes(old workspace, workspace)
  claim if result is :shortlist(list) {
    workspace.size >= 8
      and list.is_after(keys, workspace, last)
      and if list.positions.is_empty() { is_next(keys, last, none) }
  }

  if not shortlist.is_worthwhile(keys.size(), layout.bytes()) { return :nothing }
  :shortlist(shortlist.fill(keys, edit workspace, last) else return :gave_up)
}

spec fn Method.suits<T, K: Ordered + Copy, F: Filter<T>>(
  self,
  source: Source<T, K>,
  filter: F,
) -> Bool {
  self == :undecided or (self == :walking) == is_walked(source, filter)
}

spec fn Method.allows(self, contents: Contents, items: Int) -> Bool {
  match contents {
    :tournament(_) => self == :sorting
    :walk(steps) => self == :walking and steps.reserve() <= items
    else => true
  }
}

internal spec fn is_walked<T, K: Ordered + Copy, F: Filter<T>>(
  source: Source<T, K>,
  filter: F,
) -> Bool {
  filter.passes_everything() and is_log(source)
}

// The rest of a log takes at most five reads for each item, and this many more.
internal spec fn Listing.reserve(self) -> Int {
  claim 0 <= result <= 2 * @source.table.size

  @contents.reserve(@source.table.size)
}

spec fn Contents.reserve(self, items: Int) -> Int {
  if self is :walk(steps) { steps.reserve() } else { 2 * items }
}

internal spec fn Listing.has_same_table(self, other: Listing<T, K, F>) -> Bool {
  identical(@source, other.source)
    and identical(@filter, other.filter)
    and @buckets == other.buckets
}

// Whether it needs nothing that's in the workspace.
internal spec fn Listing.is_fresh(self) -> Bool { @contents is :nothing }

// Whether the workspace is large enough, and is as this listing's last call left it.
internal spec fn Listing.is_using(self, workspace: [u8]) -> Bool {
  opaque

  claim if result { @layout().used_bytes() <= workspace.size }
  claim if @is_fresh() and @layout().used_bytes() <= workspace.size { result }

  keys = view_from(@source, @filter, @bookmark)
  @layout().used_bytes() <= workspace.size and match @bookmark.gap {
    :start => @contents is :nothing
    :after(last) => holds(keys, @layout(), @contents, workspace, keys.mirror(last))
    :before(next) => @contents is not :tournament(_)
      and holds(keys, @layout(), @contents, workspace, keys.mirror(next))
    :end => true
  }
}

// Whether the workspace has what `contents` says, about the items that follow a position.
spec fn holds<S: Keys>(
  keys: S,
  layout: Layout,
  contents: Contents,
  workspace: [u8],
  last: Int,
) -> Bool {
  opaque

  claim if contents is :nothing | :gave_up { result }
  claim if contents is :walk(steps) { result == steps.is_after(keys, last) }

  match contents {
    :nothing | :gave_up => true
    :ties(until) => has_ties(keys, last, until)
    :shortlist(list) => search.has_key(keys, last)
      and workspace.size >= 8
      and list.is_after(keys, workspace, item_of(keys, last))
    :tournament(_) => tournament.is_won_by(keys, layout, workspace, last)
    :walk(steps) => steps.is_after(keys, last)
  }
}
