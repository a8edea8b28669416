// A listing's place, and the calls that move it or number it. This turns bookmarks into positions
// and back, and leaves finding the next row to finder.stet.

import ./bookmark { Bookmark, Direction }
import ./filter { Everything, Filter }
import ./finder { Finder, is_walked }
import ./layout { Buckets, Layout, divides }
import ./order {
  faces_alike, is_ahead, is_at_key, is_at_row, is_before, is_row, is_step, rows_behind, rows_in,
}
import ./rows
import ./search { Item, is_next, item_at, item_of }
import ./standings { rank, ranks_are_in_order }
import ./view { Source, View, reads }

part proofs/listing

// The bookmark names an item past the end of the table, so it's damaged or from another table.
pub data OutsideTable {}

OutsideTable is Shown {
  fn text(self) -> Text { "the bookmark names an item that isn't in the table" }
}

pub type Listing<T, K: Ordered + Key + Copy, F: Filter<T>> {
  pub readonly source: Source<T, K>,
  pub readonly filter: F,
  buckets: Buckets,
  pub readonly bookmark: Bookmark,
  finder: Finder,

  // No more items than this are still to come. `must terminate` can't rest on a proof about the
  // order, so this is what shows that a loop over the items ends.
  pub readonly max_left: Size,
}
  claim divides(@source.table.size, @buckets.size, @buckets.count)
  claim @bookmark.is_within(@source.table.size)
  claim count_ahead(@source, @filter, @bookmark) <= @max_left
  claim @finder.suits(@source, @filter)

pub fn Listing.new(
  table: [T],
  take key_of: fn(T) -> K,
  workspace_bytes: Size,
  direction: Direction,
  take filter: F,
) -> Listing<T, K, F> {
  claim identical(result.source, Source { table, key_of })
    and identical(result.filter, filter)
    and result.bookmark == Bookmark.start(direction)
  claim result.layout() == Layout.choose(table.size, workspace_bytes)
  claim result.is_fresh() and result.layout().used_bytes() <= workspace_bytes

  chosen = Layout.choose(table.size, workspace_bytes)
  Listing {
    source: Source { table, key_of },
    filter,
    buckets: Buckets { size: chosen.bucket_size, count: chosen.buckets },
    bookmark: Bookmark.start(direction),
    finder: Finder(),
    max_left: table.size,
  }
}

pub inline fn Listing.layout(self) -> Layout { @buckets.layout(@source.table.size) }

// Returns the next row's index. Nothing else may change the workspace between calls.
internal fn Listing.next(edit self, edit workspace: [u8]) -> Size? {
  proved require @is_using(workspace)
  claim @is_using(workspace)
    and @has_same_setup(old self)
    and @layout().has_all_changes(old workspace, workspace)
  claim is_step(@source, @filter, old @bookmark, result, @bookmark)
  claim result is none or @max_left < old @max_left
  claim if is_walked(@source, @filter) { reads() + @reserve() <= (old self).reserve() + 5 }

  spec (from, layout) = (@bookmark, @layout())
  keys = View(@source, @filter, @bookmark)
  found = match @bookmark.gap {
    :start => @finder.first(keys)
    :before(index) if keys.is_row(keys.mirror(index)) => keys.mirror(index)
    :after(last) | :before(last) => {
      proof workspace_is_ready(self, workspace, keys, @layout(), keys.mirror(last))
      @finder.next(keys, @buckets, edit workspace, keys.mirror(last))
    }
    :end => none
  }

  next = found.map(position => Size(keys.mirror(position)))
  @bookmark.gap = if next is some(index) { :after(index) } else { :end }
  proof stepping(@source, @filter, from, found, next, @bookmark)
  if next is not none { @max_left -= 1 }
  proof workspace_is_left_ready(self, workspace, keys, layout, found)
  next
}

pub fn Listing.resume(edit self, bookmark: Bookmark) fails OutsideTable {
  claim fails == not bookmark.is_within(@source.table.size)
  claim if fails or bookmark == old @bookmark {
    identical(self, old self)
  } else {
    @is_fresh() and @bookmark == bookmark
  }

  claim @has_same_setup(old self)

  if not bookmark.is_within(@source.table.size) { fail OutsideTable {} }
  if bookmark != @bookmark { @move_to(bookmark) }
}

// Nothing else may change the workspace between this and the calls of `next`.
internal fn Listing.seek(edit self, edit workspace: [u8], key: K) {
  proved require @layout().used_bytes() <= workspace.size
  claim @is_using(workspace)
    and @has_same_setup(old self)
    and @layout().has_all_changes(old workspace, workspace)
  claim is_at_key(@source, @bookmark, key) and faces_alike(@bookmark, old @bookmark)

  // The finder only finds rows, and the bookmark has to name the first item of all.
  if not @filter.passes_everything() {
    @move_to(place_at_key(@source, @bookmark, key))
    return
  }

  @move_to(@bookmark.with_gap(:start))
  keys = View(@source, @filter, @bookmark)
  found = @finder.seek(keys, @layout(), edit workspace, key)
  @bookmark.gap = keys.gap_before(found)
  proof workspace_is_left_ready(self, workspace, keys, @layout(), found)
  proof seeking(@source, @filter, @bookmark, key, found)
}

internal fn Listing.jump(edit self, row: Size) {
  claim @is_fresh() and @has_same_setup(old self)
  claim is_at_row(@source, @filter, @bookmark, row) and faces_alike(@bookmark, old @bookmark)

  @move_to(place_at_row(@source, @filter, @bookmark, row))
}

inline fn Listing.move_to(edit self, place: Bookmark) {
  proved require place.is_within(@source.table.size)

  @finder.reset()
  @max_left = @source.table.size
  @bookmark = place
}

// Returns the place that a seek moves to, without a workspace.
internal fn place_at_key<T, K: Ordered + Copy>(
  source: Source<T, K>,
  place: Bookmark,
  key: K,
) -> Bookmark {
  claim is_at_key(source, result, key)
    and faces_alike(result, place)
    and result.is_within(source.table.size)

  filter = Everything {}
  keys = View(source, filter, place)
  found = search.first_after(keys, Item { position: -1, key })
  moved = place.with_gap(keys.gap_before(found))
  proof seeking(source, filter, moved, key, found)
  moved
}

// Returns the place that a jump moves to.
internal fn place_at_row<T, K: Ordered + Copy, F: Filter<T>>(
  source: Source<T, K>,
  filter: F,
  place: Bookmark,
  row: Size,
) -> Bookmark {
  claim is_at_row(source, filter, result, row)
    and faces_alike(result, place)
    and result.is_within(source.table.size)

  keys = View(source, filter, place)
  found = rows.find(keys, row)
  moved = place.with_gap(keys.gap_before(found))
  proof jumping(source, filter, moved, row, found)
  moved
}

internal fn count_rows<T, F: Filter<T>>(table: [T], filter: F) -> Size {
  claim result == rows_in(table, filter)

  table.count(item => filter.passes(item))
}

internal fn count_behind<T, K: Ordered + Copy, F: Filter<T>>(
  source: Source<T, K>,
  filter: F,
  place: Bookmark,
) -> Size {
  proved require place.is_within(source.table.size)
  claim result == rows_behind(source, filter, place)

  keys = View(source, filter, place)
  last = match place.gap {
    :start => return 0
    :after(index) => item_at(keys, keys.mirror(index))
    :before(index) => rows.just_before(keys, keys.mirror(index))
    :end => return count_rows(source.table, filter)
  }

  proof numbering(source, filter, place, last)
  rows.count_passed(keys, last)
}

// The rest of a log takes at most five reads for each item, and this many more.
internal spec fn Listing.reserve(self) -> Int {
  claim 0 <= result <= 2 * @source.table.size

  @finder.reserve(@source.table.size)
}

// Whether all that's fixed when a listing is made is the same: its table, key, filter and layout.
internal spec fn Listing.has_same_setup(self, other: Listing<T, K, F>) -> Bool {
  identical(@source, other.source)
    and identical(@filter, other.filter)
    and @buckets == other.buckets
}

// Whether it needs nothing that's in the workspace.
internal spec fn Listing.is_fresh(self) -> Bool { @finder.is_fresh() }

// Whether the workspace is large enough, and is as this listing's last call left it.
internal spec fn Listing.is_using(self, workspace: [u8]) -> Bool {
  opaque

  claim if result { @layout().used_bytes() <= workspace.size }
  claim if @is_fresh() and @layout().used_bytes() <= workspace.size { result }

  keys = view_from(@source, @filter, @bookmark)
  @layout().used_bytes() <= workspace.size and match @bookmark.gap {
    :start => @finder.is_fresh()
    :after(last) => @finder.is_after(keys, @layout(), workspace, keys.mirror(last))
    :before(next) => not @finder.has_tournament()
      and @finder.is_after(keys, @layout(), workspace, keys.mirror(next))
    :end => true
  }
}
