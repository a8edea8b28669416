// Finds the row that follows a given one, in the cheapest way that the table and the workspace
// allow.
//
// A log that has no filter is walked. Any other table's first page comes from a shortlist, if
// there's room for one, and the rest from a tournament. What a seek has found is used up before
// any of that is decided, since deciding can take a pass over the table.

import ./filter { Filter }
import ./layout { Buckets, Layout, divides }
import ./order { is_log }
import ./search { Item, Keys, has_key, has_row, is_next, is_real, item_at, item_of }
import ./shortlist { Shortlist }
import ./tournament { Winner }
import ./view { Source, View, reads }
import ./walk { Walk, is_walkable }

// Where the next row comes from. Only a shortlist and a tournament keep anything in the workspace.
type Stage =
  | fresh
  | ties(until: Size)  // It's at the next position, unless that's beyond `until`.
  | shortlist(Shortlist)
  | tournament(is_tie: Bool)
  | walk(Walk)

// `can_walk` is none until it has been asked. The table can't change, so a reset keeps the answer.
internal type Finder { stage: Stage, can_walk: Bool? }

internal inline fn Finder.new() -> Finder { Finder { stage: :fresh, can_walk: none } }

// Forgets what has been found, so that it can go on from anywhere.
internal inline fn Finder.reset(edit self) { @stage = :fresh }

// Returns the first row's position.
internal inline fn Finder.first<T, K: Ordered + Copy, F: Filter<T>>(
  edit self,
  keys: View<T, K, F>,
) -> Size? {
  proved require @suits(keys.source, keys.filter) and @is_fresh()
  claim @suits(keys.source, keys.filter)
  claim if is_walked(keys.source, keys.filter) {
    reads() + @reserve(keys.size()) <= 2 * keys.size()
  }

  claim search.is_first(keys, result)
  claim if result is some(first) {
    @is_fresh() or (@stage is :walk(steps) and steps.is_after(keys, first))
  }

  if not @decide_to_walk(keys) { return search.first(keys) }
  @walk_on(keys, Walk.from_start(keys.size(), keys.is_opposite()), -1)
}

// Returns the position of the row that follows `last`. It takes the buckets, since working out the
// layout would add about a tenth to a walk's step.
internal inline fn Finder.next<T, K: Ordered + Copy, F: Filter<T>>(
  edit self,
  keys: View<T, K, F>,
  buckets: Buckets,
  edit workspace: [u8],
  last: Size,
) -> Size? {
  proved require last < keys.size() and divides(keys.size(), buckets.size, buckets.count)
  spec layout = buckets.layout(keys.size())
  proved require layout.used_bytes() <= workspace.size
  proved require @suits(keys.source, keys.filter) and @is_after(keys, layout, workspace, last)
  claim @suits(keys.source, keys.filter)
  claim if is_walked(keys.source, keys.filter) {
    reads() + @reserve(keys.size()) <= (old self).reserve(keys.size()) + 5
  }

  claim has_key(keys, last)
    and is_next(keys, item_of(keys, last), result)
    and layout.has_all_changes(old workspace, workspace)
  claim if result is some(next) { @is_after(keys, layout, workspace, next) }

  match @stage {
    :walk(steps) => @walk_on(keys, steps, last)
    :tournament(is_tie) => {
      winner = Winner { position: last, is_tie }
      @keep_winner(tournament.advance(keys, buckets.layout(keys.size()), edit workspace, winner))
    }
    :ties(until) if last < until => @confirm(keys, last + 1)
    :fresh | :ties(_) | :shortlist(_) => @take_listed(keys, workspace, last)
      else @begin_stage(keys, buckets.layout(keys.size()), edit workspace, last)
  }
}

// Moves on from a stage that has nothing left to give, and returns the new one's first position.
inline fn Finder.begin_stage<T, K: Ordered + Copy, F: Filter<T>>(
  edit self,
  keys: View<T, K, F>,
  layout: Layout,
  edit workspace: [u8],
  last: Size,
) -> Size? {
  if @decide_to_walk(keys) {
    return @walk_on(keys, Walk.from_item(keys, last, keys.is_opposite()), last)
  }

  // Each start, seek, resume or jump gets only one pass for a shortlist.
  if @stage is :fresh {
    @stage = draw_up(keys, layout, edit workspace, item_at(keys, last))
    if @take_listed(keys, workspace, last) is some(next) { return next }
  }

  @keep_winner(tournament.build(keys, layout, edit workspace, last))
}

// Returns the position of the first row whose key doesn't come before this one. If it can, the same
// pass finds the rest of a page.
internal inline fn Finder.seek<T, K: Ordered + Copy, F: Filter<T>>(
  edit self,
  keys: View<T, K, F>,
  layout: Layout,
  edit workspace: [u8],
  key: K,
) -> Size? {
  // This comes before every item that ties with it.
  bound = Item { position: -1, key }
  @stage = draw_up(keys, layout, edit workspace, bound)
  found = if edit @stage is :shortlist(list) {
    list.pop(keys, workspace, bound)
  } else {
    search.first_after(keys, bound)
  }

  // Another pass would most likely give up too, but a page of ties needs none.
  if @stage is :ties(_) and found is some(first) and shortlist.is_filled_by_ties(keys, first) {
    @stage = :ties(first + shortlist.capacity)
  }

  found
}

// Puts a shortlist in the workspace, if that pays. It takes no more room than the tournament would.
// A pass that gives up leaves a run of ties that has run out, so that it isn't made again.
fn draw_up<S: Keys>(keys: S, layout: Layout, edit workspace: [u8], last: Item<S.Key>) -> Stage {
  proved require layout.used_bytes() <= workspace.size
    and (last.position == -1 or is_real(keys, last))
  claim result is not :tournament(_) and layout.has_all_changes(old workspace, workspace)
  claim if result is :shortlist(list) {
    workspace.size >= 8
      and list.is_after(keys, workspace, last)
      and if list.positions.is_empty() { is_next(keys, last, none) }
  }

  if not shortlist.is_worthwhile(keys.size(), layout.bytes()) { return :fresh }
  :shortlist(shortlist.fill(keys, edit workspace, last) else return :ties(until: 0))
}

// Returns the position that follows `last`, if a shortlist has it.
inline fn Finder.take_listed<S: Keys>(edit self, keys: S, workspace: [u8], last: Size) -> Size? {
  proved require last < keys.size()
  proved require if @stage is :shortlist(list) {
    has_key(keys, last) and list.is_after(keys, workspace, item_of(keys, last))
  }

  if edit @stage is :shortlist(list) {
    list.pop(keys, workspace, item_at(keys, last))
  } else {
    none
  }
}

inline fn Finder.keep_winner(edit self, winner: Winner?) -> Size? {
  Winner { position, is_tie } = try winner
  @stage = :tournament(is_tie)
  position
}

inline fn Finder.decide_to_walk<T, K: Ordered + Copy, F: Filter<T>>(
  edit self,
  keys: View<T, K, F>,
) -> Bool {
  proved require @suits(keys.source, keys.filter)
  claim result == is_walked(keys.source, keys.filter) and @can_walk == result
  claim reads() <= if old @can_walk is none { keys.size() } else { 0 }
  claim if result { is_walkable(keys, keys.is_opposite()) }

  answer = @can_walk else (keys.filter.passes_everything() and keys.is_log())
  @can_walk = answer
  answer
}

// Takes a walk's next step, and keeps the walk for the one after.
inline fn Finder.walk_on<T, K: Ordered + Copy, F: Filter<T>>(
  edit self,
  keys: View<T, K, F>,
  take steps: Walk,
  last: Int,
) -> Size? {
  next = steps.next(keys, last)
  @stage = :walk(steps)
  @confirm(keys, try next)
}

// A walk and ties take the filter's word that every item passes. This returns the position that
// they found if it's a row. Otherwise it searches for the next row, and the rest will be sorted.
inline fn Finder.confirm<T, K: Ordered + Copy, F: Filter<T>>(
  edit self,
  keys: View<T, K, F>,
  position: Size,
) -> Size? {
  if not keys.leaves_out(position) { return position }
  self = Finder { stage: :fresh, can_walk: false }
  search.first_after(keys, item_at(keys, position))
}

internal spec fn is_walked<T, K: Ordered + Copy, F: Filter<T>>(
  source: Source<T, K>,
  filter: F,
) -> Bool {
  filter.passes_everything() and is_log(source)
}

// Whether what it has decided is right for this table and filter.
internal spec fn Finder.suits<T, K: Ordered + Copy, F: Filter<T>>(
  self,
  source: Source<T, K>,
  filter: F,
) -> Bool {
  // `is_log` says nothing of a table's only item, but deciding has read its key.
  if @can_walk == true and source.table.size == 1 and not order.has_key(source, 0) { return false }
  (@can_walk is none or @can_walk == is_walked(source, filter)) and match @stage {
    :tournament(_) => @can_walk == false
    :walk(steps) => @can_walk == true and steps.reserve() <= source.table.size
    :fresh | :ties(_) | :shortlist(_) => true
  }
}

// The rest of a log takes at most five reads for each item, and this many more.
internal spec fn Finder.reserve(self, items: Int) -> Int {
  if @stage is :walk(steps) { steps.reserve() } else { 2 * items }
}

// Whether it needs nothing that's in the workspace.
internal spec fn Finder.is_fresh(self) -> Bool { @stage is :fresh }

internal spec fn Finder.has_tournament(self) -> Bool { @stage is :tournament(_) }

// Whether it's ready, with this workspace, to find the row that follows a position.
internal spec fn Finder.is_after<S: Keys>(
  self,
  keys: S,
  layout: Layout,
  workspace: [u8],
  last: Int,
) -> Bool {
  @stage.is_after(keys, layout, workspace, last)
}

spec fn Stage.is_after<S: Keys>(self, keys: S, layout: Layout, workspace: [u8], last: Int) -> Bool {
  opaque

  claim if self is :fresh or (self is :ties(until) and until <= last) { result }
  claim if self is :walk(steps) { result == steps.is_after(keys, last) }

  match self {
    :fresh => true
    :ties(until) => has_ties(keys, last, until)
    :shortlist(list) => has_key(keys, last)
      and workspace.size >= 8
      and list.is_after(keys, workspace, item_of(keys, last))
    :tournament(_) => tournament.is_won_by(keys, layout, workspace, last)
    :walk(steps) => steps.is_after(keys, last)
  }
}

// Whether the items from just after one position up to another are rows that tie with it.
spec fn has_ties<S: Keys>(keys: S, last: Int, until: Int) -> Bool {
  every at in last + 1..=until { shortlist.repeats_key(keys, at) and has_row(keys, at) }
}
