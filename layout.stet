// Decides how a table is divided into buckets, and where their tournament goes in a workspace.
//
// A match at level 0 is between two buckets, and each level above has sides twice as large. A match
// doesn't store its loser's position, but only which part of the losing side has it. Going up a
// level halves the number of matches and the size of a part, so both costs add up to a constant: a
// bucket takes about 4 bits, and all the parts on a path to the top come to half a bucket.

import cursor/low_bits { number_at }
import ./bits
import ./shortlist

part geometry, proofs/layout, proofs/tradeoff

pub type Layout {
  pub readonly items: Size,
  pub readonly bucket_size: Size,  // The last bucket may be smaller.
  pub readonly buckets: Size,
  pub readonly levels: Int,
} where bucket_size >= 1, buckets >= 1, 0 <= levels <= 56
  claim divides(@items, @bucket_size, @buckets)
  claim @levels == u64(@buckets - 1).bit_width()

// Whether the buckets cover the table, with none to spare.
internal spec fn divides(items: Int, bucket_size: Int, buckets: Int) -> Bool {
  (buckets - 1) * bucket_size < max(items, 1) <= buckets * bucket_size
    and bucket_size <= max(items, 1)
}

// Returns the layout with the smallest buckets that a binary search finds room for.
pub fn Layout.choose(items: Size, workspace_bytes: Size) -> Layout {
  claim result.items == items
  claim result.bytes() <= workspace_bytes and result.used_bytes() <= workspace_bytes

  // The workspace isn't wasted: buckets of one item fewer wouldn't fit.
  claim result.bucket_size == 1
    or with_bucket_size(items, result.bucket_size - 1).bytes() > workspace_bytes
  claim result.bucket_size == searched(items, workspace_bytes, 0, max(items, 1))

  // A single bucket has no matches, so it always fits.
  var best = with_bucket_size(items, max(items, 1)), too_small = 0
  while too_small + 1 < best.bucket_size {
    invariant best.items == items and 0 <= too_small < best.bucket_size
    invariant searched(items, workspace_bytes, too_small, best.bucket_size)
      == searched(items, workspace_bytes, 0, max(items, 1))

    layout = with_bucket_size(items, (too_small + best.bucket_size) / 2)
    if layout.bytes() <= workspace_bytes { best = layout } else { too_small = layout.bucket_size }
  }

  best
}

fn with_bucket_size(items: Size, bucket_size: Size) -> Layout {
  require bucket_size >= 1
  proved require bucket_size <= max(items, 1)
  claim result.items == items and result.bucket_size == bucket_size

  Buckets { size: bucket_size, count: max(items.ceil_div(bucket_size), 1) }.layout(items)
}

// The half of a layout that a reader keeps, since the rest is quick to work out again.
internal data Buckets { size: Size, count: Size } where size >= 1, count >= 1

internal inline fn Buckets.layout(self, items: Size) -> Layout {
  proved require divides(items, @size, @count)

  Layout { items, bucket_size: @size, buckets: @count, levels: u64(@count - 1).bit_width() }
}

// How much of the workspace is used.
pub fn Layout.bytes(self) -> Int {
  claim result == @used_bytes()

  @first_bit(@levels).ceil_div(8)
}

// The most keys that are read to yield an item, once the tournament has been built.
pub fn Layout.max_reads_per_item(self) -> Int {
  claim result == @reads_below(@levels)

  var reads: Int = @bucket_size
  for level in 0..@levels {
    invariant 0 <= reads <= (level + 1) * (1 << 56) and reads == @reads_below(level)

    proof formulas_hold(self, level)
    reads += @part_size(level)
  }

  reads
}

// The most keys that are read in all from a start, seek, resume or jump until the tournament has
// been built. It covers the items that are yielded meanwhile, and a seek, but not a jump.
pub fn Layout.max_reads_until_built(self) -> Int {
  // One pass shows that it isn't a log, one finds the first item, and the tournament takes two.
  4 * @items + 1 + shortlist.max_reads(@items)
}

// Where a level's matches begin in the workspace. The levels are packed from 0 upward.
internal fn Layout.first_bit(self, level: Int) -> Int {
  proved require 0 <= level <= @levels
  claim result == @level(level).first_bit

  var used = 0
  for below in 0..level {
    invariant used == @level(below).first_bit

    proof formulas_hold(self, below)
    proof level_is_sound(self, below)
    proof level_is_sound(self, below + 1)
    used += @matches(below) * @width(below)
  }

  used
}

// If a level has an odd number of sides, the last goes up without a match.
internal fn Layout.matches(self, level: Int) -> Int { (((@buckets - 1) >> level) + 1) / 2 }

// How many items one side of a match covers, unless the table ends first.
internal fn Layout.side_size(self, level: Int) -> Int { @bucket_size << level }

// A part is a quarter of a bucket at level 0, an eighth at level 1, and so on down to one item.
internal fn Layout.part_size(self, level: Int) -> Int { ((@bucket_size - 1) >> (level + 2)) + 1 }

// How many bits it takes to name a part of a side.
internal fn Layout.width(self, level: Int) -> Int {
  level + min(level + 2, u64(@bucket_size - 1).bit_width())
}

internal inline fn Layout.bucket_range(self, bucket: Int) -> (Int, Int) {
  proved require 0 <= bucket < @buckets
  claim result == (@edge(0, bucket), @edge(0, bucket + 1))
  claim 0 <= result.0 <= result.1 <= @items and (result.0 < result.1 or @items == 0)

  start = bucket * @bucket_size
  (start, min(start + @bucket_size, @items))
}

// A rung on the way up from a bucket to the top. It has what the methods above would give for its
// level, but steps from each level's numbers to the next, which is cheaper.
internal data Route {
  side: Size,  // The bucket's side, counted among all those of this level.
  last_side: Size,
  side_size: Int,
  part_size: Size,
  width: bits.Width,
  level_bit: Int,
  rung: ProofOnly<Rung>,
}

// Whether its numbers are the right ones for its rung.
internal spec fn Route.is_sound(self) -> Bool {
  level = @rung.layout.level(@rung.level)
  @rung.is_valid()
    and @side == @rung.side()
    and @last_side == level.last_side
    and @side_size == level.side_size
    and @part_size == level.part_size
    and @width == level.width
    and @level_bit == level.first_bit
}

internal spec fn Route.is_at_match(self) -> Bool { @is_sound() and @rung.has_match() }

internal inline fn Layout.route(self, bucket: Size) -> Route {
  proved require bucket < @buckets
  claim result.is_sound() and result.rung == Rung { layout: self, bucket, level: 0 }

  Route {
    side: bucket,
    last_side: @buckets - 1,
    side_size: @side_size(0),
    part_size: @part_size(0),
    width: @width(0),
    level_bit: 0,
    rung: proof_only(Rung { layout: self, bucket, level: 0 }),
  }
}

internal inline fn Route.go_up(edit self) {
  proved require @is_sound() and @last_side > 0
  claim @is_sound() and @rung == (old @rung).above() and @last_side < old @last_side

  proof rung_goes_up(@rung)
  @double_sides()
  @width += Int(@part_size > 1)
  @part_size -= @part_size >> 1
}

internal inline fn Route.go_up_exact(edit self) {
  proved require @is_sound() and @last_side > 0 and @part_size == 1
  claim @is_sound()
    and @rung == (old @rung).above()
    and @last_side < old @last_side
    and @part_size == 1

  proof rung_goes_up(@rung)
  @double_sides()
}

// This is all that changes once a part is one item.
inline fn Route.double_sides(edit self) {
  @level_bit += ((@last_side + 1) >> 1) * @width
  @width += 1
  @side_size += @side_size
  @side >>= 1
  @last_side >>= 1
  @rung = proof_only(@rung.above())
}

internal inline fn Route.is_at_top(self) -> Bool {
  claim result == (@last_side == 0)
  claim if @is_sound() { result == (@rung.level == @rung.layout.levels) }

  proof if @is_sound() { level_is_sound(@rung.layout, @rung.level) }
  @last_side == 0
}

internal inline fn Route.has_match(self) -> Bool {
  claim if @is_sound() { result == @rung.has_match() }

  proof if @is_sound() { rung_is_inside(@rung) }
  @side ^ 1 <= @last_side
}

internal inline fn Route.first_bit(self) -> Int {
  proved require @is_at_match()
  claim result == @rung.first_bit()
  claim @width <= bits.max_width
    and 0 <= result
    and result + @width <= 8 * @rung.layout.used_bytes()
  claim @width > 0 or result == 0

  proof match_has_room(@rung.layout, @rung.level, @side)
  @level_bit + (@side >> 1) * @width
}

inline fn Route.rival_start(self) -> Int {
  proved require @is_at_match()
  claim result == @rung.rival() * @side_size and 0 <= result < @rung.layout.items

  proof rival_is_neighbor(@side)
  proof side_has_edges(@rung.layout, @rung.level, @rung.rival())
  (@side ^ 1) * @side_size
}

internal inline fn Route.field(self, workspace: [u8]) -> bits.Field {
  proved require @is_at_match() and @rung.layout.fits_words(workspace)
  claim @rung.has_field(result, workspace.size)

  bits.field(workspace, @first_bit(), @width)
}

// Stores the part of this side that has a position.
internal inline fn Route.store(self, edit workspace: [u8], position: Int) {
  proved require @is_at_match()
    and @rung.has_position(position)
    and @rung.layout.fits_words(workspace)
  claim @rung.stored(workspace) == @rung.layout.part_of(@rung.level, @side, position)
  claim @rung.has_only_change(old workspace, workspace)

  bits.store(edit workspace, @first_bit(), @width, @part_of(position))
}

// Names the part of this side that has a position. Where a part is one item, that's by the low bits
// of the position, which mean the same on either side of the match.
internal inline fn Route.part_of(self, position: Int) -> Int {
  proved require @is_at_match() and @rung.has_position(position)
  claim result == @rung.layout.part_of(@rung.level, @side, position) and 0 <= result < 1 << @width

  proof part_has_position(@rung.layout, @rung.level, @side, position)
  if @part_size == 1 { return Int(u64(position) & bits.mask(@width)) }
  (position - @side * @side_size) / @part_size
}

// Where a part of the other side starts and ends, in a table of so many items.
internal inline fn Route.rival_range(self, part: Int, items: Size) -> (Int, Int) {
  proved require @is_at_match() and @part_size > 1 and items == @rung.layout.items
  proved require 0 <= part and @rung.layout.part_start(@rung.level, @rung.rival(), part) < items
  claim result.0 == @rung.layout.part_start(@rung.level, @rung.rival(), part)
  claim result.1 == @rung.layout.part_end(@rung.level, @rung.rival(), part)

  start = @rival_start() + part * @part_size
  (start, min(start + @part_size, min(@rival_start() + @side_size, items)))
}

// The position on the other side that has these low bits.
internal inline fn Route.rival_at(self, part: Int) -> Int {
  proved require @is_at_match() and @part_size == 1 and 0 <= part
  claim result == @rung.layout.part_start(@rung.level, @rung.rival(), part)

  proof match_has_room(@rung.layout, @rung.level, @side)
  proof unfold @rung.layout.part_start(@rung.level, @rung.rival(), part)
  proof unfold bits.low(part - @rival_start(), @width)
  @rival_start() + Int(u64.wrap(part -% @rival_start()) & bits.mask(@width))
}
