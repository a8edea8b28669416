// Decides how a table is divided into buckets, and where their tournament goes in a workspace.
//
// A match at level 0 is between two buckets, and each level above has sides twice as large. A match
// doesn't store its loser's position, but only which part of the losing side has it. Going up a
// level halves the number of matches and the size of a part, so both costs add up to a constant: a
// bucket takes about 4 bits, and all the parts on a path to the top come to half a bucket.

import ./bits

pub type Layout {
  pub readonly items: Size,
  pub readonly bucket_size: Size,  // The last bucket may be smaller.
  pub readonly buckets: Size,
  pub readonly levels: Int,
} where bucket_size >= 1, buckets >= 1, 0 <= levels <= 56

// Returns the layout with the smallest buckets that a binary search finds room for.
pub fn Layout.choose(items: Size, workspace_bytes: Size) -> Layout {
  claim result.items == items
  claim result.bytes() <= workspace_bytes

  // A single bucket has no matches, so it always fits.
  var best = with_bucket_size(items, max(items, 1)), too_small = 0
  while too_small + 1 < best.bucket_size {
    layout = with_bucket_size(items, (too_small + best.bucket_size) / 2)
    if layout.bytes() <= workspace_bytes { best = layout } else { too_small = layout.bucket_size }
  }

  best
}

fn with_bucket_size(items: Size, bucket_size: Size) -> Layout {
  require bucket_size >= 1

  Buckets { size: bucket_size, count: max(items.ceil_div(bucket_size), 1) }.layout(items)
}

// The half of a layout that a reader keeps, since the rest is quick to work out again.
internal data Buckets { size: Size, count: Size } where size >= 1, count >= 1

internal inline fn Buckets.layout(self, items: Size) -> Layout {
  Layout { items, bucket_size: @size, buckets: @count, levels: u64(@count - 1).bit_width() }
}

// How much of the workspace is used.
pub fn Layout.bytes(self) -> Int { @first_bit(@levels).ceil_div(8) }

// The most keys that are read to yield an item, once the tournament has been built.
pub fn Layout.max_reads_per_item(self) -> Int {
  var reads: Int = @bucket_size
  for level in 0..@levels { reads += @part_size(level) }
  reads
}

// Where a level's matches begin in the workspace. The levels are packed from 0 upward.
internal fn Layout.first_bit(self, level: Int) -> Int {
  var bits = 0
  for below in 0..level { bits += @matches(below) * @width(below) }
  bits
}

// If a level has an odd number of sides, the last goes up without a match.
internal fn Layout.matches(self, level: Int) -> Int { (((@buckets - 1) >> level) + 1) / 2 }

// How many items one side of a match covers, unless the table ends first.
internal fn Layout.side_size(self, level: Int) -> Int { @bucket_size << level }

// A part is a quarter of a bucket at level 0, an eighth at level 1, and so on down to one item.
internal fn Layout.part_size(self, level: Int) -> Int { ((@bucket_size - 1) >> (level + 2)) + 1 }

// How many bits it takes to name a part of a side.
internal fn Layout.width(self, level: Int) -> Int {
  level + min(level + 2, u64(@bucket_size - 1).bit_width())
}

internal inline fn Layout.bucket_range(self, bucket: Int) -> (Int, Int) {
  start = bucket * @bucket_size
  (start, min(start + @bucket_size, @items))
}

// A place on the way up from a bucket to the top. It has what the methods above would give for its
// level, but steps from each level's numbers to the next, which is cheaper.
internal data Route {
  side: Size,  // The bucket's side, counted among all those of this level.
  last_side: Size,
  side_size: Int,
  part_size: Size,
  width: bits.Width,
  level_bit: Int,
}

internal inline fn Layout.route(self, bucket: Size) -> Route {
  Route {
    side: bucket,
    last_side: @buckets - 1,
    side_size: @side_size(0),
    part_size: @part_size(0),
    width: @width(0),
    level_bit: 0,
  }
}

internal inline fn Route.go_up(edit self) {
  @go_up_exact()
  @width += Int(@part_size > 1)
  @part_size -= @part_size >> 1
}

// This is all that changes once a part is one item.
internal inline fn Route.go_up_exact(edit self) {
  @level_bit += ((@last_side + 1) >> 1) * @width
  @width += 1
  @side_size += @side_size
  @side >>= 1
  @last_side >>= 1
}

internal inline fn Route.is_at_top(self) -> Bool { @last_side == 0 }
internal inline fn Route.has_match(self) -> Bool { @side ^ 1 <= @last_side }
internal inline fn Route.first_bit(self) -> Int { @level_bit + (@side >> 1) * @width }
internal inline fn Route.rival_start(self) -> Int { (@side ^ 1) * @side_size }

internal inline fn Route.field(self, workspace: [u8]) -> bits.Field {
  bits.field(workspace, @first_bit(), @width)
}

// Names the part of this side that has a position. Where a part is one item, that's by the low bits
// of the position, which mean the same on either side of the match.
internal inline fn Route.part_of(self, position: Int) -> Int {
  if @part_size == 1 { return Int(u64(position) & bits.mask(@width)) }
  (position - @side * @side_size) / @part_size
}

// Where a part of the other side starts and ends, in a table of so many items.
internal inline fn Route.rival_range(self, part: Int, items: Size) -> (Int, Int) {
  start = @rival_start() + part * @part_size
  (start, min(start + @part_size, min(@rival_start() + @side_size, items)))
}

// The position on the other side that has these low bits.
internal inline fn Route.rival_at(self, low_bits: Int) -> Int {
  @rival_start() + Int(u64.wrap(low_bits -% @rival_start()) & bits.mask(@width))
}
