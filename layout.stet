// Decides how a table is divided into buckets, and where their tournament goes in a workspace.
//
// A match at level 0 is between two buckets, and each level above has sides twice as large. A match
// doesn't store its loser's position, but only which part of the losing side has it. Going up a
// level halves the number of matches and the size of a part, so both costs add up to a constant: a
// bucket takes about 4 bits, and all the parts on a path to the top come to half a bucket.

pub type Layout {
  pub readonly items: Size,
  pub readonly bucket_size: Size,  // The last bucket may be smaller.
  pub readonly buckets: Size,
  pub readonly levels: Int,
} where bucket_size >= 1, buckets >= 1, 0 <= levels <= 56

// Returns the layout with the smallest buckets that a binary search finds room for.
pub fn Layout.choose(items: Size, workspace_bytes: Size) -> Layout {
  claim result.items == items
  claim result.bytes() <= workspace_bytes

  // A single bucket has no matches, so it always fits.
  var best = with_bucket_size(items, max(items, 1)), too_small = 0
  while too_small + 1 < best.bucket_size {
    layout = with_bucket_size(items, (too_small + best.bucket_size) / 2)
    if layout.bytes() <= workspace_bytes { best = layout } else { too_small = layout.bucket_size }
  }

  best
}

fn with_bucket_size(items: Size, bucket_size: Size) -> Layout {
  require bucket_size >= 1

  buckets = max(items.ceil_div(bucket_size), 1)
  Layout { items, bucket_size, buckets, levels: u64(buckets - 1).bit_width() }
}

// How much of the workspace is used.
pub fn Layout.bytes(self) -> Int { @first_bit(@levels).ceil_div(8) }

// The most keys that are read to yield an item, once the tournament has been built.
pub fn Layout.max_reads_per_item(self) -> Int {
  var reads: Int = @bucket_size
  for level in 0..@levels { reads += @part_size(level) }
  reads
}

// Where a level's matches begin in the workspace. The levels are packed from 0 upward.
internal fn Layout.first_bit(self, level: Int) -> Int {
  var bits = 0
  for below in 0..level { bits += @matches(below) * @width(below) }
  bits
}

// If a level has an odd number of sides, the last goes up without a match.
internal fn Layout.matches(self, level: Int) -> Int { (((@buckets - 1) >> level) + 1) / 2 }

// How many items one side of a match covers, unless the table ends first.
internal fn Layout.side_size(self, level: Int) -> Int { @bucket_size << level }

// A part is a quarter of a bucket at level 0, an eighth at level 1, and so on down to one item.
internal fn Layout.part_size(self, level: Int) -> Int { ((@bucket_size - 1) >> (level + 2)) + 1 }

// How many bits it takes to name a part of a side.
internal fn Layout.width(self, level: Int) -> Int {
  level + min(level + 2, u64(@bucket_size - 1).bit_width())
}

// Which part of its side a position is in.
internal inline fn Layout.part_of(self, level: Int, side: Int, position: Int) -> Int {
  (position - side * @side_size(level)) / @part_size(level)
}

// Where a part starts and ends. It's empty if it starts past the end of the table.
internal inline fn Layout.part_range(self, level: Int, side: Int, part: Int) -> (Int, Int) {
  side_start = side * @side_size(level)
  start = side_start + part * @part_size(level)
  (start, min(start + @part_size(level), min(side_start + @side_size(level), @items)))
}

internal fn Layout.bucket_end(self, bucket: Int) -> Int { min((bucket + 1) * @bucket_size, @items) }
