// Why more workspace never raises the limit on reads. Smaller buckets don't always lower it, since
// they may need another level, so this rests on which of them the search can choose.

part of layout

// What the search in `Layout.choose` ends with, from a size that's too small and one that fits.
spec fn searched(items: Size, bytes: Size, too_small: Size, best: Size) -> Int {
  require too_small < best <= max(items, 1)
  decreases best - too_small
  claim too_small < result <= best

  if too_small + 1 == best { return best }
  middle = (too_small + best) / 2
  if with_bucket_size(items, middle).used_bytes() <= bytes {
    searched(items, bytes, too_small, middle)
  } else {
    searched(items, bytes, middle, best)
  }
}

proof fn more_room_finds_smaller(items: Size, less: Size, more: Size, too_small: Size, best: Size) {
  require less <= more, too_small < best <= max(items, 1)
  decreases best - too_small
  claim searched(items, more, too_small, best) <= searched(items, less, too_small, best)

  if too_small + 1 < best {
    more_room_finds_smaller(items, less, more, too_small, (too_small + best) / 2)
    more_room_finds_smaller(items, less, more, (too_small + best) / 2, best)
  }
}

// A bucket, and a part at each of the first few levels.
spec fn Layout.reads_below(self, level: Int) -> Int {
  decreases level

  if level <= 0 { @bucket_size } else { @reads_below(level - 1) + @level(level - 1).part_size }
}

proof fn smaller_buckets_cost_less(small: Layout, large: Layout, level: Int) {
  require small.bucket_size <= large.bucket_size, 0 <= level
  decreases level

  spec a = small.level(level)
  spec b = large.level(level)
  claim a.part_size <= b.part_size and a.width <= b.width
  claim small.reads_below(level) - small.bucket_size <= large.reads_below(level) - large.bucket_size
  claim if small.buckets == large.buckets {
    a.last_side == b.last_side and a.first_bit <= b.first_bit
  }

  if level > 0 { smaller_buckets_cost_less(small, large, level - 1) }
}

// Parts halve, so those from one level up to another come to about twice the first.
proof fn higher_parts_are_few(layout: Layout, lower: Int, higher: Int) {
  require 0 <= lower <= higher
  decreases higher

  spec extra = layout.reads_below(higher) - layout.reads_below(lower)
  claim 0
    <= extra
    <= higher - lower + 2 * (layout.level(lower).part_size - layout.level(higher).part_size)

  if lower < higher { higher_parts_are_few(layout, lower, higher - 1) }
}

proof fn sizes_at(layout: Layout, level: Int) {
  require 0 <= level
  decreases level

  spec here = layout.level(level)
  claim here.side_size == layout.bucket_size * pow2(level)
  claim 4 * (here.part_size - 1) * pow2(level) < layout.bucket_size
  claim here.last_side * pow2(level) < layout.buckets

  if level > 0 {
    sizes_at(layout, level - 1)
    prove pow2(level) == 2 * pow2(level - 1)
  }
}

proof fn sides_grow(layout: Layout, lower: Int, higher: Int) {
  require 0 <= lower <= higher
  decreases higher
  claim layout.level(higher).side_size >= (higher - lower + 1) * layout.level(lower).side_size

  if lower < higher { sides_grow(layout, lower, higher - 1) }
}

// Whether its buckets are as small as so many of them can be.
spec fn Layout.is_tight(self) -> Bool { (@bucket_size - 1) * @buckets < max(@items, 1) }

// With as many buckets, smaller ones would have fitted too, so the search wouldn't have stopped.
proof fn chosen_is_tight(layout: Layout, bytes: Size) {
  require layout.used_bytes() <= bytes
  require layout.bucket_size == 1
    or with_bucket_size(layout.items, layout.bucket_size - 1).used_bytes() > bytes
  claim layout.is_tight()

  if not layout.is_tight() {
    smaller = with_bucket_size(layout.items, layout.bucket_size - 1)

    smaller_buckets_cost_less(smaller, layout, layout.levels)
  }
}

// Buckets that need more levels have shrunk by more than those levels' parts come to.
proof fn more_levels_pay(small: Layout, large: Layout) {
  require small.items == large.items, small.levels > large.levels, small.is_tight()

  spec saved = large.bucket_size - small.bucket_size
  claim saved > (small.levels - large.levels - 1) * small.bucket_size
  claim saved >= 4 * (small.level(large.levels).part_size - 1)

  (top, sides) = (large.levels, pow2(large.levels))
  level_is_sound(large, top)
  level_is_sound(small, top)
  level_is_sound(small, small.levels - 1)
  sides_cover(large, top)
  sizes_at(large, top)
  sizes_at(small, top)
  prove small.items <= large.bucket_size * sides

  sides_grow(small, top, small.levels - 1)

  mul_monotonic(1, small.level(top).last_side, sides)
  spare = 4 * (small.level(top).part_size - 1)
  if saved < spare { mul_monotonic(saved + 1, spare, sides) }
}

proof fn tight_layout_reads_less(small: Layout, large: Layout) {
  require small.items == large.items, small.bucket_size <= large.bucket_size, small.is_tight()
  claim small.reads_below(small.levels) <= large.reads_below(large.levels)

  smaller_buckets_cost_less(small, large, large.levels)
  if small.levels > large.levels {
    higher_parts_are_few(small, large.levels, small.levels)
    more_levels_pay(small, large)
    sizes_at(small, large.levels)
    more = small.levels - large.levels - 1
    if more >= 1 { mul_monotonic(1, more, small.bucket_size - 1) }
  }
}

internal proof fn more_room_never_reads_more(items: Size, less: Size, more: Size) {
  require less <= more
  claim Layout.choose(items, more).max_reads_per_item()
    <= Layout.choose(items, less).max_reads_per_item()

  more_room_finds_smaller(items, less, more, 0, max(items, 1))
  chosen_is_tight(Layout.choose(items, more), more)
  tight_layout_reads_less(Layout.choose(items, more), Layout.choose(items, less))
}
