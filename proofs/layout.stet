part of layout

proof fn shifting_halves(number: Size, count: Int) {
  require 0 <= count <= 60
  claim number >> (count + 1) == (number >> count) / 2
  claim (number >> count == 0) == (count >= u64(number).bit_width())
}

// The formulas for a level agree with the steps from one to the next.
proof fn formulas_hold(layout: Layout, level: Int) {
  require 0 <= level <= layout.levels
  decreases level
  claim layout.level(level).last_side == (layout.buckets - 1) >> level
  claim layout.level(level).part_size == ((layout.bucket_size - 1) >> (level + 2)) + 1
  claim layout.level(level).width == level + min(level + 2, u64(layout.bucket_size - 1).bit_width())
  claim if level == 0 {
    layout.level(0).side_size == layout.bucket_size and layout.level(0).first_bit == 0
  }

  claim if level == 0 {
    every bucket: Size { side_at(bucket, 0) == bucket }
  }

  if level > 0 {
    formulas_hold(layout, level - 1)
    shifting_halves(layout.buckets - 1, level - 1)
    shifting_halves(layout.bucket_size - 1, level + 1)
  }
}

// The sides cover the table, and the matches so far take less than a word for each bucket.
proof fn sides_cover(layout: Layout, level: Int) {
  require 0 <= level
  decreases level

  spec here = layout.level(level)
  claim here.last_side * here.side_size < max(layout.items, 1)
  claim max(layout.items, 1) <= (here.last_side + 1) * here.side_size

  if level > 0 { sides_cover(layout, level - 1) }
}

// A match has enough bits to name any part of a side, and none to spare.
proof fn parts_cover(layout: Layout, level: Int) {
  require 0 <= level
  decreases level

  spec here = layout.level(level)
  claim here.side_size <= here.part_size * pow2(here.width)
  claim (here.part_size - 1) * pow2(here.width) < here.side_size
  claim pow2(here.width) < 2 * here.side_size

  if level > 0 {
    parts_cover(layout, level - 1)
    below = layout.level(level - 1)
    parts = pow2(below.width)
    prove pow2(below.width + 1) == 2 * parts and pow2(below.width + 2) == 4 * parts
  }
}

proof fn level_is_bounded(layout: Layout, level: Int) {
  require 0 <= level <= layout.levels

  spec here = layout.level(level)
  claim (here.last_side == 0) == (level == layout.levels)
  claim if level < layout.levels {
    here.width <= bits.max_width and here.side_size < layout.items
  }

  claim here.part_size <= 1 << 56

  formulas_hold(layout, level)
  if level < layout.levels {
    sides_cover(layout, level)
    parts_cover(layout, level)
    pow2_is_shift(57)
  }
}

proof fn bits_are_bounded(layout: Layout, level: Int) {
  require 0 <= level <= layout.levels
  decreases level
  claim layout.level(level).first_bit + 56 * layout.level(level).last_side <= 56 * layout.buckets

  if level > 0 {
    bits_are_bounded(layout, level - 1)
    level_is_bounded(layout, level - 1)
  }
}

internal proof fn level_is_sound(layout: Layout, level: Int) {
  require 0 <= level <= layout.levels

  spec here = layout.level(level)
  claim (here.last_side == 0) == (level == layout.levels)
  claim if level < layout.levels {
    here.width <= bits.max_width and here.side_size < layout.items
  }

  claim here.first_bit < 1 << 62 and here.part_size <= 1 << 56
  claim layout.level(level + 1) == here.above()

  level_is_bounded(layout, level)
  bits_are_bounded(layout, level)
}

internal proof fn rung_is_inside(rung: Rung) {
  require rung.is_valid()
  decreases rung.level
  claim if rung.bucket == rung.layout.buckets - 1 {
    rung.side() == rung.layout.level(rung.level).last_side
  }

  claim if rung.level == 0 {
    rung.side() == rung.bucket and side_at(rung.bucket + 1, 0) == rung.bucket + 1
  }

  claim 0 <= rung.side() <= rung.layout.level(rung.level).last_side
  claim (rung.layout.level(rung.level).last_side == 0) == (rung.level == rung.layout.levels)

  level_is_sound(rung.layout, rung.level)
  if rung.level > 0 { rung_is_inside(Rung { ..rung, level: rung.level - 1 }) }
}

internal proof fn rung_goes_up(rung: Rung) {
  require rung.is_valid(), rung.layout.level(rung.level).last_side > 0

  spec here = rung.layout.level(rung.level)
  claim rung.above().is_valid() and rung.above().side() == rung.side() / 2
  claim rung.layout.level(rung.level + 1) == here.above() and here.above().first_bit < 1 << 62
  claim here.width <= bits.max_width and here.side_size < 1 << 56

  level_is_sound(rung.layout, rung.level)
}

proof fn rival_is_neighbor(side: Size) { claim side ^ 1 == rival_of(side) }

internal proof fn side_has_edges(layout: Layout, level: Int, side: Int) {
  require 0 <= level <= layout.levels, 0 <= side <= layout.level(level).last_side

  spec size = layout.level(level).side_size
  claim layout.edge(level, side) == side * size and 0 <= side * size < max(layout.items, 1)
  claim layout.edge(level, side + 1) == min(side * size + size, layout.items)
  claim if side == layout.level(level).last_side {
    layout.edge(level, side + 1) == layout.items and layout.edge(level, side + 2) == layout.items
  }

  claim level == layout.levels or size < layout.items
  claim if level == 0 {
    size == layout.bucket_size and layout.level(0).last_side == layout.buckets - 1
  }

  claim layout.level(level).part_size <= 1 << 56

  sides_cover(layout, level)
  level_is_sound(layout, level)
}

// A side is two sides of the level below.
internal proof fn sides_join(layout: Layout, level: Int, side: Int) {
  require 0 <= level
  claim layout.edge(level + 1, side) == layout.edge(level, 2 * side)
}

internal proof fn edges_rise(layout: Layout, level: Int, a: Int, b: Int) {
  require a <= b
  claim layout.edge(level, a) <= layout.edge(level, b)
}

proof fn low_bits_find_position(position: Size, start: Size, width: bits.Width) {
  require start <= position, position - start < 1 << width, width <= bits.max_width
  claim bits.low(position, width) < 1 << width
  claim bits.low(bits.low(position, width) - start, width) == position - start
}

// The part that's named for a position does have it.
internal proof fn part_has_position(layout: Layout, level: Int, side: Int, position: Int) {
  require layout.has_match(level, side),
    layout.edge(level, side) <= position < layout.edge(level, side + 1)

  spec part = layout.part_of(level, side, position)
  claim 0 <= part < 1 << layout.level(level).width and layout.level(level).width <= bits.max_width
  claim layout.edge(level, side) <= layout.part_start(level, side, part) <= position
  claim position < layout.part_end(level, side, part)
  claim 0 <= side * layout.level(level).side_size <= position < layout.items

  here = layout.level(level)
  side_has_edges(layout, level, side)
  level_is_sound(layout, level)
  parts_cover(layout, level)
  pow2_is_shift(here.width)
  unfold layout.part_start(level, side, part)
  if here.part_size == 1 {
    low_bits_find_position(position, side * here.side_size, here.width)
  }
}

internal proof fn levels_are_in_order(layout: Layout, lower: Int, higher: Int) {
  require 0 <= lower <= higher
  decreases higher
  claim layout.level(lower).first_bit <= layout.level(higher).first_bit

  if lower < higher { levels_are_in_order(layout, lower, higher - 1) }
}

// A match's bits are among its level's, and so inside the layout's bytes.
internal proof fn match_has_room(layout: Layout, level: Int, side: Int) {
  require layout.has_match(level, side)

  spec here = layout.level(level)
  claim here.first_bit <= layout.match_bit(level, side) and here.width <= bits.max_width
  claim layout.match_bit(level, side) + here.width <= layout.level(level + 1).first_bit
  claim layout.level(level + 1).first_bit <= min(8 * layout.used_bytes(), 1 << 62)
  claim here.width > 0 or layout.match_bit(level, side) == 0

  level_is_sound(layout, level)
  levels_are_in_order(layout, level + 1, layout.levels)
}

// No two matches share a bit.
proof fn matches_are_apart(layout: Layout, level: Int, side: Int, higher: Int, other: Int) {
  require layout.has_match(level, side), layout.has_match(higher, other)
  require level < higher or (level == higher and side / 2 < other / 2)
  claim layout.match_bit(level, side) + layout.level(level).width <= layout.match_bit(higher, other)
}

internal proof fn other_match_is_kept(rung: Rung, a: [u8], b: [u8], level: Int, side: Int) {
  require rung.has_match(), rung.layout.has_match(level, side)
  require bits.agree_outside(a, b, rung.first_bit(), rung.first_bit() + rung.width())
  require level != rung.level or side / 2 != rung.side() / 2
  claim rung.layout.stored(a, level, side) == rung.layout.stored(b, level, side)

  layout = rung.layout
  if level < rung.level or (level == rung.level and side < rung.side()) {
    matches_are_apart(layout, level, side, rung.level, rung.side())
  }
}

// Only the layout's own bytes matter.
internal proof fn match_is_copied(layout: Layout, a: [u8], b: [u8], level: Int, side: Int) {
  require layout.has_match(level, side), bits.agree_below(a, b, 8 * layout.used_bytes())
  claim layout.stored(a, level, side) == layout.stored(b, level, side)

  match_has_room(layout, level, side)
}

// Once two buckets are on the same side, they stay together.
internal proof fn routes_merge(a: Int, b: Int, level: Int, higher: Int) {
  require 0 <= level <= higher, side_at(a, level) == side_at(b, level)
  decreases higher
  claim side_at(a, higher) == side_at(b, higher)

  if level < higher { routes_merge(a, b, level, higher - 1) }
}

internal proof fn route_has_position(layout: Layout, position: Int, level: Int) {
  require 0 <= position < layout.items, 0 <= level <= layout.levels
  decreases level

  spec rung = Rung { ..layout.rung_of(position), level }
  claim rung.is_valid() and rung.has_position(position)

  if level > 0 {
    route_has_position(layout, position, level - 1)
    sides_join(layout, level - 1, rung.side())
    sides_join(layout, level - 1, rung.side() + 1)
  }
}

internal proof fn one_side_has_position(layout: Layout, position: Int, level: Int, side: Int) {
  require 0 <= position < layout.items, 0 <= level <= layout.levels

  spec own = side_at(layout.rung_of(position).bucket, level)
  claim (layout.edge(level, side) <= position < layout.edge(level, side + 1)) == (side == own)

  route_has_position(layout, position, level)
}

proof fn low_bits_swap(part: Size, start: Size, challenger: Size, width: bits.Width) {
  require part < 1 << width, width <= bits.max_width

  spec rival = start + bits.low(part - start, width)
  claim part ^ bits.low(challenger ^ rival, width) == bits.low(challenger, width)
  claim part ^ bits.low(challenger ^ challenger, width) == part
}

// Where a part is one item, flipping the bits in which the challenger and the winner differ leaves
// the loser's.
internal proof fn swapping_positions(rung: Rung, workspace: [u8], challenger: Int, winner: Int) {
  require rung.has_match(),
    rung.layout.level(rung.level).part_size == 1,
    0 <= challenger < rung.layout.items

  spec part = rung.stored(workspace)

  require winner == challenger or winner == rung.layout.part_start(rung.level, rung.rival(), part)

  claim part ^ bits.low(challenger ^ winner, rung.width())
    == if winner == challenger {
      part
    } else {
      rung.layout.part_of(rung.level, rung.side(), challenger)
    }

  (layout, level) = (rung.layout, rung.level)
  match_has_room(layout, level, rung.side())
  side_has_edges(layout, level, rung.rival())
  pow2_is_shift(rung.width())
  unfold layout.stored(workspace, level, rung.side())
  low_bits_swap(part, rung.rival() * layout.level(level).side_size, challenger, rung.width())
}
