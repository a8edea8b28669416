// What a layout means, in words for proofs: which items a side and a part have, and which bits a
// match has.

part of layout

// What all the sides and matches of one level have in common.
internal spec data Level {
  last_side: Int,
  side_size: Int,
  part_size: Int,
  width: Int,
  first_bit: Int,
}

internal spec fn Layout.level(self, number: Int) -> Level {
  opaque

  decreases number
  claim result.last_side >= 0 and result.side_size >= 1 and result.part_size >= 1
  claim result.width >= 0 and result.first_bit >= 0

  if number <= 0 {
    return Level {
      last_side: @buckets - 1,
      side_size: @bucket_size,
      part_size: (@bucket_size - 1) / 4 + 1,
      width: min(@bucket_size - 1, 2),
      first_bit: 0,
    }
  }

  @level(number - 1).above()
}

spec fn Level.above(self) -> Level {
  Level {
    last_side: @last_side / 2,
    side_size: 2 * @side_size,
    part_size: @part_size - @part_size / 2,
    width: @width + if @part_size > 1 { 2 } else { 1 },
    first_bit: @first_bit + (@last_side + 1) / 2 * @width,
  }
}

// The matches' bits are all in this many bytes.
internal spec fn Layout.used_bytes(self) -> Int { (@level(@levels).first_bit + 7) / 8 }

internal spec fn Layout.fits_words(self, workspace: [u8]) -> Bool {
  workspace.size >= 8 and workspace.size >= @used_bytes()
}

// Where a side's items start, and those of the side before it end.
internal spec fn Layout.edge(self, level: Int, side: Int) -> Int {
  opaque

  min(side * @level(level).side_size, @items)
}

internal spec fn rival_of(side: Int) -> Int {
  if side % 2 == 0 { side + 1 } else { side - 1 }
}

internal spec fn Layout.has_match(self, level: Int, side: Int) -> Bool {
  last_side = @level(level).last_side
  0 <= level < @levels and 0 <= side <= last_side and rival_of(side) <= last_side
}

internal spec fn Layout.match_bit(self, level: Int, side: Int) -> Int {
  @level(level).first_bit + side / 2 * @level(level).width
}

// The number that's in the bits of a side's match.
internal spec fn Layout.stored(self, workspace: [u8], level: Int, side: Int) -> Int {
  opaque

  claim result >= 0

  number_at(workspace, @match_bit(level, side), @level(level).width)
}

internal spec fn Layout.part_of(self, level: Int, side: Int, position: Int) -> Int {
  opaque

  Level { side_size, part_size, width, .. } = @level(level)
  if part_size == 1 { bits.low(position, width) } else { (position - side * side_size) / part_size }
}

internal spec fn Layout.part_start(self, level: Int, side: Int, part: Int) -> Int {
  opaque

  Level { side_size, part_size, width, .. } = @level(level)
  start = side * side_size
  start + if part_size == 1 { bits.low(part - start, width) } else { part * part_size }
}

internal spec fn Layout.part_end(self, level: Int, side: Int, part: Int) -> Int {
  min(@part_start(level, side, part) + @level(level).part_size, @edge(level, side + 1))
}

// One level of the way up from a bucket to the top. It has a side, and may have a match.
internal data Rung { layout: Layout, bucket: Size, level: Int }

internal spec fn side_at(bucket: Int, level: Int) -> Int {
  opaque

  decreases level
  claim if bucket >= 0 { 0 <= result <= bucket }

  if level <= 0 { bucket } else { side_at(bucket, level - 1) / 2 }
}

internal spec fn Rung.is_valid(self) -> Bool {
  @bucket < @layout.buckets and 0 <= @level <= @layout.levels
}

internal spec fn Rung.above(self) -> Rung { Rung { ..self, level: min(@level, 63) + 1 } }
internal spec fn Rung.side(self) -> Int { side_at(@bucket, @level) }
internal spec fn Rung.rival(self) -> Int { rival_of(@side()) }
internal spec fn Rung.has_match(self) -> Bool { @layout.has_match(@level, @side()) }
internal spec fn Rung.first_bit(self) -> Int { @layout.match_bit(@level, @side()) }
internal spec fn Rung.width(self) -> Int { @layout.level(@level).width }
internal spec fn Rung.start(self) -> Int { @layout.edge(@level, @side()) }
internal spec fn Rung.end(self) -> Int { @layout.edge(@level, @side() + 1) }
internal spec fn Rung.has_position(self, position: Int) -> Bool { @start() <= position < @end() }

internal spec fn Rung.has_field(self, field: bits.Field, workspace_bytes: Int) -> Bool {
  field.is_in(workspace_bytes) and field.first_bit() == @first_bit() and field.width == @width()
}

internal spec fn Rung.stored(self, workspace: [u8]) -> Int {
  @layout.stored(workspace, @level, @side())
}

// Whether a write has stayed in this rung's match.
internal spec fn Rung.has_only_change(self, before: [u8], after: [u8]) -> Bool {
  bits.agree_outside(before, after, @first_bit(), @first_bit() + @width())
}

// Whether every write has stayed in the layout's bytes.
internal spec fn Layout.has_all_changes(self, before: [u8], after: [u8]) -> Bool {
  bits.agree_outside(before, after, 0, 8 * @used_bytes())
}

// The foot of the route from a position's bucket.
internal spec fn Layout.rung_of(self, position: Int) -> Rung {
  Rung {
    layout: self,
    bucket: if 0 <= position < @items { position / @bucket_size } else { 0 },
    level: 0,
  }
}
