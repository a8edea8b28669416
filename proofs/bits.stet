part of bits

proof fn word_has_number(bytes: [u8], field: Field) {
  require field.is_in(bytes.size)
  claim number_at(bytes, field.first_bit(), field.width)
    == (bytes.load_le64(field.at) >> field.shift) & mask(field.width)

  low_bits.field_is_number(bytes.load_le64(field.at), bytes, 8 * field.at, field.shift, field.width)
}

spec fn flipped(word: u64, field: Field, change: Int) -> u64 {
  word ^ ((u64.wrap(change) & mask(field.width)) <<% field.shift)
}

proof fn flipping_changes_the_field(word: u64, change: u64, shift: Shift, width: Shift) {
  require shift + width <= 64
  claim ((word ^ ((change & mask(width)) <<% shift)) >> shift) & mask(width)
    == ((word >> shift) & mask(width)) ^ (change & mask(width)) by bits
}

proof fn flipping_a_word(before: [u8], after: [u8], field: Field, change: Int) {
  require field.is_in(before.size), after.size == before.size
  require has_le64(after, field.at, flipped(before.load_le64(field.at), field, change))
  require every i in 0..before.size { field.at <= i < field.at + 8 or after[i] == before[i] }
  claim number_at(after, field.first_bit(), field.width)
    == number_at(before, field.first_bit(), field.width) ^ low(change, field.width)
  claim agree_outside(before, after, field.first_bit(), field.end_bit())

  word = before.load_le64(field.at)
  stored = flipped(word, field, change)
  low_bits.load_matches(before, field.at)
  low_bits.stored_word_matches(stored, after, field.at)
  word_has_number(before, field)
  low_bits.field_is_number(stored, after, 8 * field.at, field.shift, field.width)
  flipping_changes_the_field(word, u64.wrap(change), field.shift, field.width)
}

internal proof fn flipping_the_difference(stored: Int, value: Int, width: Width) {
  require 0 <= stored < 1 << width, 0 <= value < 1 << width
  claim stored ^ low(value ^ stored, width) == value and value ^ stored == stored ^ value
}

// A write to one field leaves the numbers in the others alone.
internal proof fn other_field_is_kept(a: [u8], b: [u8], start: Int, end: Int, at: Int, width: Int) {
  require agree_outside(a, b, start, end), 0 <= at, at + width <= start or end <= at
  claim number_at(a, at, width) == number_at(b, at, width)
}

internal proof fn lower_field_is_kept(a: [u8], b: [u8], end: Int, at: Int, width: Int) {
  require agree_below(a, b, end), 0 <= at, at + width <= end
  claim number_at(a, at, width) == number_at(b, at, width)
}

internal proof fn later_bytes_are_kept(a: [u8], b: [u8], used: Int) {
  require agree_outside(a, b, 0, 8 * used), 0 <= used <= a.size
  claim a[used..] == b[used..]

  prove every i in used..a.size { a[i] == b[i] } by {
    other_field_is_kept(a, b, 0, 8 * used, 8 * i, 8)
  }
}
