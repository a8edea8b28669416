// Numbers that are packed into bytes with no padding, lowest bit first. They're read and written
// eight bytes at a time, so there have to be that many, which `as_words` sees to.

import cursor/low_bits { bit_at, number_at }

part proofs/bits

// A field of this width fits in a 64-bit word, wherever in a byte it begins.
pub const max_width = 56

pub type Width = Int where 0 <= it < 64

// Calls `use` with the bytes, or if there are fewer than eight, with a longer copy that's then
// copied back.
pub inline fn as_words<R: Plain>(edit bytes: [u8], use: fn(edit [u8]) -> R) -> R {
  if bytes.size >= 8 { return use(edit bytes) }

  var word = padded(bytes)
  answer = use(edit word)
  copy_back(edit bytes, word)
  answer
}

inline fn padded(bytes: [u8]) -> [u8; 8] {
  claim agree_below(bytes, result, 64)

  bytes.load_le64_padded().le_bytes()
}

inline fn copy_back(edit bytes: [u8], word: [u8; 8]) {
  require bytes.size <= 8
  claim agree_below(word, bytes, 8 * bytes.size)

  for i, edit byte in bytes { byte = word[i] }
}

// Where a number is: in the word that starts at byte `at`, and so far up it.
pub data Field { at: Size = 0, shift: Shift = 0, width: Shift = 0 }

pub type Shift = u8 where it < 64

pub spec fn Field.first_bit(self) -> Int { 8 * @at + @shift }
pub spec fn Field.end_bit(self) -> Int { @first_bit() + @width }
pub spec fn Field.is_in(self, size: Int) -> Bool { @at + 8 <= size and @shift + @width <= 64 }

// Whether there's room for a field in so many bytes.
pub spec fn has_room(size: Int, first_bit: Int, width: Int) -> Bool {
  8 <= size and 0 <= first_bit < 8 * size and width <= max_width and first_bit + width <= 8 * size
}

internal inline fn field(bytes: [u8], first_bit: Int, width: Width) -> Field {
  proved require has_room(bytes.size, first_bit, width)
  claim result.is_in(bytes.size) and result.first_bit() == first_bit and result.width == width

  // Near the end, the word starts earlier, so that no field needs a branch of its own.
  at = Size(min(first_bit >> 3, bytes.size - 8))
  Field { at, shift: Shift(first_bit - 8 * at), width: Shift(width) }
}

internal inline fn Field.load(self, bytes: [u8]) -> Int {
  proved require @is_in(bytes.size)
  claim result == number_at(bytes, @first_bit(), @width) and 0 <= result < 1 << @width

  proof word_has_number(bytes, self)
  Int((bytes.load_le64(@at) >> @shift) & mask(@width))
}

// Inverts those bits of the field that are set in the low bits of `change`.
internal inline fn Field.flip(self, edit bytes: [u8], change: Int) {
  proved require @is_in(bytes.size)
  claim is_flipped(old bytes, bytes, self, change)

  spec before = bytes
  bytes.store_le64(@at, bytes.load_le64(@at) ^ ((u64.wrap(change) & mask(@width)) <<% @shift))
  proof flipping_a_word(before, bytes, self, change)
}

internal inline fn load(bytes: [u8], first_bit: Int, width: Width) -> Int {
  proved require width == 0 or has_room(bytes.size, first_bit, width)
  claim result == number_at(bytes, first_bit, width)

  if width == 0 { 0 } else { field(bytes, first_bit, width).load(bytes) }
}

internal inline fn store(edit bytes: [u8], first_bit: Int, width: Width, value: Int) {
  require 0 <= value < 1 << width
  proved require width == 0 or has_room(bytes.size, first_bit, width)
  claim number_at(bytes, first_bit, width) == value
  claim agree_outside(old bytes, bytes, first_bit, first_bit + width)

  if width == 0 { return }
  target = field(bytes, first_bit, width)
  stored = target.load(bytes)
  proof flipping_the_difference(stored, value, width)
  target.flip(edit bytes, value ^ stored)
}

pub inline fn mask(width: Width) -> u64 { (u64(1) << width) - 1 }

// The low bits of a number.
pub spec fn low(number: Int, width: Int) -> Int {
  opaque

  claim 0 <= result < 1 << 63

  if 0 <= width < 64 { Int(u64.wrap(number) & ((u64(1) << width) - 1)) } else { 0 }
}

pub spec fn agree_below(a: [u8], b: [u8], end_bit: Int) -> Bool {
  every bit in 0..end_bit { bit_at(a, bit) == bit_at(b, bit) }
}

pub spec fn agree_outside(a: [u8], b: [u8], first_bit: Int, end_bit: Int) -> Bool {
  a.size == b.size and every bit in 0..8 * a.size {
    first_bit <= bit < end_bit or bit_at(a, bit) == bit_at(b, bit)
  }
}

pub spec fn is_flipped(before: [u8], after: [u8], field: Field, change: Int) -> Bool {
  was = number_at(before, field.first_bit(), field.width)
  number_at(after, field.first_bit(), field.width) == was ^ low(change, field.width)
    and agree_outside(before, after, field.first_bit(), field.end_bit())
}
