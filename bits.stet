// Numbers that are packed into bytes with no padding, lowest bit first. They're read and written
// eight bytes at a time, so there have to be that many, which `as_words` sees to.

// A field of this width fits in a 64-bit word, wherever in a byte it begins.
pub const max_width = 56

pub type Width = Int where 0 <= it < 64

// Calls `use` with the bytes, or if there are fewer than eight, with a longer copy that's then
// copied back.
pub inline fn as_words<R: Plain>(edit bytes: [u8], use: fn(edit [u8]) -> R) -> R {
  if bytes.size >= 8 { return use(edit bytes) }

  var word = bytes.load_le64_padded().le_bytes()
  answer = use(edit word)
  for i, edit byte in bytes { byte = word[i] }
  answer
}

// Where a number is: in the word that starts at byte `at`, and so far up it.
pub data Field { at: Size = 0, shift: Shift = 0, width: Shift = 0 }

pub type Shift = u8 where it < 64

pub inline fn field(bytes: [u8], first_bit: Int, width: Width) -> Field {
  // Near the end, the word starts earlier, so that no field needs a branch of its own.
  at = Size(min(first_bit >> 3, bytes.size - 8))
  shift = Shift(first_bit - 8 * at)
  if shift + width > 64 { panic("the field is past the end of the bytes") }
  Field { at, shift, width: Shift(width) }
}

pub inline fn Field.load(self, bytes: [u8]) -> Int {
  Int((bytes.load_le64(@at) >> @shift) & mask(@width))
}

// Inverts those bits of the field that are set in the low bits of `change`.
pub inline fn Field.flip(self, edit bytes: [u8], change: Int) {
  bytes.store_le64(@at, bytes.load_le64(@at) ^ ((u64.wrap(change) & mask(@width)) <<% @shift))
}

pub inline fn load(bytes: [u8], first_bit: Int, width: Width) -> Int {
  if width == 0 { 0 } else { field(bytes, first_bit, width).load(bytes) }
}

pub inline fn store(edit bytes: [u8], first_bit: Int, width: Width, value: Int) {
  require 0 <= value < 1 << width

  if width == 0 { return }
  place = field(bytes, first_bit, width)
  place.flip(edit bytes, value ^ place.load(bytes))
}

pub inline fn mask(width: Width) -> u64 { (u64(1) << width) - 1 }
