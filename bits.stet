// Numbers that are packed into bytes with no padding, lowest bit first.

// A field of this width fits in a 64-bit word, wherever in a byte it begins.
pub const max_width = 56

pub inline fn load(bytes: [u8], first_bit: Int, width: Int) -> Int {
  require 0 <= width <= max_width, 0 <= first_bit <= 8 * bytes.size - width

  word = bytes[first_bit >> 3..].load_le64_padded()
  Int((word >> (first_bit & 7)) & mask(width))
}

pub inline fn store(edit bytes: [u8], first_bit: Int, width: Int, value: Int) {
  require 0 <= width <= max_width, 0 <= first_bit <= 8 * bytes.size - width
  require 0 <= value < 1 << width

  edit rest = bytes[first_bit >> 3..]
  shift = first_bit & 7
  word = (rest.load_le64_padded() & ~(mask(width) << shift)) | (u64(value) << shift)
  if rest.size >= 8 {
    rest.store_le64(0, word)
  } else {
    for i in 0..rest.size { rest[i] = u8.wrap(word >> (8 * i)) }
  }
}

fn mask(width: Int) -> u64 {
  require 0 <= width <= max_width

  (u64(1) << width) - 1
}
