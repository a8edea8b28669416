fn stored_and_loaded(edit bytes: [u8], first_bit: Int, width: Width, value: Int) -> Int {
  as_words(edit bytes, (edit words) => store(edit words, first_bit, width, value))
  as_words(edit bytes, (edit words) => load(words, first_bit, width))
}

test "a field that crosses a byte is stored lowest bit first" {
  var bytes = [u8(0xff), 0xff]
  expect stored_and_loaded(edit bytes, 6, 4, 0b0110) == 0b0110
  expect bytes == [0b10_111111, 0b111111_01]
}

test "every field reads back, and leaves its neighbors alone" {
  size = each(0, 1, 7, 8, 9, 17)
  before = List.filled_by(size, i => u8.wrap(i * 89 + 53))
  for width in 0..=min(max_width, 8 * size) {
    for first_bit in 0..=8 * size - width {
      // The plain version flips the field one bit at a time.
      var expected = copy before, value = 0
      for i in 0..width {
        bit = first_bit + i
        expected[bit / 8] ^= u8(1) << (bit % 8)
        value += Int((expected[bit / 8] >> (bit % 8)) & 1) << i
      }

      var bytes = copy before
      expect stored_and_loaded(edit bytes, first_bit, width, value) == value
      expect bytes == expected
    }
  }
}
