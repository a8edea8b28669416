// The tables of keys that the tests and meter/ share.

import random

pub type Shape =
  | shuffled  // Hardly any keys tie.
  | thousand_keys
  | sixteen_keys
  | four_keys
  | pairs  // There are about two items for each key.
  | all_equal
  | rising
  | falling
  | zigzag
  | short_runs
  | long_runs

pub fn table_of(shape: Shape, size: Size) -> List<Int> {
  var rng = random.new(size)
  draw_table(shape, size, edit rng)
}

pub fn draw_table(shape: Shape, size: Size, edit rng: random.Rng) -> List<Int> {
  List.filled_by(size, i => match shape {
    :shuffled => rng.below(1 << 20)
    :thousand_keys => rng.below(1000)
    :sixteen_keys => rng.below(16)
    :four_keys => rng.below(4)
    :pairs => rng.below(max(size / 2, 1))
    :all_equal => 7
    :rising => i
    :falling => -i
    :zigzag => if i % 2 == 0 { i } else { -i }
    :short_runs => i / 3
    :long_runs => i / 12
  })
}

// The first outputs of the common SplitMix64 generator.
pub fn split_mix(seed: u64, size: Size) -> List<u64> {
  List.filled_by(size, i => split_mix_hash(seed +% u64(i + 1) *% 0x9e37_79b9_7f4a_7c15))
}

pub fn split_mix_hash(state: u64) -> u64 {
  var bits = (state ^ (state >> 30)) *% 0xbf58_476d_1ce4_e5b9
  bits = (bits ^ (bits >> 27)) *% 0x94d0_49bb_1331_11eb
  bits ^ (bits >> 31)
}
