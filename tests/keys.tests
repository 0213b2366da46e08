// Keys and limits that make a profiler begin to sample within a few uses.

import random
import reuse { Hashed }

pub type SmallLimit = Int where 1 <= it <= 12

// A key whose hash the test chooses.
pub data Rigged { id: Int, hash_value: u64 }

pub Rigged is Hashed {
  fn hash(self) -> u64 { @hash_value }
}

// Draws the keys of `count` uses. Low ids return often, and higher ones keep arriving. They have to
// share the hashes from 0 to `highest_hash`.
pub fn draw_keys(count: Int, seed: u32, highest_hash: u8) -> List<Rigged> {
  var rng = random.new(seed)
  List.filled_by(count, at => {
    id = rng.below(1 + rng.below(2 + at / 2))
    Rigged { id, hash_value: u64(id % (1 + Int(highest_hash))) }
  })
}
