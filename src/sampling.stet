// Chooses which keys to follow, by comparing their hashes with a cutoff.

import splitmix
import xxh

// A key's type says how to hash it. Equal keys must have equal hashes, and different keys seldom
// should. The hash needn't look random, since it's scrambled before it's used.
pub trait Hashed { hash(self) -> u64 uses nothing }

pub Int is Hashed {
  fn hash(self) -> u64 { u64.wrap(self) }
}

pub i32 is Hashed {
  fn hash(self) -> u64 { u64.wrap(self) }
}

pub u8 is Hashed {
  fn hash(self) -> u64 { self }
}

pub u16 is Hashed {
  fn hash(self) -> u64 { self }
}

pub u32 is Hashed {
  fn hash(self) -> u64 { self }
}

pub u64 is Hashed {
  fn hash(self) -> u64 { self }
}

pub Text is Hashed {
  fn hash(self) -> u64 { xxh.xxh64(self) }
}

// The first bits of pi's fraction, which have nothing to do with SplitMix. If a list began from its
// increment or from 0, a simple one could hash to the default seed's salt, and always be followed.
const empty_list_hash: u64 = 0x243f_6a88_85a3_08d3

pub List<T: Hashed> is Hashed {
  fn hash(self) -> u64 {
    // An item may be a list too. The 3 keeps its steps from standing in for this list's.
    var combined = empty_list_hash
    for item in self { combined = splitmix.mix(combined) +% 3 *% item.hash() }
    combined
  }
}

const hash_bits = 56
pub const hash_count = 1 << hash_bits

pub type Hash = Int where 0 <= it < hash_count

// Spreads keys evenly over the hashes, in a different way for each seed.
pub type Scrambler { salt: u64 }

pub fn Scrambler.new(seed: u64) -> Scrambler {
  // Mixing leaves 0 as 0. Without the increment, the default seed would always follow key 0, which
  // is often the busiest.
  Scrambler { salt: splitmix.mix(seed +% splitmix.increment) }
}

pub fn Scrambler.scramble(self, hash: u64) -> Hash {
  Int(splitmix.mix(hash ^ @salt) >> (64 - hash_bits))
}

pub type OneIn = Int where 1 <= it <= 2 * hash_count

// The hashes below `limit` are followed, which is one in every `one_in`. Keeping that a whole
// number keeps all the estimates whole too.
pub type Cutoff {
  pub readonly one_in: OneIn = 1,
  pub readonly limit: Size = hash_count,
  // How many times it has been lowered.
  pub readonly steps: ProofOnly<Int> = proof_only(0),
}
  claim @limit == hash_count / @one_in
  claim 0 <= @steps < @one_in and @one_in == one_in_after(@steps)

// The rates go 1, 2, 3 and so on up to 9, and then 11, 13, 15. Each adds an eighth, rounded up.
pub spec fn one_in_after(steps: Int) -> Int {
  claim result >= 1

  if steps <= 0 { return 1 }
  previous = one_in_after(steps - 1)
  previous + (previous + 7) / 8
}

pub spec fn limit_after(steps: Int) -> Int { hash_count / one_in_after(steps) }

pub fn Cutoff.new() -> Cutoff { Cutoff {} }

pub fn Cutoff.admits(self, hash: Hash) -> Bool { hash < @limit }

// Each step drops about a ninth of the sample, apart from the first few, which drop up to half.
// Smaller steps would keep the sample fuller, but each one costs a visit to every key in it.
pub fn Cutoff.lower(edit self) {
  require @limit > 0

  claim @one_in > old @one_in and @limit <= old @limit
  claim @steps == old @steps + 1

  @one_in += @one_in.ceil_div(8)
  @limit = hash_count / @one_in
  @steps = proof_only(@steps + 1)
}
