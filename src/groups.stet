// Keeps a coarse histogram for each of several groups of keys. Where the groups agree, the sample
// can be trusted, and where they differ, it depends on which few keys happened to be followed.

import ./histogram { Weight }
import ./sampling { Hash }

const max_groups = 64

// Band 0 has the first uses. The rest have the repeats, with this many for each doubling of the
// distance.
const bands_per_doubling = 8

// The weight that each group has in one band.
pub type Band = List<Weight>

pub type Groups {
  count: Int,
  // The weight that each group has in band 0, then in band 1, and so on.
  weights: List<Weight> = [],
} where 1 <= count <= max_groups
  // This many bands cover the longest distance that there can be.
  claim @weights.size <= 441 * @count

// There's no call for more groups than keys.
pub fn Groups.new(max_keys: Size) -> Groups { Groups { count: max_keys.clamp(1, max_groups) } }

pub spec fn Groups.count(self) -> Int { @count }

// The size of its weights.
pub spec fn Groups.bytes(self) -> Int { 16 * @weights.size }

pub fn Groups.add_first_use(edit self, hash: Hash, weight: Weight) { @add(0, hash, weight) }

pub fn Groups.add_repeat(edit self, distance: Size, hash: Hash, weight: Weight) {
  @add(band_for(distance), hash, weight)
}

// The cutoff goes by a hash's high bits, so its remainder is as random as ever.
fn Groups.add(edit self, band: Size, hash: Hash, weight: Weight) {
  proved require band < 441

  @weights.grow_to((band + 1) * @count, 0)
  @weights[band * @count + hash % @count] += weight
}

// Whether this could be `earlier` with more weight added.
pub fn Groups.includes(self, earlier: Groups) -> Bool {
  @count == earlier.count and histogram.includes(@weights, earlier.weights)
}

// Returns the weight that has been added to `earlier`.
pub fn Groups.since(self, earlier: Groups) -> Groups {
  claim if earlier.weights.is_empty() { result == self }

  Groups { count: @count, weights: histogram.added(@weights, earlier.weights) }
}

// Returns the bands in order. That of the first uses is always there.
pub fn Groups.bands(self) -> List<Band> {
  if @weights.is_empty() { return [List.filled(@count, 0)] }
  @weights.chunks(@count).map(band => copy band)
}

pub fn band_for(distance: Size) -> Size {
  claim 1 <= result < 441

  shift = (u64(distance) / (2 * bands_per_doubling)).bit_width()
  1 + shift * bands_per_doubling + (distance >> shift)
}

// Returns the longest distance that a band of repeats has.
pub fn longest_in(band: Size) -> Size {
  if band <= bands_per_doubling { return band - 1 }
  shift = (band - 1) / bands_per_doubling - 1
  ((bands_per_doubling + (band - 1) % bands_per_doubling + 1) << shift) - 1
}
