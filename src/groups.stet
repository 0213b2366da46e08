// Keeps a coarse histogram for each of several groups of keys. Where the groups agree, the sample
// can be trusted, and where they differ, it depends on which few keys happened to be followed.

import ./bands { band_for, max_bands }
import ./sampling { Hash }
import ./weights { Weight, added, includes }

const max_groups = 64

// Each group's weight of first uses, or of the repeats in one band.
pub type Row = [Weight]

// The first uses have a row, and the bands' rows follow it.
const first_uses_row = 0
const first_band_row = 1
const max_rows = first_band_row + max_bands

pub type Groups {
  pub readonly count: Int,
  // The rows, end to end. With the first uses in a list of their own, `record` compiled to a slower
  // loop.
  weights: List<Weight> = [],
} where 1 <= count <= max_groups
  claim @weights.size <= max_rows * @count

// There's no call for more groups than keys.
pub fn Groups.new(max_keys: Size) -> Groups { Groups { count: max_keys.clamp(1, max_groups) } }

// The size of its weights.
pub spec fn Groups.bytes(self) -> Int { 16 * @weights.size }

pub fn Groups.add_first_use(edit self, hash: Hash, weight: Weight) {
  @add(first_uses_row, hash, weight)
}

pub fn Groups.add_repeat(edit self, distance: Size, hash: Hash, weight: Weight) {
  @add(first_band_row + band_for(distance), hash, weight)
}

// The cutoff goes by a hash's high bits, so its remainder is as random as ever.
fn Groups.add(edit self, row: Size, hash: Hash, weight: Weight) {
  proved require row < max_rows

  @weights.grow_to((row + 1) * @count, 0)
  @weights[row * @count + hash % @count] += weight
}

// Whether this could be `earlier` with more weight added.
pub fn Groups.includes(self, earlier: Groups) -> Bool {
  @count == earlier.count and includes(@weights, earlier.weights)
}

// Returns the weight that has been added to `earlier`.
pub fn Groups.since(self, earlier: Groups) -> Groups {
  claim if earlier.weights.is_empty() { result == self }

  Groups { count: @count, weights: added(@weights, earlier.weights) }
}

pub fn Groups.total(self) -> Weight { @weights.sum() }

// Returns the row of the first uses, which is empty if nothing has been added.
pub fn Groups.first_uses(self) -> Row { @weights.first_items(@count) }

// Returns the row of each band of repeats, from the shortest distances to the longest.
pub fn Groups.bands(self) -> List<Row> { @weights[@first_uses().size..].chunks(@count).list() }
