// Keeps a coarse histogram for each of several groups of keys. Where the groups agree, the sample
// can be trusted, and where they differ, it depends on which few keys happened to be followed.

import ./bands { band_for, max_bands }
import ./sampling { Hash }
import ./weights { Weight, added, includes }

const max_groups = 64

// Each group's weight of first uses, or of the repeats in one band.
pub type Row = [Weight]

pub type Groups {
  pub readonly count: Int,
  // One row, which is empty until it has some weight.
  pub readonly first_uses: List<Weight> = [],
  // A row for band 0, then one for band 1, and so on.
  repeats: List<Weight> = [],
} where 1 <= count <= max_groups
  claim @first_uses.size <= @count
  claim @repeats.size <= max_bands * @count

// There's no call for more groups than keys.
pub fn Groups.new(max_keys: Size) -> Groups { Groups { count: max_keys.clamp(1, max_groups) } }

// The size of its weights.
pub spec fn Groups.bytes(self) -> Int { 16 * (@first_uses.size + @repeats.size) }

pub fn Groups.add_first_use(edit self, hash: Hash, weight: Weight) {
  @first_uses.grow_to(@count, 0)
  @first_uses[@group_for(hash)] += weight
}

pub fn Groups.add_repeat(edit self, distance: Size, hash: Hash, weight: Weight) {
  band = band_for(distance)
  @repeats.grow_to((band + 1) * @count, 0)
  @repeats[band * @count + @group_for(hash)] += weight
}

// The cutoff goes by a hash's high bits, so its remainder is as random as ever.
fn Groups.group_for(self, hash: Hash) -> Size { hash % @count }

// Whether this could be `earlier` with more weight added.
pub fn Groups.includes(self, earlier: Groups) -> Bool {
  @count == earlier.count
    and includes(@first_uses, earlier.first_uses)
    and includes(@repeats, earlier.repeats)
}

// Returns the weight that has been added to `earlier`.
pub fn Groups.since(self, earlier: Groups) -> Groups {
  claim if earlier.first_uses.is_empty() and earlier.repeats.is_empty() { result == self }

  Groups {
    count: @count,
    first_uses: added(@first_uses, earlier.first_uses),
    repeats: added(@repeats, earlier.repeats),
  }
}

pub fn Groups.total(self) -> Weight { @first_uses.sum() + @repeats.sum() }

// Returns the row of each band of repeats, from the shortest distances to the longest.
pub fn Groups.bands(self) -> List<Row> { @repeats.chunks(@count).list() }
