// Counts repeats by distance, in memory that grows only with the logarithm of the longest.

import ./bands { band_for }
import ./slots
import ./weights { Weight, added, includes }

// Past the exact distances, each doubling has this many slots, so a distance is rounded up by under
// 0.4%.
const slots_per_doubling = 256
const max_rounded_slots = slots.count(slots_per_doubling)

// `distance` other keys came between each of these repeats and the previous use of its key.
pub data Bin { distance: Size, repeats: Size }

pub spec fn is_ascending(bins: [Bin]) -> Bool {
  every j in 0..bins.size {
    every i in 0..j { bins[i].distance < bins[j].distance }
  }
}

pub spec fn repeats_at(bins: [Bin], distance: Int) -> Int {
  bins.sum(bin => if bin.distance == distance { bin.repeats } else { 0 })
}

// Each distance under `exact_below` has a slot of its own.
pub type Histogram { pub readonly exact_below: Size, pub readonly weights: List<Weight> = [] }
  claim @weights.size <= @exact_below + max_rounded_slots

// The size of its weights.
pub spec fn Histogram.bytes(self) -> Int { 16 * @weights.size }

pub fn Histogram.new(exact_below: Size) -> Histogram { Histogram { exact_below } }

// Whether every distance so far has had a slot of its own.
pub fn Histogram.is_exact(self) -> Bool { @weights.size <= @exact_below }

pub spec fn Histogram.weight_in(self, slot: Int) -> Int {
  if 0 <= slot < @weights.size { @weights[slot] } else { 0 }
}

pub spec fn Histogram.is_empty_below(self, end: Int) -> Bool {
  every slot in 0..end { @weight_in(slot) == 0 }
}

// Whether the slots that were empty before still are.
pub spec fn stays_empty(before: [Weight], after: [Weight]) -> Bool {
  after.size == before.size and every slot, weight in before {
    if weight == 0 { after[slot] == 0 }
  }
}

pub fn Histogram.add(edit self, distance: Size, weight: Weight) {
  claim @exact_below == old @exact_below and @weights.sum() == (old @weights).sum() + weight
  claim if distance < @exact_below { @is_exact() == (old self).is_exact() }
  claim every slot in 0..@exact_below {
    @weight_in(slot) == (old self).weight_in(slot) + if slot == distance { weight } else { 0 }
  }

  // A long distance goes in the slot that `rounding_is_close` is about.
  spec chosen = (old self).slot_for(distance)
  claim every slot: Int {
    @weight_in(slot) == (old self).weight_in(slot) + if slot == chosen { weight } else { 0 }
  }

  slot = @slot_for(distance)
  if slot >= @weights.size { @weights.grow_to(slot + 1, 0) }
  @weights[slot] += weight
}

// Adds all the weight of another histogram that has the same slots.
pub fn Histogram.add_all(edit self, other: Histogram) {
  require other.exact_below == @exact_below

  claim every slot: Int {
    @weight_in(slot) == (old self).weight_in(slot) + other.weight_in(slot)
  }

  if other.weights.size > @weights.size { @weights.grow_to(other.weights.size, 0) }
  for slot, weight in other.weights { @weights[slot] += weight }
}

// Whether this could be `earlier` with more weight added.
pub fn Histogram.includes(self, earlier: Histogram) -> Bool {
  earlier.exact_below == @exact_below and includes(@weights, earlier.weights)
}

// Returns the weight that has been added to `earlier`.
pub fn Histogram.since(self, earlier: Histogram) -> Histogram {
  claim result.exact_below == @exact_below and result.is_exact() == @is_exact()
  claim result.weights.sum() == @weights.sum() - earlier.weights.sum()
  claim every slot: Int {
    result.weight_in(slot) == @weight_in(slot) - earlier.weight_in(slot)
  }

  claim if earlier.weights.is_empty() { result == self }

  Histogram { exact_below: @exact_below, weights: added(@weights, earlier.weights) }
}

pub fn Histogram.total(self) -> Weight { @weights.sum() }

// Gives each band of distances a new total, and keeps the shape within it.
pub fn Histogram.scale_bands(edit self, totals: [Size]) {
  claim stays_empty(old @weights, @weights)

  var start = 0
  for slot in 0..@weights.size {
    band = band_for(@longest_in(slot))
    if slot + 1 == @weights.size or band_for(@longest_in(slot + 1)) != band {
      scale(edit @weights[start..slot + 1], totals[band])
      start = slot + 1
    }
  }
}

// Changes the total and keeps the shape. It rounds the running total and not each weight, so that
// the errors don't add up. If all the weights are 0, they stay so.
fn scale(edit weights: [Weight], new_total: Weight) {
  claim stays_empty(old weights, weights)

  old_total = weights.sum()
  if old_total == 0 { return }
  var old_so_far: Weight = 0, new_so_far: Weight = 0
  for edit weight in weights {
    invariant new_so_far == old_so_far * new_total / old_total

    old_so_far += weight
    weight = old_so_far * new_total / old_total - new_so_far
    new_so_far += weight
  }
}

// Returns a bin for each slot that isn't empty.
pub fn Histogram.bins(self) -> List<Bin> {
  claim is_ascending(result) and every bin in result { bin.repeats > 0 }
  claim result.sum(bin => bin.repeats) == @weights.sum()
  claim if @is_exact() {
    every distance: Int { repeats_at(result, distance) == @weight_in(distance) }
  }

  claim every slot, weight in @weights { repeats_at(result, @longest_in(slot)) >= weight }

  claim every distance in 0..@exact_below { repeats_at(result, distance) == @weight_in(distance) }

  var bins = List<Bin>()
  for slot, weight in @weights {
    // An exact distance is its own slot, so it has its bin once the loop has passed it.
    invariant every distance in 0..@exact_below {
      repeats_at(bins, distance) == if distance < slot { @weight_in(distance) } else { 0 }
    }

    if weight > 0 {
      bins.push(Bin { distance: @longest_in(slot), repeats: Size(weight) })
    }
  }

  bins
}

// Returns the distance of the bin that this one is counted in.
pub fn Histogram.rounded(self, distance: Size) -> Size { @longest_in(@slot_for(distance)) }

fn Histogram.slot_for(self, distance: Size) -> Size {
  claim result < @exact_below + max_rounded_slots

  slots.slot_for(distance, @exact_below, slots_per_doubling)
}

fn Histogram.longest_in(self, slot: Size) -> Size {
  slots.longest_in(slot, @exact_below, slots_per_doubling)
}

// A distance is rounded up by under 0.4%, and never down.
pub proof fn rounding_is_close(histogram: Histogram, distance: Size) {
  claim if histogram.longest_in(histogram.slot_for(distance)) returns rounded {
    distance <= rounded <= distance + distance / 256
  }
}
