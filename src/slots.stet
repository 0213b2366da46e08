// Numbers the distances by slots that widen as they grow, so that a few slots cover them all. A
// slot is like a small float, with an exponent and some leading bits. The shortest
// `2 * per_doubling` distances have a slot each, and after those, each doubling has `per_doubling`
// slots.

// A distance is a Size, which is at most 2^56.
const distance_bits = 57

// Returns how many slots cover every distance, if `per_doubling` is a power of two. The distances
// with no more bits than it have a slot each, and each further bit is one doubling.
pub fn count(per_doubling: Size) -> Size {
  doublings = distance_bits - u64(per_doubling).bit_width()
  2 * per_doubling + doublings * per_doubling
}

pub inline fn slot_for(distance: Size, per_doubling: Size) -> Size {
  shift = (u64(distance) / u64(2 * per_doubling)).bit_width()
  shift * per_doubling + (distance >> shift)
}

// Returns the longest distance that a slot has.
pub inline fn longest_in(slot: Size, per_doubling: Size) -> Size {
  if slot < per_doubling { return slot }
  shift = slot / per_doubling - 1
  leading_bits = per_doubling + slot % per_doubling
  ((leading_bits + 1) << shift) - 1
}
