// Numbers the distances by slots that widen as they grow, so that a few slots cover them all. Each
// distance under `exact_below` has a slot of its own. Past that, a slot is like a small float, with
// an exponent and some leading bits, and each doubling has `per_doubling` of them.

// A distance is a Size, which is at most 2^56.
const distance_bits = 57

// Returns how many slots past `exact_below` cover every distance, if `per_doubling` is a power of
// two. The numbers with no more bits than it have a slot each, and each further bit is one
// doubling.
pub fn count(per_doubling: Size) -> Size {
  doublings = distance_bits - u64(per_doubling).bit_width()
  2 * per_doubling + doublings * per_doubling
}

// These two are inline so that `per_doubling` is a constant, and dividing by it is just a shift.
pub inline fn slot_for(distance: Size, exact_below: Size, per_doubling: Size) -> Size {
  if distance < exact_below { return distance }
  excess = distance - exact_below
  shift = (u64(excess) / u64(2 * per_doubling)).bit_width()
  exact_below + shift * per_doubling + (excess >> shift)
}

// Returns the longest distance that a slot has.
pub inline fn longest_in(slot: Size, exact_below: Size, per_doubling: Size) -> Size {
  if slot < exact_below + per_doubling { return slot }
  shift = (slot - exact_below) / per_doubling - 1
  leading_bits = per_doubling + (slot - exact_below) % per_doubling
  exact_below + ((leading_bits + 1) << shift) - 1
}
