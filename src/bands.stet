// Bands are the coarse ranges of distance by which a sample is judged and corrected.

import ./slots

const bands_per_doubling = 8

pub const max_bands = slots.count(bands_per_doubling)

pub fn band_for(distance: Size) -> Size {
  claim result < max_bands

  slots.slot_for(distance, exact_below: 0, per_doubling: bands_per_doubling)
}

// Returns the longest distance that a band has.
pub fn longest_in(band: Size) -> Size {
  slots.longest_in(band, exact_below: 0, per_doubling: bands_per_doubling)
}
