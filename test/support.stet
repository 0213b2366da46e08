// Helpers for the scripts in this folder, which can't import a .tests file. The tests use them too.

import reuse { Bin }

// A script's `expect`.
pub fn insist(holds: Bool, what: Str) {
  if not holds { panic("expected that {what}") }
}

// Lists each bin as its distance and its repeats, or just the bins under some distance.
pub fn as_pairs(bins: [Bin], under: Int = Int.max_value()) -> List<(Int, Int)> {
  bins.filter(bin => bin.distance < under).map(bin => (bin.distance, bin.repeats))
}
