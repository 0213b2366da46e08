// Compares and subtracts lists of weights, for histograms and groups alike.

// A number of uses. One followed use stands for many, and with a poor enough hash their sum would
// overflow an Int.
pub type Weight = i128 where it >= 0

// Whether `later` could be `earlier` with more weight added.
pub fn includes(later: [Weight], earlier: [Weight]) -> Bool {
  if earlier.size > later.size { return false }
  for slot, weight in earlier {
    if weight > later[slot] { return false }
  }

  true
}

// Returns the weight that `later` has added to each slot of `earlier`.
pub fn added(later: [Weight], earlier: [Weight]) -> List<Weight> {
  var weights = copy later
  for slot, weight in earlier { weights[slot] -= weight }
  weights
}
