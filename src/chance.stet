// Judges a sample by its groups' totals, which only differ by chance.

// Returns the variance of the totals' sum.
pub fn variance(totals: [F64]) -> F64 {
  mean = totals.sum() / F64(totals.size)
  totals.sum(total => (total - mean).powi(2))
}

// Returns how far a sample with this variance could fall short, if it's out by this many standard
// errors. What it missed would have had a variance too, of `per_use` for each use, and that's most
// of the margin when few keys were followed.
pub fn shortfall(errors: F64, variance: F64, per_use: F64) -> F64 {
  half = errors * errors * per_use / 2.0
  half + (half * half + errors * errors * variance).sqrt()
}

// A tilt this steep leaves just the least of the totals, or the greatest, since they're whole
// numbers.
const steepest_tilt = 64.0

// Each halving finds another bit of the tilt. Totals near 2^56 call for a tilt near 2^-56, and this
// many are enough to get down to that and then fill an F64. They only run out if the target can't
// be met.
const max_halvings = 128

// The weights are rounded to whole uses afterward, so there's no call to come closer than this.
const close_enough = 0.01

// Returns how much each group should count for, so that the totals add up to `target`, or as nearly
// as they can. The factors' mean is 1, so whatever all the groups have alike keeps its weight.
//
// The factors are in proportion to `exp(tilt * total)`. A tilt of 0 counts the groups alike, a
// positive one favors those with larger totals, and a negative one those with smaller. So the sum
// rises with the tilt, which can be found by halving its range.
pub fn factors_for(totals: [F64], target: F64) -> List<F64> {
  var low = -steepest_tilt, high = steepest_tilt, factors = List<F64>()
  for _ in 0..max_halvings {
    tilt = (low + high) / 2.0
    factors = tilted(totals, tilt)
    excess = weighted_sum(totals, factors) - target
    if excess.abs() < close_enough { break }
    if excess < 0.0 { low = tilt } else { high = tilt }
  }

  factors
}

fn tilted(totals: [F64], tilt: F64) -> List<F64> {
  // Starting from the largest exponent keeps them all from overflowing.
  favored = totals.max_by(total => tilt * total) else panic("there's at least one group")
  factors = totals.map(total => (tilt * (total - favored)).exp())
  mean = factors.sum() / F64(factors.size)
  factors.map(factor => factor / mean)
}

pub fn weighted_sum(weights: [F64], factors: [F64]) -> F64 {
  var sum = 0.0
  for group, weight in weights { sum += weight * factors[group] }
  sum
}

// Shares out a total in proportion to these. It rounds the running total and not each part, so that
// the errors don't add up. If they're all 0, so are the parts.
pub fn apportion(total: Size, weights: [F64]) -> List<Size> {
  all = weights.sum()
  if all == 0.0 { return List.filled(weights.size, 0) }
  var parts = List<Size>(), so_far = 0.0, given = 0
  for weight in weights {
    so_far += weight
    due = (so_far / all * F64(total)).round().to_int() else panic("it's no more than the total")
    parts.push(due - given)
    given = due
  }

  parts
}
