// Makes a sample agree with the true number of skipped uses. Those that it doesn't account for are
// put down to chance as far as chance allows, and the rest to busy keys that weren't followed.

import ./chance
import ./groups { Band, Groups }
import ./histogram { Weight }
import ./sampling { OneIn }

// How far the sample may fall short by chance alone, in standard errors.
const tolerated_errors = 4.0

// How far its least certain repeats may, once some busy keys are known to be missing too.
const head_errors = 3.0

// Chance alone has to cover a loop that has just one in this many of the keys within its distance.
const sparsest_loop = 3.0

// The skipped uses that belong to each band, and those of the busy keys.
pub data Correction { bands: List<Size>, busy: Size }

pub fn correct(sample: Groups, skipped: Size, one_in: OneIn) -> Correction {
  require one_in > 1

  bands = sample.bands()
  accounted = weight_of(bands)
  missing = skipped - accounted
  head = least_certain_head(bands, one_in)

  // A followed key or two can have most of the variance, and they shouldn't excuse the loss of far
  // busier ones. So it only counts as far as the head bears it out.
  variance = min(
    variance_of(totals_of(bands), one_in),
    variance_of(totals_of(bands[..1]), one_in) + sparsest_loop * head.variance,
  )
  per_use = max(variance / F64(max(accounted, 1)), F64(one_in - 1))

  // Only chance can give a sample too many uses, so there's no limit on that side.
  if F64(missing) <= chance.shortfall(tolerated_errors, variance, per_use) {
    return Correction { bands: reweighed(bands, skipped), busy: 0 }
  }

  // Some busy keys are missing. The first uses can still be trusted, since a busy key has only one.
  // The head takes what it can, since heaping it all on one distance would show a false knee.
  allowed = min(head_errors * head.variance.sqrt(), F64(missing))
  by_chance = allowed.to_int() else panic("it's no more than the skipped uses")
  var weights = bands.map(band => Size(band.sum()))
  for at, weight in reweighed(bands[1..head.end], Size(weight_of(bands[1..head.end]) + by_chance)) {
    weights[1 + at] = weight
  }

  Correction { bands: weights, busy: Size(missing - by_chance) }
}

// The repeats in the bands before `end`.
data Head { end: Size, variance: F64 }

// Returns the head whose weight depends most on which keys were followed. That's judged by its
// groups, but it's taken to rest on no fewer keys than the size that would serve it.
fn least_certain_head(bands: [Band], one_in: OneIn) -> Head {
  var best = Head { end: 1, variance: 0.0 }, totals: List<F64> = List.filled(bands[0].size, 0.0)
  for at in 1..bands.size {
    add_band(edit totals, bands[at])
    keys = max(groups.longest_in(at) + 1, one_in)
    uses = totals.sum() * F64(one_in) / F64(one_in - 1)
    variance = min(variance_of(totals, one_in), uses * uses * F64(one_in - 1) / F64(keys))
    if variance > best.variance { best = Head { end: at + 1, variance } }
  }

  best
}

// Brings these bands to a new total, by counting some groups for more and others for less. So the
// difference goes to the bands where the groups disagree, and the others keep their weight.
fn reweighed(bands: [Band], total: Size) -> List<Size> {
  if bands.is_empty() { return [] }
  factors = chance.factors_for(totals_of(bands), F64(total))
  weights = bands.map(band => chance.weighted_sum(band.map(weight => F64(weight)), factors))
  chance.apportion(total, weights)
}

// The totals leave out the followed uses themselves, whose number is as uncertain as the rest.
fn variance_of(totals: [F64], one_in: OneIn) -> F64 {
  chance.variance(totals) * F64(one_in) / F64(one_in - 1)
}

// Returns each group's total in these bands.
fn totals_of(bands: [Band]) -> List<F64> {
  var totals: List<F64> = List.filled(bands[0].size, 0.0)
  for band in bands { add_band(edit totals, band) }
  totals
}

fn add_band(edit totals: [F64], band: Band) {
  for group, weight in band { totals[group] += F64(weight) }
}

fn weight_of(bands: [Band]) -> Weight { bands.sum(band => band.sum()) }
