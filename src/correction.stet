// Makes a sample agree with the true number of skipped uses. Those that it doesn't account for are
// put down to chance as far as chance allows, and the rest to busy keys that weren't followed.

import ./bands { longest_in }
import ./chance
import ./groups { Groups, Row }
import ./sampling { OneIn }
import ./weights { Weight }

// How far the sample may fall short by chance alone, in standard errors.
const tolerated_errors = 4.0

// The next two aren't derived. They were tuned on bench/main.stet, where the workload that's mostly
// new keys is sensitive to both, so run that with a hundred seeds if you change either.

// How far the head may fall short, in standard errors, once busy keys are known to be missing too.
const head_errors = 3.0

// Chance alone has to cover a loop that has just one in this many of the keys within its distance.
const sparsest_loop = 3.0

// How many of the skipped uses are repeats in each band, and how many are repeats of busy keys that
// weren't followed. The rest are first uses.
pub data Correction { bands: List<Size>, busy: Size }

// A head is the short end of the histogram: the repeats in its first `band_count` bands. Keys that
// return soon are few and busy, so the weight of a head depends on which of them were followed.
data Head { band_count: Size, variance: F64 }

// The weight of a whole sample, and each group's part of it.
data Totals { all: Weight, by_group: List<F64> }

pub fn correct(sample: Groups, skipped: Size, one_in: OneIn) -> Correction {
  require one_in > 1

  totals = Totals { all: sample.total(), by_group: totals_of(all_rows(sample), sample.count) }
  head = least_certain_head(sample, one_in)
  missing = skipped - totals.all

  // Only chance can give a sample too many uses, so there's no limit on that side.
  if F64(missing) <= tolerated_shortfall(sample, totals, head, one_in) {
    by_chance_alone(sample, totals, skipped)
  } else {
    with_busy_keys(sample, head, Size(missing))
  }
}

// Returns the head that has the most variance. That's judged by its groups, but it's taken to rest
// on no fewer keys than the size that would serve it.
fn least_certain_head(sample: Groups, one_in: OneIn) -> Head {
  var best = Head { band_count: 0, variance: 0.0 }
  var totals: List<F64> = List.filled(sample.count, 0.0)
  for band, row in sample.bands() {
    add_row(edit totals, row)
    keys = max(longest_in(band) + 1, one_in)
    uses = totals.sum() * F64(one_in) / F64(one_in - 1)
    variance = min(variance_of(totals, one_in), uses * uses * F64(one_in - 1) / F64(keys))
    if variance > best.variance { best = Head { band_count: band + 1, variance } }
  }

  best
}

// Returns how many uses this sample could miss by chance alone.
fn tolerated_shortfall(sample: Groups, totals: Totals, head: Head, one_in: OneIn) -> F64 {
  of_all = variance_of(totals.by_group, one_in)
  of_first_uses = variance_of(totals_of([sample.first_uses()], sample.count), one_in)

  // A followed key or two can have most of the variance, and they shouldn't excuse the loss of far
  // busier ones. So it only counts as far as the head bears it out.
  variance = min(of_all, of_first_uses + sparsest_loop * head.variance)
  per_use = max(variance / F64(max(totals.all, 1)), F64(one_in - 1))
  chance.shortfall(tolerated_errors, variance, per_use)
}

// Spreads the error over the whole sample, including its first uses.
fn by_chance_alone(sample: Groups, totals: Totals, skipped: Size) -> Correction {
  var bands = reweighed(all_rows(sample), totals.by_group, skipped)
  _first_uses = bands.remove(0)
  Correction { bands, busy: 0 }
}

// Gives the head as many of the missing uses as chance allows, since heaping them all on one
// distance would show a false knee. The rest go to busy keys. The first uses can still be trusted,
// since a busy key has only one.
fn with_busy_keys(sample: Groups, head: Head, missing: Size) -> Correction {
  allowed = min(head_errors * head.variance.sqrt(), F64(missing))
  by_chance = allowed.to_int() else panic("it's no more than the missing uses")

  rows = sample.bands()
  head_rows = rows[..head.band_count]
  head_total = Size(head_rows.sum(row => row.sum()) + by_chance)
  var bands = reweighed(head_rows, totals_of(head_rows, sample.count), head_total)
  for row in rows[head.band_count..] { bands.push(Size(row.sum())) }
  Correction { bands, busy: Size(missing - by_chance) }
}

// Brings these rows to a new total, by counting some groups for more and others for less, and
// returns each row's part. So the difference goes to the rows where the groups disagree, and the
// others keep their weight.
fn reweighed(rows: [Row], group_totals: [F64], total: Size) -> List<Size> {
  if rows.is_empty() { return [] }
  factors = chance.factors_for(group_totals, F64(total))
  weights = rows.map(row => chance.weighted_sum(row.map(weight => F64(weight)), factors))
  chance.apportion(total, weights)
}

// The first uses, and then each band of repeats.
fn all_rows(sample: Groups) -> List<Row> { [sample.first_uses()] + sample.bands() }

// The totals leave out the followed uses themselves, whose number is as uncertain as the rest.
fn variance_of(totals: [F64], one_in: OneIn) -> F64 {
  chance.variance(totals) * F64(one_in) / F64(one_in - 1)
}

// Returns each group's total in these rows.
fn totals_of(rows: [Row], group_count: Size) -> List<F64> {
  var totals: List<F64> = List.filled(group_count, 0.0)
  for row in rows { add_row(edit totals, row) }
  totals
}

fn add_row(edit totals: [F64], row: Row) {
  for group, weight in row { totals[group] += F64(weight) }
}
