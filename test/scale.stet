// Runs the profiler at a size that the ordinary tests can't afford.

import reuse { Profiler }
import ./support { insist }

// Going up and then back down gives every distance once, so each one is known without a scan.
fn check_exact(key_count: reuse.MaxKeys) {
  var profiler = Profiler<Int>.new(key_count)
  for key in 0..key_count {
    insist(profiler.record(key) == :first, "a new key is a first use")
  }

  // Ten passes use up the timeline, so that it's renumbered at its full size.
  var after_four = profiler.profile()
  for pass in 0..10 {
    if pass == 4 { after_four = profiler.profile() }
    for step in 0..key_count {
      key = if pass % 2 == 0 { key_count - 1 - step } else { step }
      insist(profiler.record(key) == :repeat(step), "each distance is exact")
    }
  }

  profile = profiler.profile()
  insist(profile.is_exact() and profile.first_uses == key_count, "nothing was sampled")
  insist(profile.bins.size == key_count, "each distance has a bin")
  insist(profile.bins.all(bin => bin.repeats == 10), "each bin has a repeat from each pass")

  period = profile.since(after_four)
  insist(period.first_uses == 0 and period.bins.size == key_count, "a period has each distance")
  insist(period.bins.all(bin => bin.repeats == 6), "it has a repeat from each of its own passes")
}

fn check_sampled(key_count: Int) {
  var profiler = Profiler<Int>.new(), warm = profiler.profile()
  for at in 0..3 * key_count {
    if at == key_count { warm = profiler.profile() }
    profiler.record(at % key_count)
    insist(profiler.kept_keys() <= reuse.default_max_keys, "the keys stay within their limit")
  }

  profile = profiler.profile()
  knees = profile.knees()
  insist(profile.uses() == 3 * key_count, "every use is counted")
  insist((profile.first_uses - key_count).abs() < key_count / 33, "first uses are within 3%")
  insist(knees.size == 1 and (knees[0] - key_count).abs() < key_count / 33, "the knee is within 3%")

  period = profile.since(warm)
  insist(period.first_uses == 0 and period.repeats() == 2 * key_count, "the warm-up is left out")
  insist(period.knees().size == 1, "the period has just the loop's knee")
  insist((period.knees()[0] - key_count).abs() < key_count / 33, "its knee is within 3% too")
}

fn main() {
  check_exact(1_000_000)
  check_sampled(20_000_000)
}
