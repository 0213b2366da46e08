// A sample can't settle everything, but it has to stay within the limits that README.md gives.

import random
import reuse { Profile, Profiler }
import ./support { insist }

fn served(profile: Profile, size: Size) -> F64 {
  profile.share_of_uses_served(size) else panic("there are uses")
}

// README.md's limit on the share of uses that can be put on the wrong side of this size.
fn error_limit(profile: Profile, size: Size) -> F64 {
  8.0 * (F64(profile.one_in) / F64(min(size, profile.uses()))).sqrt()
}

// Each round has key -1, two new keys, and the next few of a loop.
fn busy_key_and_loop(
  take profiler: Profiler<Int>,
  rounds: Int,
  per_round: Int,
  length: Int,
) -> Profile {
  for round in 0..rounds {
    profiler.record(-1)
    for at in 1..=2 { profiler.record(1_000_000_000 + 10 * round + at) }
    for at in 0..per_round { profiler.record((per_round * round + at) % length) }
  }

  profiler.profile()
}

fn check_busy_key(seed: u64) {
  share = 499_999.0 / 5_000_000.0
  plain = busy_key_and_loop(Profiler.new(seed: seed), 500_000, 7, 20_000)
  insist((served(plain, 20_000) - share).abs() <= error_limit(plain, 20_000), "it's in the limit")

  near = busy_key_and_loop(Profiler.new(seed: seed, near_size: 100), 500_000, 7, 20_000)
  insist(served(near, 10) == share, "a near size finds all of its repeats")
  insist(near.size_for_share_of_uses(0.09) == 10, "10 is the size for 9%")
}

// The busy key has a quarter of the uses, and these loops are long enough for the limit to be less.
fn check_busy_key_past_the_limit(max_keys: reuse.MaxKeys, seed: u64) {
  profile = busy_key_and_loop(Profiler.new(max_keys, seed), 400_000, 1, 100_000)
  limit = error_limit(profile, 200_000)
  insist(limit < 0.25, "the limit says something")
  insist((served(profile, 200_000) - 0.25).abs() <= limit, "seed {seed} is in the limit")
}

fn check_period_of_new_keys() {
  var profiler = Profiler<Int>.new(seed: 1)
  for key in 0..7_700_000 { profiler.record(key) }
  earlier = profiler.profile()
  for key in 7_700_000..7_800_000 { profiler.record(key) }
  insist(profiler.profile().since(earlier).repeats() == 0, "chance explains this period")
}

// Returns how many of 2000 periods of new keys have repeats. They're from 1 to 1000 times `one_in`
// long.
fn invented_periods(max_keys: reuse.MaxKeys) -> Int {
  var rng = random.new(max_keys), invented = 0
  for seed in 0..200 {
    var profiler = Profiler<Int>.new(max_keys, u64(seed)), key = 10 * max_keys
    for older in 0..key { profiler.record(older) }
    var earlier = profiler.profile()
    for _ in 0..10 {
      length = earlier.one_in * rng.between(1, min(1000, max_keys / 2))
      for at in 0..length { profiler.record(key + at) }
      key += length

      later = profiler.profile()
      period = later.since(earlier)
      insist(served(period, key) <= error_limit(period, key), "invented repeats are in the limit")
      invented += Int(period.repeats() > 0)
      earlier = later
    }
  }

  invented
}

fn check_margin(seed: u64) {
  var profiler = Profiler<Int>.new(seed: seed)
  for _ in 0..10 {
    for key in 0..1_000_000 { profiler.record(key) }
  }

  profile = profiler.profile()
  size = F64(profile.size_for(0.9) else panic("a loop has repeats"))
  margin = 4.0 * (F64(profile.one_in) * size).sqrt()
  insist(1e6 <= size + margin <= 1.1e6, "{size} and {margin} more serve the loop with seed {seed}")
}

fn main() {
  for seed in 0..10 {
    check_busy_key(u64(seed))
    for max_keys in [8192, 16_384, 65_536] { check_busy_key_past_the_limit(max_keys, u64(seed)) }
  }

  check_period_of_new_keys()
  for max_keys in [100, 1000, 16_384] {
    insist(invented_periods(max_keys) <= 2, "repeats are seldom invented")
  }

  for seed in 0..100 { check_margin(u64(seed)) }
}
