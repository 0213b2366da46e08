// Runs a profiler that has a near size through millions of uses, with each of ten seeds.

import reuse { Profile, Profiler }
import ./support { as_pairs, insist }

const near_size = 1000

// Records this many different keys, and then goes round some others.
fn scan_and_loop(take profiler: Profiler<Int>, scanned: Int, length: Int, passes: Int) -> Profile {
  for key in 0..scanned { profiler.record(key) }
  for at in 0..length * passes {
    if profiler.record(scanned + at % length) is :repeat(distance) {
      insist(
        distance == length - 1 or near_size <= min(distance, length - 1),
        "a near repeat is exact",
      )
    }
  }

  profiler.profile()
}

fn check_few_busy_keys(seed: u64) {
  profile = scan_and_loop(Profiler.new(seed: seed, near_size: near_size), 5_000_000, 100, 1000)
  insist(as_pairs(profile.bins, under: near_size) == [(99, 99_900)], "the busy keys are found")
  insist(profile.share_of_uses_served(99) == 0.0, "99 serves nothing")
  insist(profile.share_of_uses_served(100) == 99_900.0 / 5_100_000.0, "100 serves the loop")
  insist(profile.knees().has(100), "100 is a knee")
}

fn check_edge_of_near_size(seed: u64) {
  fresh = Profiler<Int>.new(seed: seed, near_size: near_size)
  inside = scan_and_loop(fresh, 1_000_000, 1000, 100)
  insist(as_pairs(inside.bins, under: near_size) == [(999, 99_000)], "999 is near")
  outside = scan_and_loop(fresh, 1_000_000, 1001, 100)
  insist(as_pairs(outside.bins, under: near_size).is_empty(), "1000 isn't near")
}

fn check_two_loops_and_a_scan(seed: u64) {
  var profiler = Profiler<Int>.new(seed: seed, near_size: near_size)
  for at in 0..500_000 {
    for key in [at % 50, 100 + at % 30_000, 1_000_000 + at] { profiler.record(key) }
  }

  profile = profiler.profile()
  knees = profile.knees()
  share = profile.share_of_uses_served(100_000) else panic("there are uses")
  insist(as_pairs(profile.bins, under: near_size) == [(149, 499_950)], "the small loop is exact")
  insist(profile.size_for_share_of_uses(0.3) == 150, "150 serves 0.3 of the uses")
  insist(knees.size >= 2 and knees[0] == 150, "the first knee is the small loop's")
  insist(54_000 <= knees[1] <= 66_000, "the next knee is the large loop's")
  insist(not profile.is_exact_at(100_000), "100,000 is an estimate")
  insist((share - 0.647).abs() <= 0.02, "the estimate is within 2 points")
}

fn check_period_after_a_scan(seed: u64) {
  var profiler = Profiler<Int>.new(seed: seed, near_size: near_size)
  for key in 0..1_000_000 { profiler.record(key) }
  earlier = profiler.profile()
  for at in 0..100_000 { profiler.record(1_000_000 + at % 100) }

  period = profiler.profile().since(earlier)
  insist(period.uses() == 100_000, "the period has just the loop's uses")
  insist(as_pairs(period.bins, under: near_size) == [(99, 99_900)], "its repeats are exact")
  insist(period.share_of_uses_served(100) == 0.999, "100 serves all but its first uses")
  insist(period.is_exact_at(1000) and not period.is_exact_at(1001), "it's exact up to 1000")
}

fn check_largest_near_size() {
  start = Clock.monotonic()
  profile = scan_and_loop(Profiler.new(near_size: 16_384), 100_000, 16_000, 1000)
  insist(as_pairs(profile.bins, under: 16_384) == [(15_999, 15_984_000)], "the loop is exact")
  insist(Clock.monotonic() - start < 10s, "it takes under ten seconds")
}

fn main() {
  for seed in 0..10 {
    check_few_busy_keys(u64(seed))
    check_edge_of_near_size(u64(seed))
    check_two_loops_and_a_scan(u64(seed))
    check_period_after_a_scan(u64(seed))
  }

  check_largest_near_size()
}
