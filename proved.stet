// Rules that span several calls. This file is only here for its proofs, and users can't import it.

import ./reuse { History, MaxKeys, Profile, Profiler, Use }
import ./src/profile as profiles

// Whatever came before, a followed key is a repeat exactly when it has been used already. So a key
// that was dropped never comes back looking new.
pub fn record_after(earlier: [Int], key: Int, max_keys: MaxKeys, seed: u64) -> Use {
  claim if result is :first { not earlier.has(key) }
  claim if result is :repeat(_) { earlier.has(key) }
  claim if earlier.size <= max_keys { result is not :skipped }

  var profiler = Profiler<Int>.new(max_keys, seed)
  for at, used in earlier {
    invariant profiler.keeps(key) == (profiler.follows(key) and earlier[..at].has(key))
    invariant if at <= max_keys { profiler.follows(key) and profiler.kept_keys() <= at }

    profiler.record(used)
  }

  profiler.record(key)
}

// From a new profiler to a planner's answer: while the keys fit, the repeats within any distance
// are those that a full scan finds.
pub fn repeats_within(keys: [Int], max_keys: MaxKeys, seed: u64, limit: Int) -> Size {
  spec scan = History<Int> { keys }

  claim if scan.key_count() <= max_keys {
    result == scan.distances().count(distance => distance <= limit)
  }

  var profiler = Profiler<Int>.new(max_keys, seed)
  for at, key in keys {
    invariant profiler.history.keys == keys[..at] and profiler.max_keys == max_keys

    profiler.record(key)
  }

  profile = profiler.profile()
  proof if profile.is_exact() { bins_add_up(profile, scan.distances(), limit) }
  profile.repeats_within(limit)
}

proof fn bins_add_up(profile: Profile, distances: [Int], limit: Int) {
  require limit <= Int.max_value(), every distance in distances { distance >= 0 }
  require every distance: Int {
    profiles.repeats_at(profile.bins, distance) == distances.count_of(distance)
  }

  decreases max(limit + 1, 0)

  claim profile.bins.sum(bin => if bin.distance <= limit { bin.repeats } else { 0 })
    == distances.count(distance => distance <= limit)

  if limit >= 0 {
    bins_add_up(profile, distances, limit - 1)
    prove profile.bins.sum(bin => if bin.distance <= limit { bin.repeats } else { 0 })
      == profile.bins.sum(bin => if bin.distance <= limit - 1 { bin.repeats } else { 0 })
        + profiles.repeats_at(profile.bins, limit)
  }
}

// A generic function is only proved for the types that something gives it.
pub fn record_text(edit profiler: Profiler<Text>, key: Text) -> Use { profiler.record(key) }

pub fn profile_text(profiler: Profiler<Text>) -> Profile { profiler.profile() }
