// Rules that span several calls. This file is only here for its proofs, and users can't import it.

import ./reuse { Hashed, History, MaxKeys, Profile, Profiler, Use }
import ./src/profile as profiles

// Whatever came before, a followed key is a repeat exactly when it has been used already. So a key
// that was dropped never comes back looking new.
pub fn record_after(earlier: [Int], key: Int, max_keys: MaxKeys, seed: u64) -> Use {
  claim if result is :first { not earlier.has(key) }
  claim if result is :repeat(_) { earlier.has(key) }
  claim if earlier.size <= max_keys { result is not :skipped }

  var profiler = Profiler<Int>.new(max_keys, seed)
  for at, used in earlier {
    invariant profiler.keeps(key) == (profiler.follows(key) and earlier[..at].has(key))
    invariant if at <= max_keys { profiler.follows(key) and profiler.kept_keys() <= at }

    profiler.record(used)
  }

  profiler.record(key)
}

// From a new profiler to a planner's answer: while the keys fit, the repeats within any distance
// are those that a full scan finds.
pub fn repeats_within(keys: [Int], max_keys: MaxKeys, seed: u64, limit: Int) -> Size {
  spec scan = History<Int> { keys }

  claim if scan.key_count() <= max_keys {
    result == scan.distances().count(distance => distance <= limit)
  }

  var profiler = Profiler<Int>.new(max_keys, seed)
  for at, key in keys {
    invariant profiler.history.keys == keys[..at] and profiler.max_keys == max_keys

    profiler.record(key)
  }

  profile = profiler.profile()
  proof if profile.is_exact() { bins_add_up(profile, scan.distances(), limit) }
  profile.repeats_within(limit)
}

proof fn bins_add_up(profile: Profile, distances: [Int], limit: Int) {
  require limit <= Int.max_value(), every distance in distances { distance >= 0 }
  require every distance: Int {
    profiles.repeats_at(profile.bins, distance) == distances.count_of(distance)
  }

  decreases max(limit + 1, 0)

  claim profile.bins.sum(bin => if bin.distance <= limit { bin.repeats } else { 0 })
    == distances.count(distance => distance <= limit)

  if limit >= 0 {
    bins_add_up(profile, distances, limit - 1)
    prove profile.bins.sum(bin => if bin.distance <= limit { bin.repeats } else { 0 })
      == profile.bins.sum(bin => if bin.distance <= limit - 1 { bin.repeats } else { 0 })
        + profiles.repeats_at(profile.bins, limit)
  }
}

// A key of a user's own. The claims that are about every key need a hash that can't panic.
pub data Page { site: Text, number: u64 }

pub Page is Hashed {
  fn hash(self) -> u64 { @site.hash() +% 31 *% @number }
}

// A generic function is only proved for the types that something gives it. An importer whose own
// claims rely on the Profiler's proves them again, so these try each kind of key.
pub fn profile_other_keys(text: Text, byte: u8, list: List<Text>, page: Page) -> [Profile; 4] {
  [profile_after(text), profile_after(byte), profile_after(list), profile_after(page)]
}

fn profile_after<K: Key + Copy + Owned + Hashed>(key: K) -> Profile {
  var profiler = Profiler<K>.new()
  profiler.record(key)
  _ = profiler.kept_keys()
  profiler.profile()
}
