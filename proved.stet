// Rules that span several calls. This file is only here for its proofs, and users can't import it.

import ./reuse { Hashed, History, MaxKeys, Profile, Profiler, Use }
import ./src/histogram { repeats_at }
import ./src/history as histories

// Whatever came before, a followed key is a repeat exactly when it has been used already. So a key
// that was dropped never comes back looking new.
pub fn record_after(
  earlier: [Int],
  key: Int,
  max_keys: MaxKeys,
  seed: u64,
  near_size: Size,
) -> Use {
  claim if result is :first { not earlier.has(key) }
  claim if result is :repeat(_) { earlier.has(key) }
  claim if earlier.size <= max_keys { result is not :skipped }

  var profiler = Profiler<Int>.new(max_keys, seed, near_size)
  for at, used in earlier {
    invariant profiler.history.keys == earlier[..at]
    invariant if at <= max_keys { profiler.follows(key) and profiler.kept_keys() <= at }

    profiler.record(used)
  }

  profiler.record(key)
}

// From a new profiler to a planner's answer: the repeats within a distance are those that a full
// scan finds, if the keys fit or the distance is under the near size.
pub fn repeats_within(
  keys: [Int],
  max_keys: MaxKeys,
  seed: u64,
  near_size: Size,
  limit: Int,
) -> Size {
  spec scan = History<Int> { keys }

  claim if scan.key_count() <= max_keys or limit < near_size {
    result == scan.distances().count(distance => distance <= limit)
  }

  var profiler = Profiler<Int>.new(max_keys, seed, near_size)
  for at, key in keys {
    invariant profiler.history.keys == keys[..at] and profiler.max_keys == max_keys

    profiler.record(key)
  }

  profile = profiler.profile()
  proof if profile.is_exact() or limit < near_size { bins_add_up(profile, scan.distances(), limit) }
  profile.repeats_within(limit)
}

proof fn bins_add_up(profile: Profile, distances: [Int], limit: Int) {
  require limit <= Int.max_value(), every distance in distances { distance >= 0 }
  require every distance in 0..=limit {
    repeats_at(profile.bins, distance) == distances.count_of(distance)
  }

  decreases max(limit + 1, 0)

  claim profile.bins.sum(bin => if bin.distance <= limit { bin.repeats } else { 0 })
    == distances.count(distance => distance <= limit)

  if limit >= 0 {
    bins_add_up(profile, distances, limit - 1)
    prove profile.bins.sum(bin => if bin.distance <= limit { bin.repeats } else { 0 })
      == profile.bins.sum(bin => if bin.distance <= limit - 1 { bin.repeats } else { 0 })
        + repeats_at(profile.bins, limit)
  }
}

// From a new profiler to the period after its first `start` uses. Wherever that says that it's
// exact, it has just what a scan of all the keys finds for the period's uses.
pub fn period_after(
  keys: [Int],
  start: Size,
  max_keys: MaxKeys,
  seed: u64,
  near_size: Size,
) -> Profile {
  spec scan = History<Int> { keys }
  spec distances = scan.distances_after(start)

  claim result.uses() == keys.size - start
  claim every size: Size {
    result.is_exact_at(size) == (scan.key_count() <= max_keys or size <= near_size)
  }

  claim if result.is_exact() { result.first_uses == keys.size - start - distances.size }
  claim every distance: Int {
    if result.is_exact() or 0 <= distance < near_size {
      repeats_at(result.bins, distance) == distances.count_of(distance)
    }
  }

  var profiler = Profiler<Int>.new(max_keys, seed, near_size)
  record_all(edit profiler, keys[..start])
  earlier = profiler.profile()
  record_all(edit profiler, keys[start..])
  prove profiler.history.keys == keys
  proof histories.split_distances(scan, start)
  profiler.profile().since(earlier)
}

// The period from a new profiler's profile has all that the later one's answers come from.
pub fn whole_period_and_profile(
  keys: [Int],
  max_keys: MaxKeys,
  seed: u64,
  near_size: Size,
) -> (Profile, Profile) {
  claim result.0.bins == result.1.bins and result.0.first_uses == result.1.first_uses
  claim result.0.one_in == result.1.one_in and result.0.near_size == result.1.near_size

  var profiler = Profiler<Int>.new(max_keys, seed, near_size)
  earlier = profiler.profile()
  record_all(edit profiler, keys)
  later = profiler.profile()
  (later.since(earlier), later)
}

// Whatever two profilers it comes from, a period is only given if their settings match. It keeps
// every repeat that `record` returned between them.
pub fn period_between(earlier: Profiler<Int>, later: Profiler<Int>) -> Profile {
  claim earlier.history.keys.size <= later.history.keys.size
  claim earlier.max_keys == later.max_keys and earlier.near_size() == later.near_size()
  claim every key: Int { earlier.hash_of(key) == later.hash_of(key) }

  claim result.one_in == later.one_in()
  claim every distance in 0..later.max_keys {
    repeats_at(result.bins, distance)
      >= later.times_returned(distance) - earlier.times_returned(distance)
  }

  later.profile().since(earlier.profile())
}

fn record_all(edit profiler: Profiler<Int>, keys: [Int]) {
  claim profiler.history.keys == (old profiler).history.keys + keys
  claim profiler.max_keys == (old profiler).max_keys
  claim profiler.near_size() == (old profiler).near_size()

  for key in keys { profiler.record(key) }
}

// A near size never changes which keys are followed.
pub fn with_and_without_near_size(
  keys: [Int],
  max_keys: MaxKeys,
  seed: u64,
  near_size: Size,
) -> (Profiler<Int>, Profiler<Int>) {
  claim result.0.cutoff() == result.1.cutoff() and result.0.kept_keys() == result.1.kept_keys()
  claim every key: Int { result.0.follows(key) == result.1.follows(key) }

  var near = Profiler<Int>.new(max_keys, seed, near_size), plain = Profiler<Int>.new(max_keys, seed)
  for key in keys {
    invariant near.samples_like(plain)

    near.record(key)
    plain.record(key)
  }

  proof reuse.same_sample(near, plain)
  (near, plain)
}

// A key of a user's own. The claims that are about every key need a hash that can't panic.
pub data Page { site: Text, number: u64 }

pub Page is Hashed {
  fn hash(self) -> u64 { @site.hash() +% 31 *% @number }
}

// A generic function is only proved for the types that something gives it. An importer whose own
// claims rely on the Profiler's proves them again, so these try each kind of key.
pub fn profile_other_keys(text: Text, byte: u8, list: List<Text>, page: Page) -> [Profile; 4] {
  [profile_after(text), profile_after(byte), profile_after(list), profile_after(page)]
}

fn profile_after<K: Key + Copy + Owned + Hashed>(key: K) -> Profile {
  var profiler = Profiler<K>.new()
  profiler.record(key)
  _ = profiler.kept_keys()
  profiler.profile()
}
