// Once memory fills, the profiler has to keep to its limit and follow keys by their hashes alone.

import random
import reuse { Profiler, Use }
import splitmix
import ./keys { Rigged, SmallLimit }
import ./model { first_rate_that_fits, scanned_distance }

test "sampling begins with the first key that doesn't fit" {
  var profiler = Profiler<Int>.new(100)
  for key in 0..200 { profiler.record(key % 100) }
  expect profiler.profile().is_exact() and profiler.kept_keys() == 100
  expect profiler.cutoff() == 1 << 56

  profiler.record(100)
  expect not profiler.profile().is_exact() and profiler.profile().one_in == 2
  expect profiler.cutoff() == 1 << 55 and 35 <= profiler.kept_keys() <= 65
}

test "the defaults are those in the README" {
  profiler = Profiler<Int>.new()
  expect profiler.max_keys == 16_384 and profiler.hash_of(1) == Profiler<Int>.new(1, 0).hash_of(1)
}

test "each use matches a scan of the keys under the cutoff" (max_keys: SmallLimit, seed: u32) {
  var profiler = Profiler<Int>.new(max_keys, seed), rng = random.new(seed), keys = List<Int>()
  for at in 0..150 {
    key = rng.below(2 + at / 2)
    keys.push(key)
    (cutoff, one_in) = (profiler.cutoff(), profiler.profile().one_in)
    sample = keys.filter(used => profiler.hash_of(used) < cutoff)
    expected: Use = if profiler.hash_of(key) >= cutoff {
      :skipped
    } else if scanned_distance(sample, sample.size - 1) is some(between) {
      :repeat(min((between + 1) * one_in - 1, at))
    } else {
      :first
    }

    expect profiler.follows(key) == (expected != :skipped)
    expect profiler.record(key) == expected
    expect profiler.cutoff() == cutoff
      or (profiler.cutoff() < cutoff and Set.of(sample).size > max_keys)
    expect profiler.kept_keys() == Set.of(keys).count(used => profiler.follows(used))
    expect profiler.kept_keys() <= max_keys
  }
}

test "the rate is the first step at which the keys fit" (max_keys: SmallLimit, seed: u32) {
  var profiler = Profiler<Int>.new(max_keys, seed), hashes = List<Int>()
  for key in 0..200 {
    profiler.record(key)
    hashes.push(profiler.hash_of(key))
    one_in = first_rate_that_fits(hashes, max_keys)
    expect profiler.profile().one_in == one_in and profiler.cutoff() == (1 << 56) / one_in
  }
}

test "a profile accounts for every use, however small the sample" (
  max_keys: SmallLimit,
  seed: u32,
  keys: List<u8>,
) {
  var profiler = Profiler<u8>.new(max_keys, seed), outcomes = List<Use>()
  for key in keys + keys.reversed() {
    outcomes.push(profiler.record(key))
    profile = profiler.profile()
    expect profile.uses() == outcomes.size
    expect profile.first_uses >= outcomes.count(outcome => outcome is :first)
    expect profile.repeats() >= outcomes.count(outcome => outcome is :repeat(_))
    expect profile.bins.all(bin => bin.repeats > 0 and bin.distance <= outcomes.size)
  }
}

test "the order of the uses doesn't change who is followed" (max_keys: SmallLimit, seed: u32) {
  var forward = Profiler<Int>.new(max_keys, seed), backward = Profiler<Int>.new(max_keys, seed)
  for key in 0..300 { forward.record(key) }
  for key in reverse 0..600 { backward.record(key / 2) }
  expect forward.cutoff() == backward.cutoff()
  for key in 0..400 { expect forward.follows(key) == backward.follows(key) }
}

test "another seed follows other keys" {
  var one = Profiler<Int>.new(50, 1), other = Profiler<Int>.new(50, 2), in_both = 0
  for key in 0..1000 {
    one.record(key)
    other.record(key)
  }

  for key in 0..1000 { in_both += Int(one.follows(key) and other.follows(key)) }
  expect one.kept_keys() > 35 and other.kept_keys() > 35 and in_both < 10
}

test "keys that share a hash are dropped together" {
  var profiler = Profiler<Rigged>.new(2)
  for id in 0..3 { profiler.record(Rigged { id, hash_value: 7 }) }
  expect profiler.kept_keys() == 0
  expect profiler.record(Rigged { id: 0, hash_value: 7 }) == :skipped
}

test "keys that are chosen to have the lowest hash can't overflow a count" {
  lowest = splitmix.mix(splitmix.increment)
  var profiler = Profiler<Rigged>.new(2)
  expect profiler.hash_of(Rigged { id: 0, hash_value: lowest }) == 0

  // The cutoff has to drop to nothing, since no other would part these.
  for id in [0, 1, 0, 2, 0] { profiler.record(Rigged { id, hash_value: lowest }) }
  expect profiler.cutoff() == 0 and profiler.kept_keys() == 0
  expect profiler.profile().uses() == 5 and profiler.profile().first_uses >= 3
}

type LoopLength = Int where 1 <= it <= 40

// A loop over some keys, which may overlap those of other phases.
data Phase { first_key: u8, length: LoopLength, uses: u8 }

test "a profile has every repeat that record returned, at its distance" (
  max_keys: SmallLimit,
  seed: u32,
  phases: List<Phase>,
) {
  var profiler = Profiler<Int>.new(max_keys, seed), returned = List<Int>()
  for phase in phases {
    for at in 0..Int(phase.uses) {
      key = Int(phase.first_key) + at % phase.length
      if profiler.record(key) is :repeat(distance) { returned.push(distance) }
    }
  }

  profile = profiler.profile()
  for distance in Set.of(returned) {
    // A long distance may have been rounded up.
    found = profile.repeats_within(distance + distance / 256) - profile.repeats_within(distance - 1)
    expect found >= returned.count(other => other == distance)
  }
}
