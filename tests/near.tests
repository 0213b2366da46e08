// Distances under the near size have to match a full scan, whatever the sample does.

import reuse { Profiler, Use }
import ../test/support { as_pairs }
import ./keys { Rigged, SmallLimit, draw_keys }
import ./model { scanned_distance }

test "near repeats are exact after sampling begins" {
  seed = u64(each(0..10))
  var profiler = Profiler<Text>.new(3, seed, near_size: 3), plain = Profiler<Text>.new(3, seed)
  var outcomes = List<Use>()
  for key in "a b c d e d e c e a".words() {
    outcomes.push(profiler.record(key))
    plain.record(key)
    expect profiler.cutoff() == plain.cutoff() and profiler.kept_keys() == plain.kept_keys()
  }

  expect outcomes[5..9] == [:repeat(1), :repeat(1), :repeat(2), :repeat(1)]
  expect if profiler.follows("a") {
    outcomes[9] is :repeat(distance) and distance >= 3
  } else {
    outcomes[9] is :skipped
  }

  profile = profiler.profile()
  expect as_pairs(profile.bins, under: 3) == [(1, 3), (2, 1)]
  expect [1, 2, 3].map(size => profile.share_of_uses_served(size)) == [0.0, 0.3, 0.4]
  expect [1, 2, 3, 4].map(size => profile.is_exact_at(size)) == [true, true, true, false]
}

test "by default, only size 0 is exact after sampling begins" {
  var profiler = Profiler<Int>.new(2)
  for key in 0..3 { profiler.record(key) }
  expect profiler.profile().is_exact_at(0) and not profiler.profile().is_exact_at(1)
}

test "near repeats are exact when every key has the same hash" {
  var profiler = Profiler<Rigged>.new(4, u64(each(0..10)), near_size: 4)
  for id in 1..=10 {
    expect profiler.record(Rigged { id, hash_value: 7 }) is not :repeat(_)
  }

  for id in [8, 9, 10, 8, 9, 10] {
    expect profiler.record(Rigged { id, hash_value: 7 }) == :repeat(2)
  }

  expect as_pairs(profiler.profile().bins, under: 4) == [(2, 6)]
}

test "a near size changes only what a full scan says it should" (
  max_keys: SmallLimit,
  part: u8,
  seed: u32,
  highest_hash: u8,
) {
  near_size = Int(part) % (max_keys + 1)
  var profiler = Profiler<Rigged>.new(max_keys, seed, near_size)
  var plain = Profiler<Rigged>.new(max_keys, seed)
  var ids = List<Int>(), scanned = List<Int>(), returned = List<Int>()
  for at, key in draw_keys(150, seed, highest_hash) {
    ids.push(key.id)

    var expected = plain.record(key)
    if expected is :repeat(estimate) { expected = :repeat(max(estimate, near_size)) }
    if scanned_distance(ids, at) is some(distance) {
      scanned.push(distance)
      if distance < near_size { expected = :repeat(distance) }
    }

    expect profiler.record(key) == expected
    expect profiler.cutoff() == plain.cutoff() and profiler.kept_keys() == plain.kept_keys()
    if expected is :repeat(distance) { returned.push(distance) }

    profile = profiler.profile()
    fits = Set.of(ids).size <= max_keys
    expect profile.uses() == ids.size
    if fits { expect profile.bins == plain.profile().bins }
    for size in 0..=max_keys + 1 {
      expect profile.is_exact_at(size) == (fits or size <= near_size)
      if profile.is_exact_at(size) {
        expect profile.repeats_within(size - 1) == scanned.count(distance => distance < size)
      }
    }
  }

  // These distances are too short to be rounded.
  bins = profiler.profile().bins
  for distance in Set.of(returned) {
    count = returned.count(other => other == distance)
    expect bins.any(bin => bin.distance == distance and bin.repeats >= count)
  }
}
