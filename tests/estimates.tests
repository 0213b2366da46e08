// A sample of a thousand keys has to give nearly the answers that following all of them does.

import random
import reuse { Profile, Profiler }

const sample_size = 1000

fn profile_of(keys: [Int], max_keys: Size, seed: u64) -> Profile {
  var profiler = Profiler<Int>.new(max_keys, seed)
  for key in keys { profiler.record(key) }
  profiler.profile()
}

fn share(profile: Profile, distance: Int) -> F64 {
  profile.share_within(distance) else panic("these keys have repeats")
}

// With 1000 keys, the standard error of a scaled count or distance is about 3%.
fn is_within_a_tenth(estimate: Int, truth: Int) -> Bool { (estimate - truth).abs() <= truth / 10 }

fn expect_close_to_exact(keys: [Int]) {
  exact = profile_of(keys, keys.size, 0)
  for seed in 0..4 {
    sampled = profile_of(keys, sample_size, u64(seed))
    expect exact.is_exact() and sampled.one_in >= 8
    expect sampled.uses() == keys.size and is_within_a_tenth(sampled.first_uses, exact.first_uses)
    for distance in [500, 1000, 2000, 4000, 8000, 16_000] {
      expect (share(sampled, distance) - share(exact, distance)).abs() <= 0.06
    }
  }
}

test "keys that are all as likely" {
  var rng = random.new(1)
  expect_close_to_exact(List.filled_by(100_000, _ => rng.below(12_000)))
}

test "a few keys that have most of the uses" {
  var rng = random.new(1)
  expect_close_to_exact(List.filled_by(100_000, _ => rng.below(1 << rng.between(0, 15))))
}

test "a loop over too many keys returns at its length" {
  profile = profile_of(List.filled_by(100_000, at => at % 20_000), sample_size, each(0, 1, 2))
  expect share(profile, 18_000) == 0.0 and share(profile, 22_000) == 1.0
  expect is_within_a_tenth(profile.first_uses, 20_000)
}

test "one busy key is noticed whether or not it's followed" {
  keys = List.filled_by(60_000, at => if at % 2 == 0 { -1 } else { at })
  profile = profile_of(keys, sample_size, u64(each(0..6)))
  expect is_within_a_tenth(profile.repeats(), 30_000) and share(profile, 200) >= 0.99
}

test "keys that never return show no repeats" {
  profile = profile_of(List.filled_by(50_000, at => at), sample_size, u64(each(0..6)))
  expect profile.first_uses == 50_000 and profile.share_within(50_000) is none
}

test "rare repeats aren't swamped by the error in the first uses" {
  keys = List.filled_by(50_000, at => if at % 20 == 19 and at > 5010 { at - 5010 } else { at })
  profile = profile_of(keys, sample_size, u64(each(0..6)))

  // About 100 followed keys come between, so a distance has a standard error of 500.
  expect share(profile, 5010 - 3 * 500) == 0.0 and share(profile, 5010 + 3 * 500) == 1.0
}

test "a loop inside a larger one has a knee for each" {
  keys =
    List.filled_by(120_000, at => if at % 2 == 0 { -1 - at / 2 % 1500 } else { at / 2 % 15_000 })
  expect profile_of(keys, keys.size, 0).knees() == [3000, 16_500]

  // About 170 followed keys fit in the first knee, so its standard error is 8%.
  knees = profile_of(keys, sample_size, u64(each(0..4))).knees()
  expect knees.size == 2 and 2250 <= knees[0] <= 3750 and is_within_a_tenth(knees[1], 16_500)
}

test "a sample that's short of busy keys doesn't invent a tiny knee" {
  var rng = random.new(1)
  keys =
    List.filled_by(40_000, _ => if rng.chance(0.7) { -1 - rng.below(200) } else { rng.below(5000) })
  for seed in 0..20 {
    knees = profile_of(keys, sample_size, u64(seed)).knees()
    expect knees.first() is some(smallest) and smallest >= 100
  }
}

// A loop over 500 keys, whose 49,500 repeats are counted before sampling begins, and then enough
// new keys that only one in about twenty is followed.
fn loop_and_then_scan() -> List<Int> {
  List.filled_by(50_000, at => at % 500) + List.filled_by(20_000, at => 10_000 + at)
}

fn repeats_at(profile: Profile, distance: Int) -> Int {
  profile.repeats_within(distance) - profile.repeats_within(distance - 1)
}

// The first seed follows too many of the later loop's keys, and the second too few.
test "an error in a later loop doesn't change the repeats that were counted exactly" {
  keys = loop_and_then_scan() + List.filled_by(200_000, at => -1 - at % 1000)
  expect repeats_at(profile_of(keys, sample_size, each(7, 1)), 499) == 49_500
}

test "a later busy key's repeats aren't added to those that were counted exactly" {
  keys = loop_and_then_scan() + List.filled(20_000, -1)
  profile = profile_of(keys, sample_size, u64(each(0..6)))
  expect repeats_at(profile, 499) == 49_500
    and is_within_a_tenth(profile.repeats_within(100), 20_000)
}

// The profile of the keys in `during`, which are used after those in `before`.
fn period_of(before: [Int], during: [Int], max_keys: Size, seed: u64) -> Profile {
  var profiler = Profiler<Int>.new(max_keys, seed)
  for key in before { profiler.record(key) }
  earlier = profiler.profile()
  for key in during { profiler.record(key) }
  profiler.profile().since(earlier)
}

test "a sampled period is close to the exact one, whatever came before" {
  var rng = random.new(1)
  keys = List.filled_by(100_000, _ => rng.below(12_000))
  before = each([], keys[..500], keys[..30_000].reversed(), loop_and_then_scan())
  exact = period_of(before, keys, 1_000_000, 0)
  sampled = period_of(before, keys, sample_size, 0)
  expect exact.is_exact() and sampled.one_in >= 8 and sampled.uses() == keys.size
  for distance in [500, 1000, 2000, 4000, 8000, 16_000] {
    expect (share(sampled, distance) - share(exact, distance)).abs() <= 0.06
  }
}

test "a short period of keys that never return shows no repeats" {
  keys = List.filled_by(52_000, at => at)
  period = period_of(keys[..50_000], keys[50_000..], sample_size, u64(each(0..6)))
  expect period.first_uses == 2000 and period.bins.is_empty()
}

test "a period with one busy key and no new ones has no first uses" {
  period = period_of(loop_and_then_scan(), List.filled(20_000, 0), sample_size, u64(each(0..6)))
  expect period.first_uses == 0 and period.repeats_within(100) >= 19_999
}

// The busy key isn't followed, so the earlier profile has its repeats only as a correction. The
// later one puts them down to chance, and drops them.
test "a period isn't spoiled by a correction that the later profile takes back" {
  var profiler = Profiler<Int>.new(sample_size)
  for key in 0..20_000 { profiler.record(key) }
  for _ in 0..5000 { profiler.record(0) }
  earlier = profiler.profile()
  for key in 20_000..200_000 { profiler.record(key) }
  later = profiler.profile()
  expect earlier.repeats() > 4000 and later.repeats() == 0

  period = later.since(earlier)
  expect period.first_uses == 180_000 and period.bins.is_empty()
}
