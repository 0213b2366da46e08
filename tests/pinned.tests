// These hashes and estimates aren't the only right ones, but users have them already. A change that
// moves one changes their answers, so it has to be meant.

import reuse { Bin, Profiler }

test "keys of each kind keep their hashes" {
  expect Profiler<Int>.new().hash_of(0) == 20_303_041_206_893_780
  expect Profiler<Text>.new().hash_of("saw") == 12_606_609_566_230_639
  expect Profiler<List<Int>>.new().hash_of([0, 1]) == 14_933_181_735_820_066
  expect Profiler<Int>.new(seed: 7).hash_of(42) == 60_077_127_589_790_372
}

test "a sample of one key" {
  var profiler = Profiler<Int>.new(1)
  outcomes = [1, 1, 2, 2, 1, 1].map(key => profiler.record(key))
  expect outcomes == [:first, :repeat(0), :first, :repeat(1), :skipped, :skipped]

  profile = profiler.profile()
  expect profile.one_in == 2 and profile.first_uses == 2
  expect profile.bins == [Bin { distance: 0, repeats: 1 }, Bin { distance: 1, repeats: 3 }]
}

test "a sampled period that starts at an exact profile" {
  var profiler = Profiler<Int>.new(100, near_size: 10)
  for at in 0..100 { profiler.record(at % 50) }
  earlier = profiler.profile()
  expect earlier.is_exact()

  for key in 1000..2000 { profiler.record(key) }
  for at in 0..100 { profiler.record(5000 + at % 5) }
  period = profiler.profile().since(earlier)
  expect period.one_in == 13 and period.first_uses == 1005
  expect period.bins == [Bin { distance: 4, repeats: 95 }]
  expect period.is_exact_at(10) and not period.is_exact_at(11)
}

// With `sparsest_loop` at 6 in src/correction.stet, chance takes the busy key's uses and its knee.
test "a busy key beside a loop that has few followed keys" {
  var profiler = Profiler<Int>.new(1000, seed: 15)
  for round in 0..20_000 {
    profiler.record(-1)
    profiler.record(round % 1000)
    for at in 0..8 { profiler.record(1_000_000 + 8 * round + at) }
  }

  profile = profiler.profile()
  expect profile.one_in == 175 and profile.first_uses == 156_997 and profile.repeats() == 43_003
  expect profile.knees() == [175, 10_248]
}

test "the shop in README.md gets the sizes that are shown there" {
  var profiler = Profiler<Text>.new(max_keys: 16_384, near_size: 1000)
  for visit in 0..500_000 {
    profiler.record("/offers/{visit % 100}")
    profiler.record("/products/{visit % 50_000}")
  }

  profile = profiler.profile()
  expect profile.size_for_share_of_uses(0.4) == 200 and profile.is_exact_at(200)
  expect profile.size_for_share_of_uses(0.9) == 50_432 and profile.one_in == 4
}
