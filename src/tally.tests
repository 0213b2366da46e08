import ../test/support { as_pairs }

fn Estimate.repeats_within(self, distance: Int) -> Int {
  @bins.sum(bin => if bin.distance <= distance { bin.repeats } else { 0 })
}

test "a sample that's scaled past the range of an Int still gives an estimate" {
  one_in = 1 << 56
  var tally = Tally.new(10)
  tally.add_first_use(0, one_in)
  for _ in 0..1000 { _ = tally.add_repeat(0, 9, one_in) }
  estimate = tally.estimate(one_in)
  expect estimate.first_uses == 1 and estimate.repeats_within(1001) == 1000
}

// At one in ten, 384 first uses and 128 repeats at a distance of 99 were followed, and they're
// spread evenly over the groups. So were a hundred repeats at 49, of just four keys. They all stand
// for 6120 uses.
fn tally_with_uses(uses: Int, near_size: Size = 0) -> Tally {
  var tally = Tally.new(1000, near_size)
  for _ in 0..uses - 612 { tally.add_skipped() }
  for hash in 0..384 { tally.add_first_use(hash, 10) }
  for hash in 0..128 { _ = tally.add_repeat(hash, 9, 10) }
  for at in 0..100 { _ = tally.add_repeat(at % 4, 4, 10) }
  tally
}

fn bins_with_uses(uses: Int) -> List<(Int, Int)> {
  as_pairs(tally_with_uses(uses).estimate(10).bins)
}

// The four keys have a standard error of 459, and chance explains up to 2168 missing uses. Past
// that, it explains 1377. The other keys only lose uses once the four have none left to lose.
test bins_with_uses {
  6120 => [(49, 1000), (99, 1280)]
  8288 => [(49, 3168), (99, 1280)]
  8289 => [(9, 792), (49, 2377), (99, 1280)]
  9000 => [(9, 1503), (49, 2377), (99, 1280)]
  5500 => [(49, 380), (99, 1280)]
  5220 => [(49, 100), (99, 1280)]
  1012 => [(49, 100), (99, 228)]
}

// These repeats stand for 100 skipped ones, all of one key, so their standard error is about 105.
test "repeats that are sooner than the sample can tell rest on one followed key" {
  var tally = Tally.new(1000)
  for _ in 0..8500 { tally.add_skipped() }
  for hash in 0..400 { tally.add_first_use(hash, 10) }
  for _ in 0..100 { _ = tally.add_repeat(0, 0, 2) }
  expect as_pairs(tally.estimate(10).bins) == [(1, 513), (9, 4487)]
}

// One key's groups would give its 1000 uses a standard error of 1046. The thousand keys that come
// between its uses give them one of 94.
test "one followed key that returns late doesn't excuse the loss of a busy one" {
  var tally = Tally.new(1000)
  for _ in 0..3456 + 900 + 2000 { tally.add_skipped() }
  for hash in 0..384 { tally.add_first_use(hash, 10) }
  for _ in 0..100 { _ = tally.add_repeat(0, 99, 10) }
  expect as_pairs(tally.estimate(10).bins) == [(9, 1719), (999, 1281)]
}

type Rate = Int where 2 <= it <= 10
type Distance = Int where 0 <= it < 20
type Step = first_uses(u8) | repeats(u8, Distance) | skips(u8)

// Twenty first uses and `count` repeats are exact, and the steps are sampled. The 200 repeats at a
// distance of 0 keep the number of uses from limiting any other distance.
fn estimate_after(count: Int, distance: Distance, steps: [Step], one_in: Rate) -> Estimate {
  var tally = Tally.new(1000)
  for _ in 0..20 { tally.add_first_use(0, 1) }
  for _ in 0..200 { _ = tally.add_repeat(0, 0, 1) }
  for _ in 0..count { _ = tally.add_repeat(0, distance, 1) }
  for step in steps {
    match step {
      :first_uses(uses) => for hash in 0..Int(uses) { tally.add_first_use(hash, one_in) }
      :repeats(uses, between) => for _ in 0..uses { _ = tally.add_repeat(between, between, one_in) }
      :skips(uses) => for _ in 0..Int(uses) * (one_in - 1) { tally.add_skipped() }
    }
  }

  tally.estimate(one_in)
}

test "repeats from before sampling add themselves to an estimate, and change nothing else" (
  count: u16,
  distance: Distance,
  steps: List<Step>,
  one_in: Rate,
) {
  without = estimate_after(0, distance, steps, one_in)
  estimate = estimate_after(count, distance, steps, one_in)
  expect estimate.first_uses == without.first_uses
  for limit in 0..200 {
    added = if limit >= distance { Int(count) } else { 0 }
    expect estimate.repeats_within(limit) == without.repeats_within(limit) + added
  }
}

// The same sample as `tally_with_uses`, with a near size of 60.
fn bins_past_near_size(uses: Int, near_repeats: Int) -> List<(Int, Int)> {
  var tally = tally_with_uses(uses, 60)
  for _ in 0..near_repeats { tally.add_near_repeat(59) }
  as_pairs(tally.estimate(10).bins)
}

// No correction reaches under the near size, and the near repeats have no part in it.
test bins_past_near_size {
  6120, 0      => [(60, 1000), (99, 1280)]
  8288, 7      => [(59, 7), (60, 3168), (99, 1280)]
  8289, 50_000 => [(59, 50_000), (60, 3169), (99, 1280)]
  9000, 0      => [(60, 3880), (99, 1280)]
  5500, 50_000 => [(59, 50_000), (60, 380), (99, 1280)]
  1012, 7      => [(59, 7), (60, 100), (99, 228)]
}

// After 100,000 first uses at one in ten, a period has these uses, and its repeats are at 49.
fn period_of(first_uses: Int, repeats: Int, skipped: Int) -> (Int, List<(Int, Int)>) {
  var tally = Tally.new(1000)
  for _ in 0..90_000 { tally.add_skipped() }
  for _ in 0..10_000 { tally.add_first_use(0, 10) }
  earlier = copy tally
  for _ in 0..skipped { tally.add_skipped() }
  for hash in 0..first_uses { tally.add_first_use(hash, 10) }
  for hash in 0..repeats { _ = tally.add_repeat(hash, 4, 10) }

  period = tally.since(earlier).estimate(10)
  (period.first_uses, as_pairs(period.bins))
}

// A followed use in each of half the groups leaves room for 240 more by chance, and an empty sample
// for 144. That holds whether or not the period has new keys.
test period_of {
  0, 0, 0     => (0, [])
  50, 50, 900 => (500, [(49, 500)])
  32, 0, 528  => (560, [])
  32, 0, 529  => (320, [(9, 241)])
  0, 32, 528  => (0, [(49, 560)])
  0, 0, 144   => (144, [])
  0, 0, 145   => (0, [(9, 145)])
  1, 1, 0     => (1, [(49, 1)])
}
