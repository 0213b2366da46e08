test "a sample that's scaled past the range of an Int still gives a profile" {
  one_in = 1 << 56
  var tally = Tally.new(10)
  tally.add_first_use(0, one_in)
  for _ in 0..1000 { _ = tally.add_repeat(0, 9, one_in) }
  profile = tally.profile(one_in)
  expect profile.first_uses == 1 and profile.repeats_within(1001) == 1000
}

// Four hundred first uses were followed, at one in ten, and then a hundred repeats at a distance of
// 49 and a hundred at 99. They stand for 6000 uses.
fn tally_with_uses(uses: Int) -> Tally {
  var tally = Tally.new(1000)
  for _ in 0..uses - 600 { tally.add_skipped() }
  for _ in 0..400 { tally.add_first_use(0, 10) }
  for at in 0..200 {
    _ = tally.add_repeat(0, if at < 100 { 4 } else { 9 }, 10)
  }

  tally
}

fn bins_with_uses(uses: Int) -> List<(Int, Int)> {
  tally_with_uses(uses).profile(10).bins.map(bin => (bin.distance, bin.repeats))
}

// Three standard errors are 14.2% of the true number of uses, so chance explains 5253 to 6995. Past
// that, it explains up to 1800 missing repeats at the distances that were seen.
test bins_with_uses {
  6000 => [(49, 1000), (99, 1000)]
  6990 => [(49, 1165), (99, 1165)]
  5256 => [(49, 876), (99, 876)]
  7000 => [(49, 1500), (99, 1500)]
  9000 => [(9, 1200), (49, 1900), (99, 1900)]
  5250 => [(49, 250), (99, 1000)]
  4500 => [(49, 100), (99, 400)]
  1000 => [(49, 100), (99, 100)]
}

// These repeats stand for 100 skipped ones, which are 111 uses at one in ten. One followed key
// stands for ten, so chance explains 3 * 111 * sqrt(9 / 10) more.
test "repeats that are sooner than the sample can tell rest on one followed key" {
  var tally = Tally.new(1000)
  for _ in 0..8500 { tally.add_skipped() }
  for _ in 0..400 { tally.add_first_use(0, 10) }
  for _ in 0..100 { _ = tally.add_repeat(0, 0, 2) }
  expect tally.profile(10).bins.map(bin => (bin.distance, bin.repeats)) == [(1, 515), (9, 4485)]
}

type Rate = Int where 2 <= it <= 10
type Distance = Int where 0 <= it < 20
type Step = first_uses(u8) | repeats(u8, Distance) | skips(u8)

// Twenty first uses and `count` repeats are exact, and the steps are sampled. The 200 repeats at a
// distance of 0 keep the number of uses from limiting any other distance.
fn profile_after(count: Int, distance: Distance, steps: [Step], one_in: Rate) -> Profile {
  var tally = Tally.new(1000)
  for _ in 0..20 { tally.add_first_use(0, 1) }
  for _ in 0..200 { _ = tally.add_repeat(0, 0, 1) }
  for _ in 0..count { _ = tally.add_repeat(0, distance, 1) }
  for step in steps {
    match step {
      :first_uses(uses) => for _ in 0..uses { tally.add_first_use(0, one_in) }
      :repeats(uses, between) => for _ in 0..uses { _ = tally.add_repeat(0, between, one_in) }
      :skips(uses) => for _ in 0..Int(uses) * (one_in - 1) { tally.add_skipped() }
    }
  }

  tally.profile(one_in)
}

test "repeats from before sampling add themselves to a profile, and change nothing else" (
  count: u16,
  distance: Distance,
  steps: List<Step>,
  one_in: Rate,
) {
  without = profile_after(0, distance, steps, one_in)
  profile = profile_after(count, distance, steps, one_in)
  expect profile.first_uses == without.first_uses
  for limit in 0..200 {
    added = if limit >= distance { Int(count) } else { 0 }
    expect profile.repeats_within(limit) == without.repeats_within(limit) + added
  }
}

// The same sample as `tally_with_uses`, with a near size of 60.
fn bins_past_near_size(uses: Int, near_repeats: Int) -> List<(Int, Int)> {
  var tally = Tally.new(1000, 60)
  for _ in 0..uses - 600 { tally.add_skipped() }
  for _ in 0..400 { tally.add_first_use(0, 10) }
  for _ in 0..near_repeats { tally.add_near_repeat(59) }
  for at in 0..200 {
    _ = tally.add_repeat(0, if at < 100 { 4 } else { 9 }, 10)
  }

  tally.profile(10).bins.map(bin => (bin.distance, bin.repeats))
}

// No correction reaches under the near size, and the near repeats don't widen the margin for
// chance.
test bins_past_near_size {
  6000, 0      => [(60, 1000), (99, 1000)]
  6990, 7      => [(59, 7), (60, 1165), (99, 1165)]
  7000, 50_000 => [(59, 50_000), (60, 1500), (99, 1500)]
  9000, 0      => [(60, 3100), (99, 1900)]
  5250, 50_000 => [(59, 50_000), (60, 250), (99, 1000)]
  1000, 7      => [(59, 7), (60, 100), (99, 100)]
}

// After 100,000 first uses at one in ten, a period has these uses, and its repeats are at 49.
fn period_of(first_uses: Int, repeats: Int, skipped: Int) -> (Int, List<(Int, Int)>) {
  var tally = Tally.new(1000)
  for _ in 0..90_000 { tally.add_skipped() }
  for _ in 0..10_000 { tally.add_first_use(0, 10) }
  earlier = copy tally
  for _ in 0..skipped { tally.add_skipped() }
  for _ in 0..first_uses { tally.add_first_use(0, 10) }
  for _ in 0..repeats { _ = tally.add_repeat(0, 4, 10) }

  period = tally.profile_since(earlier, 10)
  (period.first_uses, period.bins.map(bin => (bin.distance, bin.repeats)))
}

// Chance explains an error of 9 * sqrt(uses), so a sample that stands for 1000 uses could be of up
// to 1327, and an empty one of up to 81. That holds whether or not the period has new keys.
test period_of {
  0, 0, 0      => (0, [])
  50, 50, 900  => (500, [(49, 500)])
  100, 0, 1227 => (1327, [])
  100, 0, 1228 => (1000, [(9, 328)])
  0, 100, 1200 => (0, [(49, 1300)])
  0, 0, 80     => (80, [])
  0, 0, 82     => (0, [(9, 82)])
  1, 1, 0      => (1, [(49, 1)])
}
