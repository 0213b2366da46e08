import ../tests/model { scanned_knees }

fn exact_profile(first_uses: Size, bins: [Bin]) -> Profile {
  require every at in 1..bins.size { bins[at - 1].distance < bins[at].distance }

  of_estimate(Estimate { first_uses, bins }, one_in: 1, near_size: 0, checkpoint: none)
}

fn profile_of(counts: [(Int, Int)]) -> Profile {
  exact_profile(0, counts.map(((distance, repeats)) => Bin { distance, repeats }))
}

// Makes a profile from any list, by taking each distance as the gap after the previous one.
fn drawn_profile(steps: [(u8, u8)], first_uses: Size = 0) -> Profile {
  var bins = List<Bin>(), distance = -1
  for (gap, repeats) in steps {
    distance += 1 + Int(gap) / 8
    bins.push(Bin { distance, repeats: 1 + Int(repeats) })
  }

  exact_profile(first_uses, bins)
}

test "the share within a distance includes that distance" {
  profile = profile_of([(0, 1), (3, 2), (10, 1)])
  shares = [-1, 0, 2, 3, 9, 10].map(distance => profile.share_within(distance))
  expect shares == [0.0, 0.25, 0.25, 0.75, 0.75, 1.0]
  expect profile.share_within(Int.min_value()) == 0.0
  expect profile.share_within(Int.max_value()) == 1.0
}

test "a repeat needs room for its own key and those in between" {
  profile = profile_of([(0, 1), (3, 2), (10, 1)])
  expect [0, 1, 3, 4].map(size => profile.share_served(size)) == [0.0, 0.25, 0.25, 0.75]
  expect [0.0, 0.25, 0.26, 0.75, 1.0].map(share => profile.size_for(share)) == [0, 1, 4, 4, 11]
}

test "with no repeats there's no share and no size" {
  profile = profile_of([])
  expect profile.repeats() == 0 and profile.repeats_within(5) == 0
  expect profile.share_within(5) is none and profile.size_for(each(0.0, 0.5)) is none
}

test "the size for a share serves it, and one less doesn't" (steps: List<(u8, u8)>, part: u8) {
  profile = drawn_profile(steps + [(0, 0)])
  share = F64(part) / 255.0
  size = profile.size_for(share) else panic("there's a repeat")
  expect profile.share_served(size) is some(served) and served >= share
  if size > 0 {
    expect profile.share_served(size - 1) is some(less) and less < share
  }
}

test "the share of all uses rises with the size, and stays within that of the repeats" (
  steps: List<(u8, u8)>,
  first_uses: u16,
) {
  profile = drawn_profile(steps + [(0, 0)], first_uses)
  var previous = 0.0
  for size in 0..=32 * steps.size + 1 {
    share = profile.share_of_uses_served(size) else panic("there's a use")
    expect profile.share_served(size) is some(of_repeats) and previous <= share <= of_repeats
    previous = share
  }

  expect previous == F64(profile.repeats()) / F64(profile.repeats() + first_uses)
}

test "the size for a share of all uses matches a search of every size" (
  steps: List<(u8, u8)>,
  first_uses: u8,
  part: u8,
) {
  profile = drawn_profile(steps, first_uses)
  shares = List.filled_by(32 * steps.size + 1, size => profile.share_of_uses_served(size))

  // The last of these is met exactly.
  for wanted in [0.0, 1.0, F64(part) / 255.0, shares[Int(part) % shares.size] else 0.5] {
    expect profile.size_for_share_of_uses(wanted)
      == shares.find_where(share => share is some(served) and served >= wanted)
  }
}

fn knees_of(counts: [(Int, Int)]) -> List<Size> { profile_of(counts).knees() }

test knees_of {
  []                          => []
  [(0, 7)]                    => [1]
  [(9, 50), (999, 50)]        => [10, 1000]
  [(9, 50), (19, 50)]         => [20]
  [(9, 50), (20, 50)]         => [10, 21]
  [(9, 95), (999, 5)]         => [10, 1000]
  [(9, 96), (999, 4)]         => [10]
  [(9, 951), (999, 49)]       => [10]
  [(9, 96), (10, 2), (11, 2)] => [10]
}

test "a curve on which no doubling helps much has no knee" {
  // Each size that's a power of two serves another 4%.
  profile = profile_of(List.filled_by(25, power => ((1 << power) - 1, 1)))
  expect profile.knees().is_empty() and profile.knees(0.04) == [1 << 24]
}

type Percent = Int where 1 <= it <= 100

test "knees match a search of every size" (drawn: List<(u8, u8)>, percent: Percent) {
  distances = drawn.map(((distance, shift)) => Int(distance) >> (shift % 6))
  counts = Set.of(distances)
    .keys()
    .sorted()
    .map(distance => (distance, distances.count(other => other == distance)))
  expect profile_of(counts).knees(F64(percent) / 100.0) == scanned_knees(distances, percent)
}
