// Why a share rises with the size, and only at a bin.

part of profile

proof fn share_rises(less: Int, more: Int, total: Int) {
  require 0 <= less <= more <= total <= 1 << 56, total > 0

  claim F64(less) / F64(total) <= F64(more) / F64(total)
}

proof fn share_of_more_is_less(served: Int, fewer: Int, more: Int) {
  require 0 <= served <= fewer <= more <= 1 << 56, fewer > 0

  claim F64(served) / F64(more) <= F64(served) / F64(fewer)
}

// The size that just serves the first `count` bins.
spec fn Profile.size_serving(self, count: Int) -> Int {
  require 0 <= count <= @bins.size

  if count == 0 { 0 } else { @bins[count - 1].distance + 1 }
}

proof fn serves_first_bins(profile: Profile, count: Size) {
  require count <= profile.bins.size

  claim profile.repeats_between(0, profile.size_serving(count)) == profile.totals[count]
  claim every size in 0..profile.size_serving(count) {
    profile.repeats_between(0, size) <= profile.totals[count - 1]
  }
}

proof fn wider_gains_more(profile: Profile, from: Int, to: Int, wider_from: Int, wider_to: Int) {
  require profile.repeats() > 0
  require every bin in profile.bins {
    if from <= bin.distance < to { wider_from <= bin.distance < wider_to }
  }

  claim profile.share_between(from, to) <= profile.share_between(wider_from, wider_to)

  share_rises(
    profile.repeats_between(from, to),
    profile.repeats_between(wider_from, wider_to),
    profile.repeats(),
  )
}

proof fn knee_is_past_previous(profile: Profile, size: Int, previous: Int, min_gain: F64) {
  require min_gain > 0.0, profile.is_knee(size, previous, min_gain)

  claim any bin in profile.bins { previous <= bin.distance < size and bin.distance >= 0 }

  prove if profile.repeats_between(max(size / 2, previous), size) == 0 {
    profile.share_between(max(size / 2, previous), size) == 0.0
  }
}

// If more room serves no more repeats, it can only be a knee where the smaller size is one too.
proof fn no_knee_between_bins(
  profile: Profile,
  size: Int,
  larger: Int,
  previous: Int,
  min_gain: F64,
) {
  require 0 <= size <= larger, every bin in profile.bins { not (size <= bin.distance < larger) }
  require profile.is_knee(larger, previous, min_gain)

  claim profile.is_knee(size, previous, min_gain)

  wider_gains_more(profile, max(larger / 2, previous), larger, max(size / 2, previous), size)
  wider_gains_more(profile, size, 2 * size, larger, 2 * larger)
}

// Whether the knees are right for every size that doesn't serve the bin at `next`.
spec fn Profile.knees_agree(self, knees: [Size], next: Int, min_gain: F64) -> Bool {
  require next >= 0

  every size: Size {
    if next >= @bins.size or size <= @bins[next].distance {
      knees.has(size) == @is_knee(size, knee_before(knees, size), min_gain)
    }
  }
}

proof fn no_knee_before_bins(profile: Profile, min_gain: F64) {
  require min_gain > 0.0

  claim profile.knees_agree([], 0, min_gain)

  prove every size: Size {
    if profile.is_knee(size, 0, min_gain) {
      profile.bins.size > 0 and size > profile.bins[0].distance
    }
  } by {
    // A knee gains something, so it serves at least one bin.
    knee_is_past_previous(profile, size, 0, min_gain)
  }
}

proof fn one_more_size(
  profile: Profile,
  before: [Size],
  after: [Size],
  at: Size,
  min_gain: F64,
  size: Size,
) {
  require min_gain > 0.0, at < profile.bins.size, profile.knees_agree(before, at, min_gain)

  spec next = profile.bins[at].distance + 1

  require every knee in before { knee < next }
  require after
    == if profile.is_knee(next, before.last() else 0, min_gain) { before + [next] } else { before }
  require at + 1 >= profile.bins.size or size <= profile.bins[at + 1].distance

  claim after.has(size) == profile.is_knee(size, knee_before(after, size), min_gain)

  if size <= next {
    prove knee_before(after, size) == knee_before(before, size)
  } else {
    previous = after.last() else 0
    if profile.is_knee(size, previous, min_gain) {
      no_knee_between_bins(profile, next, size, previous, min_gain)
      knee_is_past_previous(profile, next, previous, min_gain)
    }
  }
}
