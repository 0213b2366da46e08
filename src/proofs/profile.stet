// Why a share rises with the size, and only at a bin.

part of profile

proof fn share_rises(less: Int, more: Int, total: Int) {
  require 0 <= less <= more <= total <= 1 << 56, total > 0

  claim F64(less) / F64(total) <= F64(more) / F64(total)
}

// The size that just serves the first `count` bins.
spec fn Profile.size_serving(self, count: Int) -> Int {
  require 0 <= count <= @bins.size

  if count == 0 { 0 } else { @bins[count - 1].distance + 1 }
}

proof fn serves_first_bins(profile: Profile, count: Size) {
  require count <= profile.bins.size

  claim profile.repeats_between(0, profile.size_serving(count)) == profile.totals[count]
  claim every size in 0..profile.size_serving(count) {
    profile.repeats_between(0, size) <= profile.totals[count - 1]
  }
}
