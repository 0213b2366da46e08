// A histogram of distances, and the questions that a planner asks of it.

part proofs/profile

import ./histogram { Bin, is_ascending, repeats_at }
import ./sampling { OneIn, Scrambler }
import ./tally { Estimate, Tally }

const default_min_gain = 0.05

// What a period needs to know of the profiler at each of its ends. The tally has the key limit and
// the near size, and each seed has a scrambler of its own.
type Checkpoint { scrambler: Scrambler, tally: Tally }

// What a profiler had seen at one moment, or between two. Later uses don't change it.
pub type Profile {
  // One key in this many was being followed. Unless that's 1, the first uses and the distances of
  // `near_size` or more are estimates, and sizes there that are closer together than this can't be
  // told apart.
  pub readonly one_in: Int,
  // The repeats at distances under this are exact, sampled or not.
  pub readonly near_size: Size,
  pub readonly first_uses: Size,
  // The histogram, from the shortest distance to the longest.
  pub readonly bins: List<Bin>,
  // The number of repeats before each bin, and then in all of them.
  totals: List<Size>,
  // A period's profile has none.
  checkpoint: Checkpoint?,
}
  claim is_ascending(@bins)
  claim @totals.size == @bins.size + 1
  claim every at, total in @totals { total == @bins[..at].sum(bin => bin.repeats) }
  claim if @checkpoint is some(checkpoint) {
    sums_up(checkpoint.tally, @one_in, @near_size, @first_uses, @bins)
  }

// Whether these have all of the tally's uses, and just what it saw wherever they're exact.
spec fn sums_up(tally: Tally, one_in: Int, near_size: Int, first_uses: Int, bins: [Bin]) -> Bool {
  near_size == tally.near_size
    and first_uses + bins.sum(bin => bin.repeats) == tally.use_count()
    and (if one_in == 1 { tally.is_exact() and first_uses == tally.seen_first_uses })
    and every distance: Int {
      if one_in == 1 or 0 <= distance < near_size {
        repeats_at(bins, distance) == tally.seen.weight_in(distance)
      }
    }
}

// Builds a profiler's own profile if it's given a checkpoint, and otherwise a period's.
fn of_estimate(
  take estimate: Estimate,
  one_in: Int,
  near_size: Size,
  take checkpoint: Checkpoint?,
) -> Profile {
  proved require is_ascending(estimate.bins)
  proved require if checkpoint is some(kept) {
    sums_up(kept.tally, one_in, near_size, estimate.first_uses, estimate.bins)
  }

  claim result.first_uses == estimate.first_uses and result.bins == estimate.bins
  claim result.one_in == one_in and result.near_size == near_size
  claim result.checkpoint == checkpoint

  Estimate { first_uses, bins } = take estimate
  var totals: List<Size> = [0], total: Size = 0
  totals.reserve(bins.size)
  for bin in bins {
    total += bin.repeats
    totals.push(total)
  }

  Profile { one_in, near_size, first_uses, bins, totals, checkpoint }
}

// Returns a profile of all of a profiler's uses, at which a period can start or end.
pub fn of_profiler(tally: Tally, one_in: OneIn, scrambler: Scrambler) -> Profile {
  require one_in > 1 or tally.is_exact()

  of_estimate(tally.estimate(one_in), one_in, tally.near_size, Checkpoint { scrambler, tally })
}

// Returns the profile of just the uses after `earlier` was taken and before this was. A repeat
// keeps its distance even if its key's previous use came before, and a first use is a key's first
// ever. It has this profile's rate, and is exact at the same sizes.
//
//     for key in warm_up { profiler.record(key) }
//     warm = profiler.profile()
//     for key in rest { profiler.record(key) }
//     steady = profiler.profile().since(warm)
//
// It panics if `earlier` has more uses, if the key limits, seeds or near sizes differ, or if either
// is itself a period's profile. Both have to come from one profiler, but two profilers with the
// same settings can't always be told apart, and then the answer means nothing.
pub fn Profile.since(self, earlier: Profile) -> Profile {
  claim result.is_period() and not @is_period() and not earlier.is_period()
  claim result.uses() == @uses() - earlier.uses()
  claim result.one_in == @one_in and result.near_size == @near_size == earlier.near_size
  claim every bin in result.bins { bin.repeats > 0 }

  spec both_exact = @is_exact() and earlier.is_exact()
  claim if both_exact { result.first_uses == @first_uses - earlier.first_uses }
  claim every distance: Int {
    if both_exact or 0 <= distance < @near_size {
      repeats_at(result.bins, distance)
        == repeats_at(@bins, distance) - repeats_at(earlier.bins, distance)
    }
  }

  end = @checkpoint else panic("the later profile is itself a period's")
  start = earlier.checkpoint else panic("the earlier profile is itself a period's")
  if start.tally.max_keys() != end.tally.max_keys() { panic("the key limits differ") }
  if start.scrambler != end.scrambler { panic("the seeds differ") }
  if earlier.near_size != @near_size { panic("the near sizes differ") }
  if earlier.uses() > @uses() { panic("the earlier profile has more uses than the later") }
  if not end.tally.includes(start.tally) { panic("the profiles are of different profilers") }

  // The counts are subtracted before they're corrected, since a correction can leave a later
  // profile with less in a bin than an earlier one.
  period = end.tally.since(start.tally)
  of_estimate(period.estimate(@one_in), @one_in, @near_size, checkpoint: none)
}

// Whether it came from `since`, and not straight from a profiler.
pub spec fn Profile.is_period(self) -> Bool { @checkpoint is none }

pub fn Profile.is_exact(self) -> Bool { @one_in == 1 }

// Says whether the number of repeats that this size serves is exact, and so its share of all uses.
// Shares of the repeats, their sizes and the knees also rest on the total of repeats, which is an
// estimate unless the whole profile is exact.
pub fn Profile.is_exact_at(self, size: Size) -> Bool {
  claim result == (@one_in == 1 or size <= @near_size)

  @is_exact() or size <= @near_size
}

pub fn Profile.repeats(self) -> Size {
  claim result == @bins.sum(bin => bin.repeats)

  @totals[@bins.size]
}

// Returns how many uses were recorded, which is exact even when keys are sampled.
pub fn Profile.uses(self) -> Size {
  claim result == @first_uses + @bins.sum(bin => bin.repeats)

  @first_uses + @repeats()
}

// Returns how many repeats had at most `distance` other keys since their key's previous use.
pub fn Profile.repeats_within(self, distance: Int) -> Size {
  claim result == @bins.sum(bin => if bin.distance <= distance { bin.repeats } else { 0 })

  @totals[@bins.partition_point(bin => bin.distance <= distance)]
}

// Returns `repeats_within` as a share of all the repeats, from 0 to 1, or none if there are none.
pub fn Profile.share_within(self, distance: Int) -> F64? {
  claim (result is none) == (@repeats() == 0)
  claim if result is some(share) { 0.0 <= share <= 1.0 }
  claim if result is some(share) { share == F64(@repeats_within(distance)) / F64(@repeats()) }

  if @repeats() == 0 { none } else { fraction(@repeats_within(distance), @repeats()) }
}

// The repeats that are served by the larger size and not by the smaller.
pub spec fn Profile.repeats_between(self, smaller: Int, larger: Int) -> Int {
  claim 0 <= result <= @bins.sum(bin => bin.repeats)

  @bins.sum(bin => if smaller <= bin.distance < larger { bin.repeats } else { 0 })
}

// Those as a share of all the repeats.
pub spec fn Profile.share_between(self, smaller: Int, larger: Int) -> F64 {
  F64(@repeats_between(smaller, larger)) / F64(@repeats())
}

// Returns the share of repeats that would find their key among the `size` most recently used. The
// key itself takes a place, so this is the share within a distance of one less.
pub fn Profile.share_served(self, size: Size) -> F64? {
  claim (result is none) == (@repeats() == 0)
  claim if result is some(share) { share == @share_between(0, size) }

  @share_within(size - 1)
}

// Returns the smallest size that serves at least this share of the repeats, or none if there are no
// repeats.
pub fn Profile.size_for(self, share: F64) -> Size? {
  require 0.0 <= share <= 1.0

  claim (result is none) == (@repeats() == 0)
  claim if result is some(size) { @share_between(0, size) >= share }
  claim if result is some(size) {
    every smaller in 0..size { @share_between(0, smaller) < share }
  }

  if @repeats() == 0 { return none }
  @smallest_size_for(share, out_of: @repeats())
}

// What `share_of_uses_served` returns if there are any uses. Only claims can use it.
pub spec fn Profile.uses_share(self, size: Int) -> F64 {
  F64(@repeats_between(0, size)) / F64(@uses())
}

// Returns the share of all uses that would find their key among the `size` most recently used,
// which no first use does. It's none if there are no uses.
pub fn Profile.share_of_uses_served(self, size: Size) -> F64? {
  claim (result is none) == (@uses() == 0)
  claim if result is some(share) { share == @uses_share(size) }

  prove @repeats_between(0, size) == @repeats_within(size - 1)
  if @uses() == 0 { none } else { fraction(@repeats_within(size - 1), @uses()) }
}

// Returns the smallest size that serves at least this share of all uses. It's none if no size does,
// or there are no uses.
pub fn Profile.size_for_share_of_uses(self, share: F64) -> Size? {
  require 0.0 <= share <= 1.0

  claim if @uses() == 0 { result is none }
  claim if @uses() > 0 and result is none {
    every size: Size { @uses_share(size) < share }
  }

  claim if result is some(size) { @uses_share(size) >= share }
  claim if result is some(size) {
    every smaller in 0..size { @uses_share(smaller) < share }
  }

  if @uses() == 0 { return none }
  @smallest_size_for(share, out_of: @uses())
}

// Returns the smallest size that serves at least this share of `out_of` uses, or none if no size
// does.
fn Profile.smallest_size_for(self, share: F64, out_of: Size) -> Size? {
  proved require 0.0 <= share <= 1.0 and out_of > 0 and out_of >= @bins.sum(bin => bin.repeats)

  claim if out_of == @repeats() { result is not none }
  claim if result is some(size) { fraction(@repeats_between(0, size), out_of) >= share }
  claim every smaller: Size {
    if result is none or (result is some(size) and smaller < size) {
      fraction(@repeats_between(0, smaller), out_of) < share
    }
  }

  bins_needed = @totals.partition_point(total => fraction(total, out_of) < share)
  prove fraction(out_of, out_of) == 1.0 and fraction(0, out_of) == 0.0
  prove every size: Size {
    if bins_needed > @bins.size or size < @size_serving(bins_needed) {
      fraction(@repeats_between(0, size), out_of) < share
    }
  } by {
    if bins_needed <= @bins.size { serves_first_bins(self, bins_needed) }
    if bins_needed > @bins.size or size < @size_serving(bins_needed) {
      share_rises(@repeats_between(0, size), @totals[bins_needed - 1], out_of)
    }
  }

  if bins_needed > @bins.size { return none }
  proof serves_first_bins(self, bins_needed)
  if bins_needed == 0 { 0 } else { @bins[bins_needed - 1].distance + 1 }
}

// Returns the sizes where more room stops helping much, from the smallest. At each, the last
// doubling of the room served at least `min_gain` more of the repeats, and the next one wouldn't.
// What a smaller knee already serves doesn't count toward a larger one.
pub fn Profile.knees(self, min_gain: F64 = default_min_gain) -> List<Size> {
  require 0.0 < min_gain <= 1.0

  // They're in order, and a size is listed exactly when it's a knee.
  claim every at in 1..result.size { result[at - 1] < result[at] }
  claim every size: Size {
    result.has(size) == @is_knee(size, knee_before(result, size), min_gain)
  }

  var knees = List<Size>()
  proof no_knee_before_bins(self, min_gain)

  // The share only rises at a bin, so no size in between can be the first to qualify.
  for at, bin in @bins {
    invariant every knee in knees { at > 0 and 0 < knee <= @bins[at - 1].distance + 1 }
    invariant @knees_agree(knees, at, min_gain)

    spec before = knees
    size = bin.distance + 1
    smaller = max(size / 2, knees.last() else 0)
    if @gain(smaller, size) >= min_gain and @gain(size, 2 * size) < min_gain { knees.push(size) }

    prove knees
      == if @is_knee(size, before.last() else 0, min_gain) { before + [size] } else { before }
    prove every other: Size {
      if at + 1 >= @bins.size or other <= @bins[at + 1].distance {
        knees.has(other) == @is_knee(other, knee_before(knees, other), min_gain)
      }
    } by {
      one_more_size(self, before, knees, at, min_gain, other)
    }
  }

  knees
}

// Whether more room stops helping much at this size, given the previous knee or else 0.
pub spec fn Profile.is_knee(self, size: Int, previous: Int, min_gain: F64) -> Bool {
  // So the whole of the last doubling gains enough. An importer's proof wouldn't find that alone.
  claim if result { @share_between(size / 2, size) >= min_gain } by {
    if @repeats() > 0 {
      wider_gains_more(self, max(size / 2, previous), size, size / 2, size)
    }
  }

  @repeats() > 0
    and @share_between(max(size / 2, previous), size) >= min_gain
    and @share_between(size, 2 * size) < min_gain
}

// The last of the knees that's under this size, or else 0.
pub spec fn knee_before(knees: [Size], size: Int) -> Int {
  last = knees.last() else return 0
  if last < size { last } else { knee_before(knees[..knees.size - 1], size) }
}

// Returns the share of the repeats that are served by the larger size and not by the smaller.
fn Profile.gain(self, smaller: Int, larger: Int) -> F64 {
  claim if 0 <= smaller <= larger and @repeats() > 0 { result == @share_between(smaller, larger) }

  prove if 0 <= smaller <= larger {
    @repeats_between(smaller, larger) == @repeats_within(larger - 1) - @repeats_within(smaller - 1)
  }

  fraction(@repeats_within(larger - 1) - @repeats_within(smaller - 1), @repeats())
}

fn fraction(part: Int, whole: Int) -> F64 { F64(part) / F64(whole) }

pub proof fn share_never_falls(profile: Profile, near: Int, far: Int) {
  require near <= far

  claim if profile.share_within(near) is some(less) {
    profile.share_within(far) is some(more) and less <= more
  }

  if profile.repeats() > 0 {
    share_rises(profile.repeats_within(near), profile.repeats_within(far), profile.repeats())
  }
}

pub proof fn share_of_uses_never_falls(profile: Profile, smaller: Size, larger: Size) {
  require smaller <= larger

  claim if profile.share_of_uses_served(smaller) is some(less) {
    profile.share_of_uses_served(larger) is some(more) and less <= more
  }

  if profile.uses() > 0 {
    share_rises(
      profile.repeats_between(0, smaller),
      profile.repeats_between(0, larger),
      profile.uses(),
    )
  }
}

pub proof fn share_of_uses_is_no_more_than_of_repeats(profile: Profile, size: Size) {
  claim if profile.share_of_uses_served(size) is some(of_uses) {
    if profile.share_served(size) is some(of_repeats) {
      of_uses <= of_repeats
    } else {
      of_uses == 0.0
    }
  }

  if profile.repeats() > 0 {
    share_of_more_is_less(profile.repeats_between(0, size), profile.repeats(), profile.uses())
  }
}
