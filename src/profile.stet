// A histogram of distances, and the questions that a planner asks of it.

// `distance` other keys came between each of these repeats and the previous use of its key.
pub data Bin { distance: Size, repeats: Size }

// What a profiler had seen at one moment. Later uses don't change it.
pub type Profile {
  // One key in this many was being followed. Unless that's 1, the counts and distances are
  // estimates, and sizes closer together than this can't be told apart.
  pub readonly one_in: Int,
  pub readonly first_uses: Size,
  // The histogram, from the shortest distance to the longest.
  pub readonly bins: List<Bin>,
  // The number of repeats before each bin, and then in all of them.
  totals: List<Size>,
}
  claim is_ascending(@bins)
  claim @totals.size == @bins.size + 1
  claim every at, total in @totals { total == @bins[..at].sum(bin => bin.repeats) }

pub spec fn is_ascending(bins: [Bin]) -> Bool {
  every j in 0..bins.size {
    every i in 0..j { bins[i].distance < bins[j].distance }
  }
}

pub fn of_bins(one_in: Int, first_uses: Size, take bins: List<Bin>) -> Profile {
  proved require is_ascending(bins)

  var totals: List<Size> = [0]
  for at, bin in bins { totals.push(totals[at] + bin.repeats) }
  Profile { one_in, first_uses, bins, totals }
}

pub fn Profile.is_exact(self) -> Bool { @one_in == 1 }

pub fn Profile.repeats(self) -> Size {
  claim result == @bins.sum(bin => bin.repeats)

  @totals[@bins.size]
}

// Returns how many uses were recorded, which is exact even when keys are sampled.
pub fn Profile.uses(self) -> Size { @first_uses + @repeats() }

// Returns how many repeats had at most `distance` other keys since their key's previous use.
pub fn Profile.repeats_within(self, distance: Int) -> Size {
  claim result == @bins.sum(bin => if bin.distance <= distance { bin.repeats } else { 0 })

  @totals[@bins.partition_point(bin => bin.distance <= distance)]
}

// Returns `repeats_within` as a share of all the repeats, from 0 to 1, or none if there are none.
pub fn Profile.share_within(self, distance: Int) -> F64? {
  claim (result is none) == (@repeats() == 0)
  claim if result is some(share) { 0.0 <= share <= 1.0 }
  claim if result is some(share) { share == F64(@repeats_within(distance)) / F64(@repeats()) }

  if @repeats() == 0 { none } else { @share_of(@repeats_within(distance)) }
}

// Returns the share of repeats that would find their key among the `size` most recently used. The
// key itself takes a place, so this is the share within a distance of one less.
pub fn Profile.share_served(self, size: Size) -> F64? { @share_within(size - 1) }

// Returns the smallest size that serves at least this share of the repeats, or none if there are no
// repeats.
pub fn Profile.size_for(self, share: F64) -> Size? {
  require 0.0 <= share <= 1.0

  if @repeats() == 0 { return none }
  bins_needed = @totals.partition_point(total => @share_of(total) < share)
  if bins_needed == 0 { 0 } else { @bins[bins_needed - 1].distance + 1 }
}

fn Profile.share_of(self, repeats: Size) -> F64 { F64(repeats) / F64(@repeats()) }
