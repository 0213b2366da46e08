// Profiles how many different keys pass between repeat uses of the same key.

pub module

import ./src/histogram { Histogram }
import ./src/profile as profiles
import ./src/recency { Recency }

pub type Profile = profiles.Profile
pub type Bin = profiles.Bin

// What one use turned out to be. A repeat holds its distance.
pub type Use = first | repeat(Size)

pub type Profiler<K: Key + Copy + Owned> {
  recency: Recency<K>,
  first_uses: Size = 0,
  histogram: Histogram,
}

pub fn Profiler.new() -> Profiler<K> {
  Profiler { recency: Recency.new(), histogram: Histogram.new(1 << 48) }
}

// Records one use of a key.
pub fn Profiler.record(edit self, key: K) -> ignorable Use {
  distance = @recency.touch(key) else {
    @first_uses += 1
    return :first
  }

  @histogram.add(distance, 1)
  :repeat(distance)
}

// Sums up the uses so far. It changes nothing, so recording can carry on afterward.
pub fn Profiler.profile(self) -> Profile { profiles.of_bins(@first_uses, @histogram.bins()) }
