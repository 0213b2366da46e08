// Scales what's seen of a sample of the keys up to all of them.

import ./correction
import ./groups { Groups }
import ./histogram { Bin, Histogram, is_ascending, repeats_at }
import ./sampling { Hash, OneIn }

pub type Tally {
  // Every repeat at a distance under this is seen, so the estimate has nothing to add there.
  pub readonly near_size: Size,
  // Each use is in exactly one of these counts.
  skipped: Size = 0,
  pub readonly seen_first_uses: Size = 0,
  seen_repeats: Size = 0,
  // The seen repeats, by distance. No correction touches these.
  pub readonly seen: Histogram,
  // Each followed use that isn't near stands for `one_in - 1` skipped ones, at the rate when it was
  // made, so nothing has to be rescaled when the cutoff is lowered. These are those repeats.
  pub readonly unseen: Histogram,
  // Those repeats and first uses, by their keys' hashes.
  pub readonly groups: Groups,
}
  claim @unseen.exact_below == @seen.exact_below
  claim @groups.count == @seen.exact_below.clamp(1, 64)
  claim @seen.weights.sum() == @seen_repeats
  claim @near_size <= @seen.exact_below and @unseen.is_empty_below(@near_size)

// With `max_keys` different keys, every distance is under that, so those are the ones kept exactly.
pub fn Tally.new(max_keys: Size, near_size: Size = 0) -> Tally {
  require near_size <= max_keys

  Tally {
    near_size,
    seen: Histogram.new(exact_below: max_keys),
    unseen: Histogram.new(exact_below: max_keys),
    groups: Groups.new(max_keys),
  }
}

// The key limit that it was made for.
pub fn Tally.max_keys(self) -> Size { @seen.exact_below }

// `uses`, for claims, where the sum has no limit.
pub spec fn Tally.use_count(self) -> Int { @skipped + @seen_first_uses + @seen_repeats }

// The size of `seen` and `unseen`. The groups have a limit of their own.
pub spec fn Tally.histogram_bytes(self) -> Int { @seen.bytes() + @unseen.bytes() }

// Whether nothing has been skipped or rounded.
pub fn Tally.is_exact(self) -> Bool { @skipped == 0 and @seen.is_exact() }

// Whether it holds just these first uses, and repeats at just these distances.
pub spec fn Tally.matches(self, first_uses: Int, distances: [Int]) -> Bool {
  @is_exact()
    and @seen_first_uses == first_uses
    and every distance: Int { @seen.weight_in(distance) == distances.count_of(distance) }
}

pub fn Tally.uses(self) -> Size { @skipped + @seen_first_uses + @seen_repeats }

pub fn Tally.add_skipped(edit self) { @skipped += 1 }

pub fn Tally.add_first_use(edit self, hash: Hash, one_in: OneIn) {
  @seen_first_uses += 1
  if one_in > 1 { @groups.add_first_use(hash, one_in - 1) }
}

// Adds a repeat at its true distance. It stands only for itself, even if its key is followed.
pub fn Tally.add_near_repeat(edit self, distance: Size) {
  require distance < @near_size

  claim @use_count() == (old self).use_count() + 1 and @is_exact() == (old self).is_exact()
  claim @seen_first_uses == old @seen_first_uses and @seen.exact_below == old @seen.exact_below
  claim every slot: Int {
    @seen.weight_in(slot) == (old @seen).weight_in(slot) + Int(slot == distance)
  }

  @seen_repeats += 1
  @seen.add(distance, 1)
}

// Adds a repeat that isn't near, and had `followed_between` followed keys since its last use.
// Returns its distance among all the keys.
pub fn Tally.add_repeat(edit self, hash: Hash, followed_between: Size, one_in: OneIn) -> Size {
  claim result == max(min((followed_between + 1) * one_in - 1, (old self).use_count()), @near_size)
  claim @use_count() == (old self).use_count() + 1
  claim @seen_first_uses == old @seen_first_uses and @seen.exact_below == old @seen.exact_below
  claim if (old self).is_exact() and one_in == 1 and result < @seen.exact_below {
    @is_exact() and every distance: Int {
      @seen.weight_in(distance) == (old @seen).weight_in(distance) + Int(distance == result)
    }
  }

  claim every distance in 0..@seen.exact_below {
    @seen.weight_in(distance) == (old @seen).weight_in(distance) + Int(distance == result)
  }

  // The key itself is scaled up too. Otherwise a hundred busy keys, of which one is followed, would
  // seem to need room for just one.
  distance = @possible_distance(i128(followed_between + 1) * one_in - 1)
  @seen_repeats += 1
  @seen.add(distance, 1)
  if one_in > 1 {
    @unseen.add(distance, one_in - 1)
    @groups.add_repeat(@unseen.rounded(distance), hash, one_in - 1)
  }

  distance
}

// However unlucky the sample, no more keys can have come between than there have been uses. And
// with fewer than the near size, the repeat would have been near.
fn Tally.possible_distance(self, scaled: i128) -> Size {
  max(Size(min(scaled, @uses())), @near_size)
}

// Whether this could be `earlier` with more uses added, which lowers no count.
pub fn Tally.includes(self, earlier: Tally) -> Bool {
  @near_size == earlier.near_size
    and @skipped >= earlier.skipped
    and @seen_first_uses >= earlier.seen_first_uses
    and @seen_repeats >= earlier.seen_repeats
    and @seen.includes(earlier.seen)
    and @unseen.includes(earlier.unseen)
    and @groups.includes(earlier.groups)
}

// Returns the tally of the uses that have been added to `earlier`.
pub fn Tally.since(self, earlier: Tally) -> Tally {
  Tally {
    near_size: @near_size,
    skipped: @skipped - earlier.skipped,
    seen_first_uses: @seen_first_uses - earlier.seen_first_uses,
    seen_repeats: @seen_repeats - earlier.seen_repeats,
    seen: @seen.since(earlier.seen),
    unseen: @unseen.since(earlier.unseen),
    groups: @groups.since(earlier.groups),
  }
}

// All of a tally's uses, including the skipped ones, as first uses and repeats.
pub data Estimate { first_uses: Size, bins: List<Bin> }

// Adds up what was seen and an estimate of the rest. Only the skipped uses are in doubt.
pub fn Tally.estimate(self, one_in: OneIn) -> Estimate {
  claim is_ascending(result.bins) and every bin in result.bins { bin.repeats > 0 }
  claim if one_in > 1 or @is_exact() {
    result.first_uses + result.bins.sum(bin => bin.repeats) == @use_count()
  }

  claim if one_in == 1 and @is_exact() {
    result.first_uses == @seen_first_uses and every distance: Int {
      repeats_at(result.bins, distance) == @seen.weight_in(distance)
    }
  }

  claim every distance in 0..@seen.exact_below {
    repeats_at(result.bins, distance) >= @seen.weight_in(distance)
  }

  claim every distance in 0..@near_size {
    repeats_at(result.bins, distance) == @seen.weight_in(distance)
  }

  if one_in == 1 {
    return Estimate { first_uses: @seen_first_uses, bins: @seen.bins() }
  }

  var histogram = @skipped_repeats(one_in)
  histogram.add_all(@seen)
  Estimate { first_uses: Size(@uses() - histogram.total()), bins: histogram.bins() }
}

// Estimates which of the skipped uses were repeats. What the sample stands for seldom adds up to
// the true number of skipped uses, so it's corrected until it does.
fn Tally.skipped_repeats(self, one_in: OneIn) -> Histogram {
  claim result.exact_below == @unseen.exact_below and result.is_empty_below(@near_size)

  corrected = correction.correct(@groups, @skipped, one_in)
  var histogram = copy @unseen
  histogram.scale_bands(corrected.bands)

  // Busy keys return soonest, so their uses go at the shortest distance that the sample can tell,
  // as in Waldspurger and others' "Efficient MRC Construction with SHARDS".
  histogram.add(@possible_distance(one_in - 1), corrected.busy)
  histogram
}
