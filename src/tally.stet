// Scales what's seen of a sample of the keys up to all of them.

import ./groups { Groups }
import ./histogram { Histogram, Weight }
import ./profile as profiles
import ./profile { Profile, repeats_at }
import ./sampling { Hash, OneIn }

// How far the scaled counts may stray from the true number of uses, in standard errors, and still
// be put down to chance.
const tolerated_errors = 3.0

pub type Tally {
  // Every repeat at a distance under this is seen, so the estimate has nothing to add there.
  pub readonly near_size: Size,
  // Each use is in exactly one of these counts.
  skipped: Size = 0,
  pub readonly seen_first_uses: Size = 0,
  seen_repeats: Size = 0,
  // How many of the seen repeats were near, or came before sampling began.
  exact_repeats: Size = 0,
  // The seen repeats, by distance. No correction touches these.
  pub readonly seen: Histogram,
  // Each followed use that isn't near stands for `one_in - 1` skipped ones, at the rate when it was
  // made, so nothing has to be rescaled when the cutoff is lowered. These are those first uses and
  // repeats.
  unseen_first_uses: Weight = 0,
  pub readonly unseen: Histogram,
  // The same uses again, by their keys' hashes.
  pub readonly groups: Groups,
}
  claim @unseen.exact_below == @seen.exact_below
  claim @groups.count() == @seen.exact_below.clamp(1, 64)
  claim @seen.weights.sum() == @seen_repeats
  claim @near_size <= @seen.exact_below and @unseen.is_empty_below(@near_size)

pub fn Tally.new(exact_below: Size, near_size: Size = 0) -> Tally {
  require near_size <= exact_below

  Tally {
    near_size,
    seen: Histogram.new(exact_below),
    unseen: Histogram.new(exact_below),
    groups: Groups.new(exact_below),
  }
}

// `uses`, for claims, where the sum has no limit.
pub spec fn Tally.use_count(self) -> Int { @skipped + @seen_first_uses + @seen_repeats }

// The size of its histograms, apart from those of the groups.
pub spec fn Tally.bytes(self) -> Int { @seen.bytes() + @unseen.bytes() }

// Whether nothing has been skipped or rounded.
pub fn Tally.is_exact(self) -> Bool { @skipped == 0 and @seen.is_exact() }

// Whether it holds just these first uses, and repeats at just these distances.
pub spec fn Tally.matches(self, first_uses: Int, distances: [Int]) -> Bool {
  @is_exact()
    and @seen_first_uses == first_uses
    and every distance: Int { @seen.weight_in(distance) == distances.count_of(distance) }
}

pub fn Tally.uses(self) -> Size { @skipped + @seen_first_uses + @seen_repeats }

pub fn Tally.add_skipped(edit self) { @skipped += 1 }

pub fn Tally.add_first_use(edit self, hash: Hash, one_in: OneIn) {
  @seen_first_uses += 1
  @unseen_first_uses += one_in - 1
  if one_in > 1 { @groups.add_first_use(hash, one_in - 1) }
}

// Adds a repeat at its true distance. It stands only for itself, even if its key is followed.
pub fn Tally.add_near_repeat(edit self, distance: Size) {
  require distance < @near_size

  claim @use_count() == (old self).use_count() + 1 and @is_exact() == (old self).is_exact()
  claim @seen_first_uses == old @seen_first_uses and @seen.exact_below == old @seen.exact_below
  claim every slot: Int {
    @seen.weight_in(slot) == (old @seen).weight_in(slot) + Int(slot == distance)
  }

  @seen_repeats += 1
  @exact_repeats += 1
  @seen.add(distance, 1)
}

// Adds a repeat that isn't near, and had `followed_between` followed keys since its last use.
// Returns its distance among all the keys.
pub fn Tally.add_repeat(edit self, hash: Hash, followed_between: Size, one_in: OneIn) -> Size {
  claim if one_in == 1 and @near_size <= followed_between <= (old self).uses() {
    result == followed_between
  }

  claim result == max(min((followed_between + 1) * one_in - 1, (old self).use_count()), @near_size)
  claim @use_count() == (old self).use_count() + 1
  claim @seen_first_uses == old @seen_first_uses and @seen.exact_below == old @seen.exact_below
  claim if (old self).is_exact() and one_in == 1 and result < @seen.exact_below {
    @is_exact() and every distance: Int {
      @seen.weight_in(distance) == (old @seen).weight_in(distance) + Int(distance == result)
    }
  }

  claim every distance in 0..@seen.exact_below {
    @seen.weight_in(distance) == (old @seen).weight_in(distance) + Int(distance == result)
  }

  // The key itself is scaled up too. Otherwise a hundred busy keys, of which one is followed, would
  // seem to need room for just one.
  distance = @possible_distance(i128(followed_between + 1) * one_in - 1)
  @seen_repeats += 1
  @seen.add(distance, 1)
  if one_in == 1 {
    @exact_repeats += 1
  } else {
    @unseen.add(distance, one_in - 1)
    @groups.add_repeat(@unseen.rounded(distance), hash, one_in - 1)
  }

  distance
}

// However unlucky the sample, no more keys can have come between than there have been uses. And
// with fewer than the near size, the repeat would have been near.
fn Tally.possible_distance(self, scaled: i128) -> Size {
  max(Size(min(scaled, @uses())), @near_size)
}

// Whether this could be `earlier` with more uses added, which lowers no count.
pub fn Tally.includes(self, earlier: Tally) -> Bool {
  @near_size == earlier.near_size
    and @skipped >= earlier.skipped
    and @seen_first_uses >= earlier.seen_first_uses
    and @seen_repeats - earlier.seen_repeats >= @exact_repeats - earlier.exact_repeats >= 0
    and @seen.includes(earlier.seen)
    and @unseen_first_uses >= earlier.unseen_first_uses
    and @unseen.includes(earlier.unseen)
    and @groups.includes(earlier.groups)
}

// Returns the tally of the uses that have been added to `earlier`.
fn Tally.since(self, earlier: Tally) -> Tally {
  Tally {
    near_size: @near_size,
    skipped: @skipped - earlier.skipped,
    seen_first_uses: @seen_first_uses - earlier.seen_first_uses,
    seen_repeats: @seen_repeats - earlier.seen_repeats,
    exact_repeats: @exact_repeats - earlier.exact_repeats,
    seen: @seen.since(earlier.seen),
    unseen_first_uses: @unseen_first_uses - earlier.unseen_first_uses,
    unseen: @unseen.since(earlier.unseen),
    groups: @groups.since(earlier.groups),
  }
}

// Profiles the uses that have been added to `earlier`. The counts are subtracted before they're
// corrected, since a correction can leave a later profile with less in a bin than an earlier one.
pub fn Tally.profile_since(self, earlier: Tally, one_in: OneIn) -> Profile {
  @since(earlier).profile(one_in, earlier.scaled_first_uses())
}

// Adds up what was seen and an estimate of the rest. Only the skipped uses are in doubt. For a
// period, `older_keys` is about how many keys were used before it.
pub fn Tally.profile(self, one_in: OneIn, older_keys: Weight = 0) -> Profile {
  claim result.one_in == one_in and every bin in result.bins { bin.repeats > 0 }
  claim if one_in > 1 or @is_exact() {
    result.first_uses + result.bins.sum(bin => bin.repeats) == @use_count()
  }

  claim if one_in == 1 and @is_exact() {
    result.first_uses == @seen_first_uses and every distance: Int {
      repeats_at(result.bins, distance) == @seen.weight_in(distance)
    }
  }

  claim every distance in 0..@seen.exact_below {
    repeats_at(result.bins, distance) >= @seen.weight_in(distance)
  }

  claim result.near_size == @near_size
  claim every distance in 0..@near_size {
    repeats_at(result.bins, distance) == @seen.weight_in(distance)
  }

  if one_in == 1 {
    return profiles.of_bins(1, @seen_first_uses, @seen.bins(), @near_size)
  }

  var histogram = @skipped_repeats(one_in, older_keys)
  histogram.add_all(@seen)
  profiles.of_bins(one_in, Size(@uses() - histogram.total()), histogram.bins(), @near_size)
}

// Estimates which of the skipped uses were repeats. What the sample stands for seldom adds up to
// the true number of skipped uses, so it's corrected until it does.
fn Tally.skipped_repeats(self, one_in: OneIn, older_keys: Weight) -> Histogram {
  claim result.exact_below == @unseen.exact_below and result.is_empty_below(@near_size)

  var histogram = copy @unseen
  repeats = histogram.total()
  unseen_uses = @unseen_first_uses + repeats

  // The exact repeats are left out, since chance had no part in them however many there were.
  uses = @uses() - @exact_repeats

  // The uses are shared among their own new keys, and the older ones that they may have gone back
  // to. Counting just the new keys would put any error down to chance once the keys stop arriving.
  // Counting all the older ones would leave a short period too little margin, and invent repeats.
  new_keys = @scaled_first_uses()
  keys = max(new_keys, min(uses, new_keys + older_keys))
  margin = if uses == 0 { 0.0 } else { chance_margin(uses, keys, one_in) }
  if F64(unseen_uses - @skipped).abs() <= margin {
    // The sample has a few keys too many or too few, which leaves the histogram's shape right.
    if repeats > 0 { histogram.scale_to(Size(@skipped * repeats / unseen_uses)) }
  } else {
    // It has too many or too few of the busiest keys. Those return soonest, so the difference is
    // made up at the shortest distances, as in Waldspurger and others' "Efficient MRC Construction
    // with SHARDS". The first uses can still be trusted, since a busy key has only one.
    surplus = repeats - max(@skipped - @unseen_first_uses, 0)
    if surplus > 0 { histogram.remove_shortest(surplus) }
    if surplus < 0 { @add_missing(edit histogram, -surplus, one_in) }
  }

  histogram
}

// The first uses that the sample stands for, before any correction.
fn Tally.scaled_first_uses(self) -> Weight { @seen_first_uses + @unseen_first_uses }

// Repeats that are missing belong first to busy keys like those in the sample, as far as chance
// could have left those out. Heaping them all on one distance would show a knee that isn't there.
// Any others belong to keys so few that none was followed.
fn Tally.add_missing(self, edit histogram: Histogram, missing: Weight, one_in: OneIn) {
  proved require histogram.exact_below >= @near_size and histogram.is_empty_below(@near_size)

  claim histogram.is_empty_below(@near_size)

  var left = missing
  if histogram.least_certain_head(one_in) is some(head) {
    // The head's keys had their followed uses as well as these.
    by_chance = chance_margin(head.weight + head.weight / (one_in - 1), head.size, one_in)
    added = if F64(left) <= by_chance {
      left
    } else {
      i128(by_chance.to_int() else panic("it's less than `left`"))
    }

    histogram.grow(head, added)
    left -= added
  }

  histogram.add(@possible_distance(one_in - 1), left)
}

// Returns how far out a sample's count of these uses could be by chance, if they're shared evenly
// among this many keys.
fn chance_margin(uses: Weight, keys: Weight, one_in: OneIn) -> F64 {
  tolerated_errors * F64(uses) * (F64(one_in - 1) / F64(keys)).sqrt()
}
