// Scales what's seen of a sample of the keys up to all of them.

import ./histogram { Histogram, Weight }
import ./profile as profiles
import ./profile { Profile, repeats_at }
import ./sampling { OneIn }

// How far the scaled counts may stray from the true number of uses, in standard errors, and still
// be put down to chance.
const tolerated_errors = 3.0

pub type Tally {
  // Each use is in exactly one of these counts.
  skipped: Size = 0,
  pub readonly seen_first_uses: Size = 0,
  seen_repeats: Size = 0,
  // These count a followed use as the `one_in` uses that it stood for when it was made, so nothing
  // has to be rescaled when the cutoff is lowered.
  scaled_first_uses: Weight = 0,
  pub readonly scaled_repeats: Histogram,
}

pub fn Tally.new(exact_below: Size) -> Tally {
  Tally { scaled_repeats: Histogram.new(exact_below) }
}

// `uses`, for claims, where the sum has no limit.
pub spec fn Tally.use_count(self) -> Int { @skipped + @seen_first_uses + @seen_repeats }

// Whether nothing has been skipped, scaled or rounded.
pub spec fn Tally.is_exact(self) -> Bool {
  @skipped == 0 and @scaled_repeats.weights.sum() == @seen_repeats and @scaled_repeats.is_exact()
}

// Whether it holds just these first uses, and repeats at just these distances.
pub spec fn Tally.matches(self, first_uses: Int, distances: [Int]) -> Bool {
  @is_exact() and @seen_first_uses == first_uses and every distance: Int {
    @scaled_repeats.weight_in(distance) == distances.count_of(distance)
  }
}

pub fn Tally.uses(self) -> Size { @skipped + @seen_first_uses + @seen_repeats }

pub fn Tally.add_skipped(edit self) { @skipped += 1 }

pub fn Tally.add_first_use(edit self, one_in: OneIn) {
  @seen_first_uses += 1
  @scaled_first_uses += one_in
}

// Adds a repeat that had `followed_between` followed keys since its last use, and returns its
// distance among all the keys.
pub fn Tally.add_repeat(edit self, followed_between: Size, one_in: OneIn) -> Size {
  claim if one_in == 1 and followed_between <= (old self).uses() { result == followed_between }
  claim result == min((followed_between + 1) * one_in - 1, (old self).use_count())
  claim @use_count() == (old self).use_count() + 1
  claim @seen_first_uses == old @seen_first_uses
    and @scaled_repeats.exact_below == old @scaled_repeats.exact_below
  claim if (old self).is_exact() and one_in == 1 and result < @scaled_repeats.exact_below {
    @is_exact() and every distance: Int {
      @scaled_repeats.weight_in(distance)
        == (old @scaled_repeats).weight_in(distance) + Int(distance == result)
    }
  }

  // The key itself is scaled up too. Otherwise a hundred busy keys, of which one is followed, would
  // seem to need room for just one.
  distance = @possible_distance(i128(followed_between + 1) * one_in - 1)
  @seen_repeats += 1
  @scaled_repeats.add(distance, one_in)
  distance
}

// However unlucky the sample, no more keys can have come between than there have been uses.
fn Tally.possible_distance(self, scaled: i128) -> Size { Size(min(scaled, @uses())) }

// A sample's scaled counts seldom add up to the true number of uses, so they're corrected until
// they do.
pub fn Tally.profile(self, one_in: OneIn) -> Profile {
  claim result.one_in == one_in and every bin in result.bins { bin.repeats > 0 }
  claim if one_in > 1 or @is_exact() {
    result.first_uses + result.bins.sum(bin => bin.repeats) == @use_count()
  }

  claim if one_in == 1 and @is_exact() {
    result.first_uses == @seen_first_uses and every distance: Int {
      repeats_at(result.bins, distance) == @scaled_repeats.weight_in(distance)
    }
  }

  if one_in == 1 {
    return profiles.of_bins(1, @seen_first_uses, @scaled_repeats.bins())
  }

  var histogram = copy @scaled_repeats
  scaled_repeats = histogram.total()
  scaled_uses = @scaled_first_uses + scaled_repeats
  if F64(scaled_uses - @uses()).abs() <= chance_margin(@uses(), @scaled_first_uses, one_in) {
    // The sample has a few keys too many or too few, which leaves the histogram's shape right.
    histogram.scale_to(@possible_repeats(@uses() * scaled_repeats / scaled_uses))
  } else {
    // It has too many or too few of the busiest keys. Those return soonest, so the difference is
    // made up at the shortest distances, as in Waldspurger and others' "Efficient MRC Construction
    // with SHARDS". The first uses can still be trusted, since a busy key has only one.
    surplus = scaled_repeats - @possible_repeats(@uses() - @scaled_first_uses)
    if surplus > 0 { histogram.remove_shortest(surplus) }
    if surplus < 0 { @add_missing(edit histogram, -surplus, one_in) }
  }

  profiles.of_bins(one_in, Size(@uses() - histogram.total()), histogram.bins())
}

// Repeats that are missing belong first to busy keys like those in the sample, as far as chance
// could have left those out. Heaping them all on one distance would show a knee that isn't there.
// Any others belong to keys so few that none was followed.
fn Tally.add_missing(self, edit histogram: Histogram, missing: Weight, one_in: OneIn) {
  var left = missing
  if histogram.least_certain_head(one_in) is some(head) {
    by_chance = chance_margin(head.weight, head.size, one_in)
    added = if F64(left) <= by_chance {
      left
    } else {
      i128(by_chance.to_int() else panic("it's less than `left`"))
    }

    histogram.grow(head, added)
    left -= added
  }

  histogram.add(@possible_distance(one_in - 1), left)
}

// Returns how far out a sample's count of these uses could be by chance, if they're shared evenly
// among this many keys.
fn chance_margin(uses: Weight, keys: Weight, one_in: OneIn) -> F64 {
  tolerated_errors * F64(uses) * (F64(one_in - 1) / F64(keys)).sqrt()
}

// Only the skipped uses are in doubt, so no estimate may contradict what was seen of the others.
fn Tally.possible_repeats(self, estimate: i128) -> Size {
  Size(estimate.clamp(@seen_repeats, @seen_repeats + @skipped))
}
