// Scales what's seen of a sample of the keys up to all of them.

import ./histogram { Histogram, Weight }
import ./profile as profiles
import ./profile { Profile }
import ./sampling { OneIn }

// `uses` is exact. The rest count each followed use as the `one_in` uses that it stood for when it
// was made, so nothing has to be rescaled when the cutoff is lowered.
pub type Tally { pub readonly uses: Size = 0, first_uses: Weight = 0, repeats: Histogram }

pub fn Tally.new(exact_below: Size) -> Tally { Tally { repeats: Histogram.new(exact_below) } }

pub fn Tally.add_skipped(edit self) { @uses += 1 }

pub fn Tally.add_first_use(edit self, one_in: OneIn) {
  @uses += 1
  @first_uses += one_in
}

// Adds a repeat that had `followed_between` followed keys since its last use, and returns its
// distance among all the keys.
pub fn Tally.add_repeat(edit self, followed_between: Size, one_in: OneIn) -> Size {
  claim if one_in == 1 and followed_between <= old @uses { result == followed_between }

  // The key itself is scaled up too. Otherwise a hundred busy keys, of which one is followed, would
  // seem to need room for just one.
  scaled = i128(followed_between + 1) * one_in - 1

  // However unlucky the sample, no more keys can have come between than there have been uses.
  distance = Size(min(scaled, @uses))
  @uses += 1
  @repeats.add(distance, one_in)
  distance
}

pub fn Tally.profile(self, one_in: OneIn) -> Profile {
  profiles.of_bins(one_in, Size(@first_uses), @repeats.bins())
}
