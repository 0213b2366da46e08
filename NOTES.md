# Notes

## Rules that must always hold
1. Whatever a profile says is exact is just what a full scan of my keys would find, whatever the seed or
   the hashes. That's every distance and count until sampling begins, and those under my near size from
   then on. A period is exact at the same sizes as its later profile, and its scan goes back through all
   my keys.
2. A profile accounts for every use that I recorded, and counts none twice. A period does so for just the
   uses between its two profiles, and one that starts at a new profiler's gives the later one's answers.
3. A key's first use is counted apart, and never passes for a repeat. A skipped use can only be estimated
   to be one or the other.
4. What was really seen is never corrected. A profile has every repeat that `record` returned for its
   uses, and those that were near, or came before sampling began, add just themselves to it.
5. Whether a key is followed depends only on its hash and the current cutoff, and never on my near size.
   The cutoff never rises, so a key that was dropped can't come back looking new.
6. However many uses I record, memory stays under a limit that depends only on my key limit, my near size
   and the size of my keys. No more keys are followed than I allowed, and at most my near size more are
   held. Sampling doesn't begin while they all fit.
7. A share never falls as the distance or the size grows, and stays between none and all. A size's share
   of all uses is never more than its share of the repeats.
8. I'm never told to stop at a size where twice the room would still help much.
9. Repeats that are spread thinly over very many keys keep their share of the uses, to within chance,
   whatever loop runs beside them. That holds for a period too.
10. No simple key is sure to be followed with the default seed.

## Other rules
- The same keys, key limit, seed and near size always give the same profile.
- The rate is always one key in a whole number. It goes from 1 to 9 by ones, and then rises by an
  eighth each time, rounded up. It stays at the first step where the followed keys fit, so the sample is
  often smaller than `max_keys`, and at first only half of it.
- A sampled repeat that isn't near, with `n` followed keys in between, is given the distance
  `(n + 1) * one_in - 1`, but never more than the number of uses before it, or less than the near size.
- A correction allows chance about four standard errors, and its part goes to the distances that rest on
  the fewest followed keys. If that can't cover all the missing uses, chance gets just three standard errors
  of the least certain repeats, and no first uses. The rest are busy keys' repeats, at distance
  `one_in - 1`. A sample that stands for too many uses is always put down to chance.
- Each profile's estimate is corrected afresh. So a later profile may have fewer repeats in a bin than an
  earlier one, and a period's estimates needn't be the later profile's less the earlier's.
- A correction treats repeats alike if their distances are within about an eighth of each other, so thin
  repeats that close to a loop's distance share in its error.
- The sampling errors that README.md gives are accepted, so long as it gives them. A sample needn't stand
  up to keys that were chosen to mislead it.
- Two profiles of different profilers with the same settings are refused if the later lacks something that
  the earlier counted.
- For a knee, the last doubling is from half its size, rounded down, or from the previous knee if that's
  larger.
- On average, the time for a use doesn't grow in proportion to the near size.
