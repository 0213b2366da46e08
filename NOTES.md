# Notes

## Open questions
- When chance can't cover all the uses that a sample doesn't account for, how much should it still get? I
  give it three standard errors of the least certain repeats, and leave the first uses alone. Giving it its
  full four of everything would be simpler, and would shrink invented repeats. But it takes the last row of
  README.md's table from a median error of 8 points to about 23, where only one more was allowed.

## Rules that must always hold
1. Until sampling begins, every distance is the one that a full scan of my keys would give.
2. A key's first use is counted apart, and never passes for a repeat. A skipped use can only be estimated
   to be one or the other.
3. Whether a key is followed depends only on its hash and the current cutoff. The cutoff never rises,
   so a key that was dropped can't come back looking new.
4. The share of repeats never falls as the distance grows, and stays between none and all.
5. However many keys I put in, no more are followed than I allowed, and at most my near size more are
   held. Sampling doesn't begin while they all fit.
6. I'm never told to stop at a size where twice the room would still help much.
7. However many uses I record, memory stays under a limit that depends only on `max_keys`, my near
   size and the size of my keys.
8. A profile accounts for every use that I recorded, and counts none twice. A period's profile does so for
   just the uses between its two profiles.
9. What was really seen is never corrected. A profile has every repeat that `record` returned for its
   uses, and those that were near, or came before sampling began, add just themselves to it.
10. However many keys pass, and whatever the seed or the hashes, every count at a distance under my near
    size is the one that a full scan would give.
11. My near size never changes which keys are followed, and changes no distance or count before sampling
    begins.
12. The share of all uses served never falls as the size grows, and is never more than the share of
    repeats served.
13. Wherever a period's profile says that it's exact, it has just what a full scan of all my keys finds
    for that period's uses. It says so at just the sizes where the later profile does.
14. The period from a new profiler's profile to a later one gives the same answers as that later one.
15. Repeats that are spread thinly over very many keys keep their share of the uses, to within chance,
    whatever loop runs beside them. That holds for a period too.
16. No simple key is sure to be followed with the default seed.

## Other rules
- More room is "helping much" while doubling it would serve at least 5% more of the repeats. A caller can
  choose another share.
- The memory limit is a number of keys, and holds between calls. The keys themselves are kept, so that two
  with the same hash can't spoil an exact distance, and so a long key takes more room than a short one.
- A sample needn't stand up to keys that were chosen to mislead it.
- These sampling errors are accepted at distances of the near size or more, so long as README.md gives them:
  a few busy keys can be missed or land at other keys' distances, repeats can be invented, a followed key
  can be overcounted, a size can fall just short of a loop, and a change in the pattern of use can move a
  share.
- On average, the time for a use doesn't grow in proportion to the near size. An occasional use tidies up,
  and visits every key that's held.
- The rate is always one key in a whole number. It goes from 1 to 9 by ones, and then rises by an
  eighth each time, rounded up. It stays at the first step where the followed keys fit, so the sample is
  often smaller than `max_keys`, and at first only half of it.
- Keys that have the same hash are followed or dropped together.
- A sampled repeat that isn't near, with `n` followed keys in between, is given the distance
  `(n + 1) * one_in - 1`, but never more than the number of uses before it, or less than the near size.
- A profile's bins round a distance of `max_keys` or more up, by under 0.4%.
- A sampled profile adds an estimate of the skipped uses, corrected to agree with their true number. So
  a later profile may have fewer repeats in a bin than an earlier one.
- A correction treats repeats alike if their distances are within about an eighth of each other, so thin
  repeats that close to a loop's distance share in its error.
- A period's skipped uses are estimated from the sample of that period, and corrected to agree with their
  own number. So its estimates needn't be the later profile's less the earlier's, and those of two periods
  needn't add up to those of both together.
- Two profiles of different profilers with the same settings are refused if the later lacks something that
  the earlier counted. Otherwise they give a profile that means nothing.
- For a knee, the last doubling is from half its size, rounded down, or from the previous knee if that's
  larger.
- The same keys, limit, seed and near size always give the same profile.
