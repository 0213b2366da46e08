# Notes

## Open questions
- SPEC.md doesn't say when more room has stopped "helping much". Here it's when doubling the room
  would serve less than 5% more of the repeats, and a caller can choose another share.
- SPEC.md doesn't say how memory is measured. Here the limit is a number of keys. The keys themselves
  are kept, so that two with the same hash can't spoil an exact distance, and so a long key takes
  more room than a short one.
- Must a profile stand up to people who choose keys to mislead it? Here it needn't. A million different
  lists that were made to share a hash showed as 983,615 repeats, with a secret seed. Hashing with the
  seed would stop that, but would change `Hashed` for every importer, and be slower.
- SPEC.md doesn't say how close a sampled profile must be. Are these two errors acceptable?
  - A few busy keys with under about 2.5% of the uses are usually missed. Five million new keys and then
    100,000 uses of a hundred others showed no repeats at all, for six seeds in ten. A tighter margin
    for chance would miss fewer, but would sometimes show repeats where there are none.
  - There's one correction for all the uses since sampling began. After a loop over 17,000 keys and a
    million new ones, a busy key's 17% of the repeats showed as about 9%. Correcting at each rate might
    help, but each correction would rest on fewer keys.

## Rules that must always hold
1. Until sampling begins, every distance is the one that a full scan of my keys would give.
2. A key's first use is counted apart, and never passes for a repeat. A skipped use can only be estimated
   to be one or the other.
3. Whether a key is followed depends only on its hash and the current cutoff. The cutoff never rises,
   so a key that was dropped can't come back looking new.
4. The share of repeats never falls as the distance grows, and stays between none and all.
5. However many keys I put in, no more are kept than I allowed, and sampling doesn't begin while they
   all fit.
6. I'm never told to stop at a size where twice the room would still help much.
7. However many uses I record, memory stays under a limit that depends only on `max_keys` and the size
   of my keys.
8. A profile accounts for every use that I recorded.
9. What was really seen is never corrected. A profile has every repeat that `record` returned, and those
   from before sampling began add just themselves to it.

## Other rules
- The rate is always one key in a whole number. It goes from 1 to 9 by ones, and then rises by an
  eighth each time, rounded up. It stays at the first step where the followed keys fit, so the sample is
  often smaller than `max_keys`, and at first only half of it.
- Keys that have the same hash are followed or dropped together.
- A sampled repeat with `n` followed keys in between is given the distance `(n + 1) * one_in - 1`, but
  never more than the number of uses before it.
- A profile's bins round a distance of `max_keys` or more up, by under 0.4%.
- A sampled profile adds an estimate of the skipped uses, corrected to agree with their true number. So
  a later profile may have fewer repeats in a bin than an earlier one.
- For a knee, the last doubling is from half its size, rounded down, or from the previous knee if that's
  larger.
- The same keys, limit and seed always give the same profile.
