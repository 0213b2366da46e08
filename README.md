# reuse
This Stet package tells you how many tools, pages or products are worth keeping close at hand. You give
it keys as they're used. For each repeat, it counts the different keys since that key's previous use,
which is the repeat's *distance*. From those it works out how many uses you'd *serve* by keeping a given
number of the most recently used keys, which is a *size*.

It's exact until its memory fills. From then on it follows a smaller and smaller sample of the keys,
chosen by their hashes, and estimates the rest.

## Choosing a size
Add the package to your project with `stet add PATH/TO/THIS/FOLDER local/reuse`, and then do four things.

1. **Choose a key limit,** `max_keys`. Every answer is exact while you have no more different keys than
   that. After that, one key in `one_in` is followed, and a higher limit gives closer estimates.
2. **Choose a near size.** Set `near_size` to the most that you might keep at hand. A repeat at a distance
   under that is *near*, and is counted exactly however many keys pass. A sample is at its worst for small
   sizes, so this is worth the time that it adds to each use.
3. **Use the share of all uses,** which is exact for any size up to the near size. Shares of the repeats,
   their sizes and the knees rest on an estimated total of repeats, even at those sizes.
4. **Add a margin of `4 * sqrt(one_in * size)`** to a size or a knee that's an estimate. Without it, the size
   for a loop of keys falls just short for about half the seeds, and then serves none of that loop.

Put this in src/main.stet, and run it with `stet run`.

```stet
import local/reuse { Profiler }

fn main() {
  var profiler = Profiler<Text>.new(max_keys: 16_384, near_size: 1000)

  // Half of a shop's visits go round 100 offers, and the rest go round 50,000 products.
  for visit in 0..500_000 {
    profiler.record("/offers/{visit % 100}")
    profiler.record("/products/{visit % 50_000}")
  }

  profile = profiler.profile()
  for share in [0.4, 0.9] {
    size = profile.size_for_share_of_uses(share) else panic("no size serves that much")
    margin = if profile.is_exact_at(size) { 0 } else { 4 * (profile.one_in * size).isqrt() }
    Console.print("To serve {share} of the visits, keep {size} pages and {margin} more.")
  }
}
```

It prints the two lines below. The first size is exact. The second is an estimate, whose true value is 50,100.

```
To serve 0.4 of the visits, keep 200 pages and 0 more.
To serve 0.9 of the visits, keep 50432 pages and 1796 more.
```

demo/main.stet is a larger program to start from.

## Calls
| `Profiler<K>` | |
|-|-|
| `new(max_keys = 16_384, seed = 0, near_size = 0)` | Makes a profiler. Each seed gives another sample. |
| `record(key)` | Records a use, and returns `:first`, `:repeat(distance)`, or `:skipped` if the key isn't followed and this isn't a near repeat. |
| `profile()` | Sums up the uses so far. You can carry on recording. |
| `follows(key)`, `hash_of(key)`, `cutoff()` | A key is followed if its hash is below the cutoff. |
| `kept_keys()` | The number of followed keys in memory. |

| `Profile` | |
|-|-|
| `share_of_uses_served(size)` | The share of all uses that the size serves, from 0 to 1. No first use is served. |
| `size_for_share_of_uses(share)` | The smallest size that serves that share of all uses, or none if no size does. |
| `share_served(size)`, `size_for(share)` | The same two, for a share of the repeats. |
| `share_within(distance)` | The share of repeats at that distance or less. `repeats_within` gives their number. A size serves the distances under it. |
| `knees(min_gain = 0.05)` | The sizes where more room stops helping much. At each, the last doubling served at least `min_gain` more of the repeats, and the next one wouldn't. It's empty if no doubling helps that much. |
| `is_exact_at(size)` | Whether the number of repeats that the size serves is exact, and so its share of all uses. |
| `is_exact()`, `one_in` | Whether every key was followed, or else one in how many. |
| `uses()`, `first_uses`, `repeats()` | The last two add up to the first, which is always exact. |
| `bins` | The histogram, as a `distance` and its `repeats`, shortest first. |
| `since(earlier)` | The profile of just the uses between an earlier profile and this one. |

A share of the repeats, or its size, is none if there are no repeats. A share of all uses, or its size,
is none if there are no uses. A call panics unless `max_keys` is at least 1, `near_size` is from 0 to
`max_keys`, `share` is from 0 to 1, and `min_gain` is over 0 and at most 1.

A key can be an Int, an i32, an unsigned integer, a Text, or a List of those. For a type of your own,
import `Hashed` and give it a hash. It needn't look random, but different keys should seldom share one.

```stet
data Block { disk: u16, number: u32 }

Block is Hashed { fn hash(self) -> u64 { (u64(@disk) << 32) | u64(@number) } }
```

## Profiling a period
To see one day alone, or to leave out a warm-up, take a profile at each end and call
`later.since(earlier)`. A repeat belongs to the period in which it happened, at the distance that it had,
even if its key's previous use came before. A first use is a key's first ever.

```stet
import local/reuse { Profiler }

fn main() {
  var profiler = Profiler<Int>.new()
  for key in 0..1000 { profiler.record(key) }
  warm = profiler.profile()
  for at in 0..4000 { profiler.record(at % 1000) }

  steady = profiler.profile().since(warm)
  if steady.share_of_uses_served(1000) is some(share) { Console.print("{share}") }  // 1, and not 0.8
}
```

A period's profile answers the same questions as any other. Its estimates come from that period's own
sample, so those of two days needn't add up to those of both together.

`since` panics if the earlier profile has more uses than the later, if their key limits, seeds or near
sizes differ, or if either is itself a period's profile. **Both have to come from one profiler.** Mixing
two that have the same settings either panics or gives an answer that means nothing.

## How close a sample gets
Once sampling begins, everything but `uses()` and the counts under the near size is an estimate. No error
in this section reaches those counts.

This table is from bench/main.stet, with the default limit and ten million uses. The error is the widest
gap from the exact share of repeats, in points, at distances from 10,000 up.

| Keys | Seeds | Median error | Worst | Median, with a near size of 16,384 | Worst |
|-|-:|-:|-:|-:|-:|
| A million, all as likely | 10 | 0.5 | 1.5 | 0.5 | 1.6 |
| A million, a few of them very busy (Zipf) | 10 | 1.0 | 2.0 | 0.3 | 0.5 |
| Nine uses in ten are first uses, and the rest are Zipf | 100 | 11.9 | 34.3 | 3.3 | 9.7 |

The benchmark tries ten seeds unless you raise its `seed_count`. Those ten are lucky for the last row, and
give a median of just 8.0.

A sample seldom adds up to the true number of uses, so it's corrected. **Uses that it doesn't account for
are put down to chance as far as chance allows, and the rest to busy keys that weren't followed.** NOTES.md
has the details.

The sample can't tell what really happened, so it has the limits below. They're limits of chance and not
proofs. A higher key limit only shrinks them by lowering `one_in`, so with enough keys, or a small enough
size or period, an error can be large under any key limit.

### Busy keys
A few keys that have many of the uses are the hardest thing to sample. **The cure is a near size that they
return within,** since they're then counted exactly. Failing that, raise `max_keys`.

- **A busy key can be missed altogether,** and its repeats taken for first uses. With the default limit and
  five million uses that are otherwise new, a key with 3% of them is missed by 11 of the seeds 0 to 99, and
  one with 4% by none. Most seeds miss a much rarer key alike, so seeds that agree may still be wrong.
- **A key that happens to be followed can be overcounted,** since each of its uses stands for `one_in`. A
  few hundred repeats can show as many thousands.
- **A busy key's repeats can land at other keys' distances.** Beside a loop over 20,000 keys, with `one_in`
  at 65, a key that has a tenth of the uses and returns at distance 9 can seem to return after 25,000
  others. It can go the other way too, when a loop that has few followed keys is partly taken for busy keys.
- **So the share of uses that a size serves can be out by up to `8 * sqrt(one_in / size)`,** and is usually
  out by under half that. Put `uses()` for `size` if it's smaller. In that example, the limit at size 20,000
  is 46 points.

### Other limits
- **Repeats can be invented,** with a knee, where no key ever returned. That happens to about one sample in
  30,000. They're then about `4 * sqrt(one_in / uses())` of the uses, and at most twice that. With `one_in`
  at 511, that's 29% of a period of 100,000 uses. In a period of under `64 * one_in`, it can be all of them.
- A size is uncertain by about `sqrt(one_in / size)` of itself. So shares and knees at sizes under
  `100 * one_in` are rough, and sizes under `one_in` can't be told apart.
- If the pattern of use changes after sampling begins, an error in a later pattern can be put down to an
  earlier one, so profile each pattern as a period if you can.
- A short period has few followed uses, so its estimates are rough, and it misses keys more easily. If it has
  under `16 * (one_in - 1)` uses that aren't near repeats, and none of those was followed, they're all taken
  for first uses.
- An estimate that comes out under the near size is raised to it. So a knee at `near_size + 1` may
  really lie further out, or not be there at all. A larger near size will tell.
- Where each doubling gains close to `min_gain`, a small error can add a knee or remove one.
- The hashes aren't cryptographic, and each seed has one value of `hash` that it never drops. A secret seed
  hides which keys are followed, but anyone can make many Texts or Lists that share a hash under every seed,
  and their first uses then pass for repeats. If people who choose the keys might do that, record a keyed
  hash of each, such as `siphash.siphash` gives.

## Cost
With Int keys and the default limit, a whole test program stayed at 1.4 MB through two billion different
keys. A near size of 16,384 added 0.8 MB, and a long key takes its own size as well. Once sampling begins,
a profiler also tallies its sample by groups of keys, to measure its error, which takes about 0.15 MB.

A profile keeps a copy of its profiler's histograms and groups, so that a period can start or end at it. With
the default limit, a profile of random keys took about 0.7 MB besides the groups. The histograms' copy can
take up to 32 bytes for each of `max_keys`, and 410,000 more. A period's profile has no copy.

These are the times for a use in bench/main.stet, on a machine where runs differed by up to half. They're
averages, since an occasional use visits every key that's held. Following all of a million keys took 360 ns.

| Near size | 0 | 100 | 1,000 | 16,384 |
|-|-:|-:|-:|-:|
| A million Int keys, all as likely | 7 ns | 55 | 90 | 90 |
| The same as Texts | 25 | 130 | 100 | 170 |
| 10,000 Int keys, which are all followed | 60 | 125 | 135 | 110 |

## What's proved
These hold for any call that returns. Those about keys are proved for Int, u8, Text and `List<Text>`
keys, and for one record with a hash of its own. The claims are in reuse.stet, src/profile.stet and
proved.stet, and src/history.stet says what a full scan is.

**Recording**
- Until sampling begins, `record` returns what a full scan would. For a near repeat, it always does.
- Any other repeat's distance is that of a scan of the followed keys, scaled as NOTES.md says.
- `record` returns `:first` only for a key that has never been used, and `:repeat` only for one that has.
- A use is skipped exactly when it isn't a near repeat and its key's hash isn't below the cutoff. A key's
  hash never changes, and the cutoff never rises.
- The cutoff falls by the steps in NOTES.md, and stops at the first where the followed keys fit.
- With or without a near size, the same Int keys give the same cutoff, followed keys and `kept_keys()`.

**Memory**
- Between calls, no more than `max_keys` followed keys are kept, and `near_size` recent ones.
- The histograms and the tables that order the keys hold at most 37 bytes for each of `max_keys`, 13 for
  each of `near_size`, and 410,000 more. The groups hold at most 7,100 bytes for each of the first 64 of
  `max_keys`. That leaves out the maps of the keys, spare room in lists, and what a call or a profile takes.
- The histogram rounds a distance of `max_keys` or more up by under 0.4%, and never down.

**Profiles**
- `uses()` is the true number of uses. The bins are in order, and none is empty.
- A profile is exact just while there have been no more than `max_keys` different keys. Its first uses
  and bins are then those of a full scan.
- At each distance under the near size, any profile has just the repeats of a full scan.
- `is_exact_at` is true just for an exact profile, or a size up to the near size.
- A sampled profile still has every repeat that `record` returned at a distance under `max_keys`.

**Periods,** from profilers of Int keys
- `uses()` is the true number of uses in the period. The bins are in order, and none is empty.
- A period has the later profile's `one_in`, and is exact at just the same sizes. There it has just the
  repeats that a scan of all the keys finds in the period, and if it's wholly exact, just the first uses.
- It has every repeat that `record` returned in the period at a distance under `max_keys`.
- The period from a new profiler's profile has the later one's bins, first uses, rate and near size.
- `since` gives no answer if the earlier profile has more uses, if the two differ in their key limits,
  their near sizes or any key's hash, or if either is itself a period's.

**Shares, sizes and knees** are proved to agree with the histogram of their own profile or period. Where
that's an estimate, so are they: a size may really serve more or less than it's said to, and a much smaller
one may do as well. Shares are compared as F64s.
- Each share is the one that the table of calls describes. It's none just if there are no repeats, or for a
  share of all uses, no uses.
- `share_within` is between 0 and 1, and never falls as the distance grows. `share_of_uses_served` never
  falls as the size grows, and is never more than `share_served`.
- `size_for` and `size_for_share_of_uses` give the smallest size that serves the share. They're none just
  if no size does, or there's nothing to take a share of.
- `knees` lists every knee in order, and nothing else. A knee's last doubling doesn't count what the
  previous knee serves.

If your own claims rely on the Profiler's, `stet prove` proves those again for your keys, whose `hash`
then mustn't be able to panic.

## What's only tested
- Nothing is proved about how a sample divides the skipped uses between first uses and bins, or how close it
  gets. test/limits.stet tests the margin, and the limits on misplaced and invented repeats. test/loops.stet
  tests that thinly spread repeats keep their share beside a loop.
- Nothing is proved about how evenly the hashes spread the keys. Tests show that the default seed favors no
  simple key.
- Tests show that a sampled profile keeps the repeats at `max_keys` or more, and that near repeats and those
  from before sampling began have no part in its estimate.
- Time and a whole program's memory are only measured. test/near.stet allows ten seconds for sixteen million
  uses with a near size of 16,384. test/memory.stet allows 8 MB of growth through a hundred million keys, and
  through shorter runs with a near size.
- The default settings are only tested, and so is that calls return and don't panic. That includes `since`,
  for any two profiles of one profiler in order. Indexes and arithmetic that aren't proved safe are checked
  at run time.

## Working on the package
`stet prove` proves the claims. `stet test` runs the quick tests, which are beside each module in src/, and
in tests/ for the package as a user sees it. `stet test --scripts` also runs the programs in test/, which
record millions of uses. slow/ has one that takes longer still, and NOTES.md has the rules to keep.
