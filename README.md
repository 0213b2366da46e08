# reuse
A Stet package that tells you how many tools, pages or products are worth keeping close at hand. Give
it keys as they're used. For each repeat it counts the different keys since that key's previous use,
which is the repeat's *distance*, and builds a histogram of those. It's exact until its memory fills,
and then follows a smaller and smaller sample of the keys, chosen by their hashes. Give it a *near size*,
and the distances under that stay exact however many keys pass.

Add it to a project with `stet add PATH/TO/THIS/FOLDER local/reuse`.

```stet
import local/reuse { Profiler }

fn main() {
  var profiler = Profiler<Text>.new()
  for tool in "saw drill saw file file drill saw".words() { profiler.record(tool) }

  profile = profiler.profile()
  Console.print("{profile.first_uses} first uses, {profile.repeats()} repeats")  // 3 and 4
  if profile.share_within(1) is some(share) { Console.print("{share}") }  // 0.5
  Console.print("{profile.knees()}")  // [3], so a fourth hook wouldn't help.
}
```

demo/main.stet is a larger program to start from, which sizes a shop's page cache.

## Calls
| `Profiler<K>` | |
|-|-|
| `new(max_keys = 16_384, seed = 0, near_size = 0)` | It's exact for up to `max_keys` different keys, and follows no more than that. Each seed gives another sample. Distances under `near_size`, which can be from 0 to `max_keys`, are always exact. |
| `record(key)` | Records a use, and returns `:first`, `:repeat(distance)`, or `:skipped` if the key isn't followed and this isn't a near repeat. |
| `profile()` | Sums up the uses so far. You can carry on recording. |
| `follows(key)`, `hash_of(key)`, `cutoff()` | A key is followed if its hash is below the cutoff. |
| `kept_keys()` | The number of followed keys in memory. Up to `near_size` more are held besides. |

| `Profile` | |
|-|-|
| `share_within(distance)` | The share of repeats at that distance or less, from 0 to 1. `repeats_within` gives their number. |
| `share_served(size)` | The share of repeats that you'd serve by keeping the `size` most recently used keys. That's the share within `size - 1`. |
| `size_for(share)` | The smallest size that serves that share. |
| `share_of_uses_served(size)` | The share of all uses that the size serves. No first use is served. |
| `size_for_share_of_uses(share)` | The smallest size that serves that share of all uses, or none if no size does. |
| `is_exact_at(size)` | Whether the number of repeats that the size serves is exact, and so its share of all uses. That's every size until sampling begins, and then those up to and including `near_size`. |
| `knees(min_gain = 0.05)` | The sizes where more room stops helping much. At each, the last doubling served at least `min_gain` more of the repeats, and the next one wouldn't. It's empty if no doubling helps that much. |
| `bins` | The histogram, as a `distance` and its `repeats`, shortest first. |
| `uses()`, `first_uses`, `repeats()` | The last two add up to the first, which is always exact. |
| `is_exact()`, `one_in` | Whether every key was followed, or else one in how many. |
| `since(earlier)` | The profile of just the uses between an earlier profile and this one. |

A share of the repeats, or its size, is none if there are no repeats. A share of all uses, or its size,
is none if there are no uses.

A key can be an Int, an i32, an unsigned integer, a Text, or a List of those. For a type of your own,
give it a hash. It needn't look random, but different keys should seldom share one.

```stet
import local/reuse { Hashed, Profiler }

data Block { disk: u16, number: u32 }

Block is Hashed { fn hash(self) -> u64 { (u64(@disk) << 32) | u64(@number) } }

fn main() {
  var profiler = Profiler<Block>.new(max_keys: 100_000)
  profiler.record(Block { disk: 1, number: 7 })
}
```

## Keeping small sizes exact
A sample is at its worst for small sizes, so set `near_size` to the most that you might keep at hand. A
repeat is *near* if its true distance is under that. It's then reported and counted at that distance,
whether or not its key is followed. The sample only estimates the other uses, and never puts one under
the near size.

```stet
import local/reuse { Profiler }

fn main() {
  var profiler = Profiler<Int>.new(near_size: 1000)
  for key in 0..900_100 { profiler.record(key) }
  for at in 0..99_900 { profiler.record(900_000 + at % 100) }

  profile = profiler.profile()
  if profile.share_of_uses_served(100) is some(share) { Console.print("{share}") }  // 0.0999
  Console.print("{profile.is_exact_at(1000)} {profile.is_exact_at(1001)}")  // true false
}
```

**Shares of the repeats, their sizes and the knees still rest on an estimated total of repeats,** even at
a size that's exact. For a firm figure, use `share_of_uses_served`.

## Profiling a period
To see one day alone, or to leave out a warm-up, take a profile at each end and call
`later.since(earlier)`. A repeat belongs to the period in which it happened, at the distance that it had,
even if its key's previous use came before. A first use is a key's first ever.

```stet
import local/reuse { Profiler }

fn main() {
  var profiler = Profiler<Int>.new()
  for key in 0..1000 { profiler.record(key) }
  warm = profiler.profile()
  for at in 0..4000 { profiler.record(at % 1000) }

  steady = profiler.profile().since(warm)
  Console.print("{steady.uses()} uses, {steady.first_uses} first uses")  // 4000 and 0
  if steady.share_of_uses_served(1000) is some(share) { Console.print("{share}") }  // 1, and not 0.8
}
```

A period's profile answers the same questions as any other. It has the later profile's `one_in`, and is
exact at the same sizes. Its other counts are estimated from that period's sample, so those of two days
needn't add up to those of both together.

`since` panics if the earlier profile has more uses than the later, if their key limits, seeds or near
sizes differ, or if either is itself a period's profile. **Both have to come from one profiler.** Two
profilers with the same settings can't always be told apart, so mixing their profiles either panics or
gives an answer that means nothing.

## How close a sample gets
Once sampling begins, everything but `uses()` and the counts under the near size is an estimate. These
are from bench/main.stet, with the default limit, ten million uses and ten seeds. The error is the widest
gap from the exact share of repeats, in points, at distances from 10,000 up.

| Keys | Median error | Worst | Median, with a near size of 16,384 | Worst |
|-|-:|-:|-:|-:|
| A million, all as likely | 0.5 | 1.5 | 0.5 | 1.6 |
| A million, a few of them very busy (Zipf) | 1.0 | 2.0 | 0.3 | 0.5 |
| Nine uses in ten are first uses, and the rest are Zipf | 8.0 | 23.2 | 2.6 | 4.1 |

These errors only reach the counts at distances of the near size or more.

- A size is uncertain by about `sqrt(one_in / size)` of itself. So shares and knees at sizes under
  `100 * one_in` are rough, and sizes under `one_in` can't be told apart.
- **The size for a loop falls just short for about half the seeds, and then serves none of it.** Sizes and
  knees are best estimates, so add a margin of `4 * sqrt(one_in * size)` before you act on one. For a loop
  over a million keys, that's about 32,000. An exact profile needs none.
- **Any key that happens to be followed can be overcounted,** since each of its uses stands for `one_in`.
  The correction below can't always take that back, so a few hundred repeats can show as many thousands.
- If repeats are both rare and mostly of a few keys, as in the last row, raise `max_keys`. With the
  default limit, a few keys that have under about 2.5% of the uses can be missed altogether, and their
  repeats taken for first uses. Most seeds miss them alike, so seeds that agree may still be wrong.
- If the pattern of use changes after sampling begins, an error in a later pattern can be put down to an
  earlier one, so profile each pattern as a period if you can.
- A period's estimates rest on about one in `one_in` of its own uses, so a short period's are rough, and
  busy keys are more easily missed. If it has under `16 * (one_in - 1)` uses that aren't near repeats, and
  none of those was followed, they're all taken for first uses.
- An estimate that comes out under the near size is raised to it. So a knee at `near_size + 1` may
  really lie further out, or not be there at all. A larger near size will tell.
- Where each doubling gains close to `min_gain`, a small error can add a knee or remove one.
- The hashes aren't cryptographic. A secret seed hides which keys are followed, but anyone can make
  many Texts or Lists that share a hash under every seed, and their first uses then pass for repeats. If
  people who choose the keys might do that, record a keyed hash of each, such as `siphash.siphash` gives.

### Uses that the sample doesn't account for
What a sample stands for seldom adds up to the true number of uses. One rule settles that: **uses that the
sample doesn't account for are put down to chance as far as chance allows, and the rest to busy keys that
weren't followed.**

Chance allows about four standard errors, which are measured from the sample. Its part goes to the
distances that rest on the fewest followed keys. So a loop's error stays with the loop, and repeats that
are spread over very many keys keep their share. If chance can't cover it all, it's only allowed three
standard errors of the least certain repeats, and no first uses. The busy keys' part is counted as repeats
at distance `one_in - 1`. A sample that stands for too many uses is always put down to chance.

The sample can't tell which of the two really happened, so the rule has two limits.

- **A busy key's repeats can land at other keys' distances,** or be taken for first uses. So the share of
  uses that a size serves can be out by up to `8 * sqrt(one_in / size)`, and is usually out by under half
  that. Put `uses()` for `size` if it's smaller. Beside a loop over 20,000 keys, with `one_in` at 65, a key
  that has a tenth of the uses and returns at distance 9 can seem to return after 25,000 others. The limit
  at size 20,000 is then 46 points, so all of it can move. It can go the other way too, when a loop that
  has few followed keys is partly taken for busy keys.
- **Repeats can be invented,** with a knee, where no key ever returned. That takes a sample that falls
  short by more than chance allows, as about one in 30,000 does. They're then about
  `4 * sqrt(one_in / uses())` of the uses, and at most twice that. With `one_in` at 511, that's 29% of a
  period of 100,000 uses. In a period of under `64 * one_in`, it can be all of them.

These are limits of chance and not proofs, and they hold whatever the key limit. A larger `max_keys` only
shrinks them by lowering `one_in`, so with enough keys, or a small enough size or period, either error can
be large under any limit.

**A near size helps with both.** A busy key that returns within it is counted exactly, and leaves nothing
to account for. With a near size of 100, size 10 serves exactly that key's tenth. Repeats can still be
invented, but never under the near size, so the share of uses that a size up to it serves is always right.

## Cost
With Int keys and the default limit, a whole test program stayed at 1.4 MB through two billion
different keys. A long key takes its own size as well. A use took under 10 ns when few keys were
followed, and about 60 ns when all were, or 360 ns when all of a million were.

Once sampling begins, a profiler also tallies its sample by groups of keys, to measure its error. That takes
at most 7,100 bytes for each of the first 64 of `max_keys`, and nothing for the rest. With distances of up
to a million, it's about 0.15 MB.

A near size holds up to that many more keys, and 16,384 Int keys added 0.8 MB. It also has to look up
every use, including those that the sample skips. These times are from bench/main.stet, on a machine
where runs differed by up to half. They're averages, since an occasional use visits every key that's held.

| Near size | 0 | 100 | 1,000 | 16,384 |
|-|-:|-:|-:|-:|
| A million Int keys, all as likely | 7 ns | 55 | 90 | 90 |
| The same as Texts | 25 | 130 | 100 | 170 |
| 10,000 Int keys, which are all followed | 60 | 125 | 135 | 110 |

A profile keeps a copy of its profiler's histograms, so that a period can start or end at it. With the
default limit, a profile of random keys took about 0.7 MB, of which the copy was 0.25 to 0.65 MB. The
copy can take up to 32 bytes for each of `max_keys`, and 410,000 more. The groups are copied too, and
add their size to all of those. A period's profile has no copy.

## What's proved
These hold for any call that returns. Those about keys are proved for Int, u8, Text and `List<Text>`
keys, and for one record with a hash of its own. The claims are in reuse.stet, src/profile.stet and
proved.stet, and src/history.stet says what a full scan is.

**Recording**
- Until sampling begins, `record` returns what a full scan would: `:first` for a new key, and
  otherwise the number of different keys since its last use.
- A near repeat is always returned at the distance that a full scan would give.
- Any other repeat's distance is that of a scan of the followed keys, scaled as NOTES.md says, and is
  never under the near size.
- `record` returns `:first` only for a key that has never been used, and `:repeat` only for one that
  has.
- A use is skipped exactly when it isn't a near repeat and its key's hash isn't below the cutoff. A key's
  hash never changes, and the cutoff never rises.
- The cutoff falls by the steps in NOTES.md, and stops at the first where the followed keys fit.
- With or without a near size, the same Int keys give the same cutoff, followed keys and `kept_keys()`.

**Memory**
- Between calls, no more than `max_keys` followed keys are kept, and `near_size` recent ones.
- The histograms and the tables that order the keys hold at most 37 bytes for each of `max_keys`, 13 for
  each of `near_size`, and 410,000 more. That leaves out the maps of the keys, spare room in lists, and
  what a call or a profile takes.
- The groups hold at most 7,100 bytes more for each of the first 64 of `max_keys`.
- The histogram rounds a long distance up by under 0.4%, and never down.

**Profiles**
- `uses()` is the true number of uses, sampled or not. The bins are in order, and none is empty.
- A profile is exact just while there have been no more than `max_keys` different keys. Its first uses
  and bins are then those of a full scan.
- At each distance under the near size, any profile has just the repeats of a full scan.
- `is_exact_at` is true just for an exact profile, or a size up to the near size.
- A sampled profile still has every repeat that `record` returned at a distance under `max_keys`.

**Periods,** from profilers of Int keys
- `uses()` is the true number of uses in the period. The bins are in order, and none is empty.
- It has the later profile's `one_in`, and `is_exact_at` is true for just the same sizes.
- At each distance under the near size, it has just the repeats that a scan of all the keys finds in the
  period. If it's exact, that holds for every distance, and for its first uses.
- It has every repeat that `record` returned in the period at a distance under `max_keys`.
- The period from a new profiler's profile has the later one's bins, first uses, rate and near size.
- `since` gives no answer if the earlier profile has more uses, if the two differ in their key limits,
  their near sizes or any key's hash, or if either is itself a period's.

**Shares, sizes and knees,** of any profile or period

These are proved to agree with the profile's own histogram. **Where that's an estimate, so are they:** a
size may really serve more or less than it's said to, and a much smaller one may do as well.

- `share_within` is the share of the repeats at that distance or less. It's between 0 and 1, and never
  falls as the distance grows. `share_served` is the share at distances under that size.
- `size_for` is the smallest size that serves the share that you asked for. It and those two shares are
  none only if there are no repeats.
- `share_of_uses_served` is the repeats at distances under that size, as a share of `uses()`. It never
  falls as the size grows, is never more than `share_served`, and is none only if there are no uses.
- `size_for_share_of_uses` is the smallest size that serves that share of all uses. It's none just if no
  size does, or there are no uses.
- `knees` lists every knee in order, and nothing else. At each, the last doubling gains at least
  `min_gain`, not counting what the previous knee serves, and the next doubling gains less.

Shares are compared as F64s.

If your own claims rely on the Profiler's, `stet prove` proves those again for your keys, whose `hash`
then mustn't be able to panic.

## What's only tested
- How a sampled profile or period divides the skipped uses between first uses and bins, and how close
  that comes to the exact one. Nothing is proved about how evenly the hashes spread the keys.
- That thin repeats keep their share beside a loop, in test/loops.stet and slow/loops.stet. The limits on
  misplaced and invented repeats, and the margin for a size, are in test/limits.stet.
- That the default seed favors no simple key. Each seed does have one value of `hash` that it never drops.
- That a sampled profile keeps the repeats at `max_keys` or more, and that near repeats and those from
  before sampling began have no part in its estimate.
- The time that a use takes. test/near.stet allows ten seconds for sixteen million, with a near size of
  16,384.
- The memory that a whole program takes. test/memory.stet allows it to grow by 8 MB through a loop over a
  hundred million keys, and through shorter runs with a near size.
- The default values of `max_keys`, `seed`, `near_size` and `min_gain`.
- That calls return, and don't panic. That includes `since`, for any two profiles of one profiler in order.

Indexes and arithmetic that aren't proved safe are checked at run time, as are the ranges of
`max_keys` (at least 1), `near_size` (0 to `max_keys`), `share` (0 to 1) and `min_gain` (over 0, up to 1).
A value outside one panics.
