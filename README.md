# reuse
A Stet package that tells you how many tools, pages or products are worth keeping close at hand. Give
it keys as they're used. For each repeat it counts the different keys since that key's previous use,
which is the repeat's *distance*, and builds a histogram of those. It's exact until its memory fills,
and then follows a smaller and smaller sample of the keys, chosen by their hashes.

Add it to a project with `stet add PATH/TO/THIS/FOLDER local/reuse`.

```stet
import local/reuse { Profiler }

fn main() {
  var profiler = Profiler<Text>.new()
  for tool in "saw drill saw file file drill saw".words() { profiler.record(tool) }

  profile = profiler.profile()
  Console.print("{profile.first_uses} first uses, {profile.repeats()} repeats")  // 3 and 4
  if profile.share_within(1) is some(share) { Console.print("{share}") }  // 0.5
  Console.print("{profile.knees()}")  // [3], so a fourth hook wouldn't help.
}
```

demo/main.stet is a larger program to start from, which sizes a shop's page cache.

## Calls
| `Profiler<K>` | |
|-|-|
| `new(max_keys = 16_384, seed = 0)` | It's exact for up to `max_keys` different keys, and keeps no more than that. Each seed gives another sample. |
| `record(key)` | Records a use, and returns `:first`, `:repeat(distance)`, or `:skipped` if the key isn't followed. |
| `profile()` | Sums up the uses so far. You can carry on recording. |
| `follows(key)`, `hash_of(key)`, `cutoff()` | A key is followed if its hash is below the cutoff. |
| `kept_keys()` | The number of keys in memory. |

| `Profile` | |
|-|-|
| `share_within(distance)` | The share of repeats at that distance or less, from 0 to 1. `repeats_within` gives their number. |
| `share_served(size)` | The share of repeats that you'd serve by keeping the `size` most recently used keys. That's the share within `size - 1`. |
| `size_for(share)` | The smallest size that serves that share. |
| `knees(min_gain = 0.05)` | The sizes where more room stops helping much. At each, the last doubling served at least `min_gain` more of the repeats, and the next one wouldn't. It's empty if no doubling helps that much. |
| `bins` | The histogram, as a `distance` and its `repeats`, shortest first. |
| `uses()`, `first_uses`, `repeats()` | The last two add up to the first, which is always exact. |
| `is_exact()`, `one_in` | Whether every key was followed, or else one in how many. |

Shares are of the repeats alone, since no amount of room helps a first use. If there are no repeats, a
share or its size is none.

A key can be an Int, an i32, an unsigned integer, a Text, or a List of those. For a type of your own,
give it a hash. It needn't look random, but different keys should seldom share one.

```stet
import local/reuse { Hashed, Profiler }

data Block { disk: u16, number: u32 }

Block is Hashed { fn hash(self) -> u64 { (u64(@disk) << 32) | u64(@number) } }

fn main() {
  var profiler = Profiler<Block>.new(max_keys: 100_000)
  profiler.record(Block { disk: 1, number: 7 })
}
```

## How close a sample gets
Once sampling begins, everything but `uses()` is an estimate. These are from bench/main.stet, with the
default limit, ten million uses and ten seeds. The error is the widest gap from the exact curve, at
distances from 10,000 up.

| Keys | Median error | Worst |
|-|-:|-:|
| A million, all as likely | 0.5 points | 1.5 |
| A million, a few of them very busy (Zipf) | 0.8 | 2.0 |
| Nine uses in ten are first uses, and the rest are Zipf | 7.9 | 25.9 |

- A size is uncertain by about `sqrt(one_in / size)` of itself. So shares and knees at sizes under
  `100 * one_in` are rough, and sizes under `one_in` can't be told apart.
- If repeats are both rare and mostly of a few keys, as in the last row, raise `max_keys`. With the
  default limit, a few keys that have under about 2.5% of the uses can be missed altogether, and their
  repeats taken for first uses. Most seeds miss them alike, so seeds that agree may still be wrong.
- If the pattern of use changes after sampling begins, an error in a later pattern can be put down to an
  earlier one. That has moved a share by 9 points, so use a new profiler for each pattern if you can.
- Where each doubling gains close to `min_gain`, a small error can add a knee or remove one.
- The hashes aren't cryptographic. A secret seed hides which keys are followed, but anyone can make
  many Texts or Lists that share a hash under every seed, and their first uses then pass for repeats. If
  people who choose the keys might do that, record a keyed hash of each, such as `siphash.siphash` gives.

With Int keys and the default limit, a whole test program stayed at 1.4 MB through two billion
different keys. A long key takes its own size as well. A use took under 10 ns when few keys were
followed, and about 60 ns when all were, or 360 ns when all of a million were.

## What's proved
These hold for any call that returns. Those about keys are proved for Int, u8, Text and `List<Text>`
keys, and for one record with a hash of its own. The claims are in reuse.stet, src/profile.stet and
proved.stet, and src/history.stet says what a full scan is.

**Recording**
- Until sampling begins, `record` returns what a full scan would: `:first` for a new key, and
  otherwise the number of different keys since its last use.
- After that, a repeat's distance is that of a scan of the followed keys, scaled as NOTES.md says.
- `record` returns `:first` only for a key that has never been used, and `:repeat` only for one that
  has.
- A use is skipped exactly when its key's hash isn't below the cutoff. A key's hash never changes, and
  the cutoff never rises.
- The cutoff is always at the first of the steps in NOTES.md at which the followed keys fit.

**Memory**
- No more than `max_keys` keys are kept between calls.
- The histograms and the table that orders the keys hold at most 37 bytes for each of `max_keys`, plus
  410,000. That leaves out the map of the keys, spare room in lists, and what a call or a profile takes.
- The histogram rounds a long distance up by under 0.4%, and never down.

**Profiles**
- `uses()` is the true number of uses, sampled or not. The bins are in order, and none is empty.
- A profile is exact just while there have been no more than `max_keys` different keys. Its first uses
  and bins are then those of a full scan.
- A sampled profile still has every repeat that `record` returned at a distance under `max_keys`.
- `share_within` and `share_served` are the share of the histogram's repeats at those distances.
  `share_within` is between 0 and 1, and never falls as the distance grows.
- `size_for` serves the share that you asked for, and no smaller size does. It and the shares are none
  only if there are no repeats.
- `knees` lists every knee in order, and nothing else. At each, the histogram gains at least `min_gain`
  from the last doubling, not counting what the previous knee serves, and less from the next.

Shares are compared as F64s. If your own claims rely on the Profiler's, `stet prove` proves those again
for your keys, whose `hash` then mustn't be able to panic.

## What's only tested
- How a sampled profile divides the skipped uses between first uses and bins, and how close that comes
  to the exact profile. Nothing is proved about how evenly the hashes spread the keys.
- That a sampled profile keeps the repeats at `max_keys` or more, and that the repeats from before
  sampling began have no part in its estimate.
- The memory that a whole program takes. test/memory.stet allows it to grow by 8 MB through a loop over a
  hundred million keys.
- The default values of `max_keys`, `seed` and `min_gain`.
- That calls return, and don't panic.

Indexes and arithmetic that aren't proved safe are checked at run time, as are the ranges of
`max_keys` (at least 1), `share` (0 to 1) and `min_gain` (over 0, up to 1). A value outside one panics.
