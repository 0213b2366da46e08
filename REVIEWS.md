# Reviews

## 2027-01-08, of 47718d9
I found one bug, which is in the sampled estimate. No answer that's called exact was wrong.

**What I tried,** from a program that imports the package:
- The README's examples, the demo and the benchmark. Their answers and errors are as the README gives them.
- 15,000 random runs against a full scan, with every period between nine profiles of each. They had limits
  of 1 to 256, any near size, and Int, Text, List and record keys, some of which shared a hash. Shares,
  sizes and knees were asked for at the ends of their ranges. Nothing panicked.
- Twenty patterns of use, whole and as periods, sampled with ten seeds and compared with an exact profile.
- Ten million uses in patterns meant to be slow, with limits and near sizes from 1 to 2^56. The longest
  took 2.6 s.

### Bug: a key with a tenth of the uses is reported as returning after about 25,000 others
Each round has one busy key, two new keys, and the next seven of a loop over 20,000. The settings are the
defaults, and the pattern never changes.

```stet
var profiler = Profiler<Int>.new()
for round in 0..500_000 {
  profiler.record(-1)
  for at in 0..2 { profiler.record(1_000_000_001 + 10 * round + at) }
  for at in 0..7 { profiler.record((7 * round + at) % 20_000) }
}

profile = profiler.profile()
```

| | Right answer | The program, with `one_in` at 65 |
|-|-|-|
| `share_of_uses_served(10_000)`, and at 20,000 | 10.00% | 0.29% |
| `size_for_share_of_uses(0.09)` | 10 | 25,088 |
| `knees()` | 10 and 25,717 | just 26,752 |

Key -1 is every tenth use and returns at distance 9, so any size from 10 up serves a tenth of the uses. A
limit of ten million gives the right answers above. A sample needn't tell 10 from 65, but this tells a
planner that room for 20,000 is useless. Seven of the seeds 0 to 9 give under 3% at that size, and a size
over 24,000 for 9%. A near size of 100 avoids it.

NOTES.md accepts two sampling errors, so long as README.md gives them, and what README.md gives doesn't
cover this. It calls sizes rough under `100 * one_in`, which is 6,500 here, and makes 20,000 uncertain by
6% of itself. It says that keys with under about 2.5% of the uses can be taken for first uses. This key
has four times that, and the total of repeats is right to 0.1%.

### For the owner to decide
README.md or NOTES.md allows each of these, but they could hurt a user.

1. **A short period can show no repeats where every use is one.** Record the keys under ten million, and
   then go 250 times round the keys 0 to 19. That period has 5,000 repeats and no first use. For each of
   the seeds 0 to 9, it has 5,000 first uses and no repeat. README.md gives this limit.
2. **A period can show repeats and a knee where no key ever returned.** With seed 1, record the keys under
   7,700,000, and then the next 100,000 as a period. It has 21,817 repeats and a knee at 511, which is
   said to serve 22% of its uses. That happened in one of 3,000 such periods. Rule 2 in NOTES.md allows
   it, but README.md doesn't warn of it.
3. **A near size can add a knee.** The benchmark's Zipf keys have no knee under 300,000, but with a near
   size of 1,000 the first is 1,001. README.md gives this.

These gaps are already accepted, and are as README.md says:
- After five million new keys, 100,000 uses of a hundred others show no repeats for seven seeds in ten.
- After a loop over 17,000 keys and a million new ones, a busy key's 17% of the repeats shows as 8 to 10%.
- A million different lists that were made to share a hash show 983,615 repeats.
- Profiles of two profilers, one given "saw drill saw" and the other "a b a c c b a", give a period.

## 2027-01-08, of 5a949d5
I found one more bug, which is also in the sampled estimate. The one above is still there.

**What I tried,** from a program that imports the package. All but the last held.
- Proving a claim of my own through it with nine kinds of key, and releasing that program. A run as
  JavaScript gave the same answers as a native one, and four tasks' copies of a profiler stayed apart.
- Thirty shapes of key, such as strides, grids, timestamps and nested lists, with twenty seeds each. The
  sample's size was about as even as chance allows.
- Eighty near sizes up to 114,689, at the sizes where a map might grow, with patterns that churn it. The
  slowest took 290 ns a use. Thirty million Texts of mixed lengths kept a steady 8.6 MB.
- A thousand random mixtures of loops, bursts, drifting sets and Zipf keys, whole and as periods, with
  seven seeds each against an exact profile. Then I built inputs by hand to try the correction.

### Bug: a steady loop can wipe out, or double, the repeats of other keys
No key here is busy, and the pattern never changes. Each round has a new key, a second use of the new key
from `lag` rounds ago, and the next few keys of a loop. Only the seed differs from the defaults.

```stet
fn mixed(seed: u64, lag: Int, per_round: Int, length: Int) -> Profile {
  var profiler = Profiler<Int>.new(seed: seed)
  for round in 0..1_000_000 {
    profiler.record(1_000_000 + round)
    profiler.record(1_000_000 + round - lag)
    for at in 0..per_round { profiler.record((per_round * round + at) % length) }
  }

  profiler.profile()
}
```

| `mixed(9, 400, 16, 20_000)` | Right answer | The program, with `one_in` at 65 |
|-|-|-|
| `share_of_uses_served(15_000)` | 5.55% | 0.32% |
| `size_for_share_of_uses(0.05)` | 7,201 | 21,712 |
| `knees()` | 7,201 and 21,650 | just 24,320 |

One use in 18 is a second use, at distance 7,200. There are 999,600 of those. `record` returned 57,634 of
them, much as it does for other seeds, and the profile counts just those, with none for the skipped uses.
Of the seeds 0 to 99, 17 give under half the right share. Seed 0 is right. A near size of 1,000 doesn't help.

| `mixed(2, 0, 13, 12_000)` | Right answer | The program, with `one_in` at 65 |
|-|-|-|
| `share_of_uses_served(9000)` | 6.67% | 15.04% |
| `size_for_share_of_uses(0.1)` | 12,923 | 44 |

One use in 15 is a second use, at distance 0, and every other repeat is at over 12,900. So size 9,000 serves
a million uses, and the program says 2,256,147. Of the seeds 0 to 99, 23 give over 10%, and 14 give under
half the right share. A near size of 1,000 mends the share.

A limit of ten million gives the right answers in both. Neither is one of the two errors that NOTES.md
accepts, which are missed busy keys and a change of pattern. The shares are at sizes over `100 * one_in`,
which README.md doesn't call rough, and are too far from the loop's distance for the 7 to 9% by which
a size is uncertain to explain them. The total of repeats is right to 0.1%.

### The first review's bug is larger in a period
Record the two million keys from 1,000,000 up, and take a profile. Then for 200,000 rounds record key -1
and the next four of a loop over the keys under 20,000. Size 15,000 serves 20% of that period's uses. Nine
of the seeds 0 to 9 give under 15%, and six give about 5% or less. Seed 6 gives none at all.

### For the owner to decide
1. **The default seed always follows the List key `[0]`,** since its `hash_of` is 0. Record `[at]` for each
   `at` under ten million, but `[0]` whenever `at` is a multiple of 20,000. There are 499 repeats, and the
   profile has 158,411. Seeds 1 to 9 give under 50. Any followed key can be overcounted like this, and
   README.md only warns that keys can be missed.
2. **A sampled knee for a loop often serves nothing.** Go ten times round a million keys. For 45 of the
   seeds 0 to 99, `size_for(0.9)` is just short of a million, as 993,280 is for seed 2, and so is the only
   knee there. That size really serves no repeat. README.md allows it, but doesn't advise adding a margin,
   and its table leaves out this workload, whose widest gap is 100 points.
3. **README.md's ten seeds flatter its last row.** With a hundred, and distances 0.2% apart, its median
   error is 12 points and its worst is 45, where the table has 7.9 and 25.9. The other rows' worst are 1.7
   and 2.8.
4. **A small limit misses a much busier key than the default does.** With a limit of 100, record 200,000
   uses of which every fourth is key -1 and the rest are new. There are 49,999 repeats, and six of the
   seeds 0 to 9 show under 120. README.md gives its 2.5% for the default limit alone.
