# Reviews

## 2027-01-08, of 47718d9
I found one bug, which is in the sampled estimate. No answer that's called exact was wrong.

**What I tried,** from a program that imports the package:
- The README's examples, the demo and the benchmark. Their answers and errors are as the README gives them.
- 15,000 random runs against a full scan, with every period between nine profiles of each. They had limits
  of 1 to 256, any near size, and Int, Text, List and record keys, some of which shared a hash. Shares,
  sizes and knees were asked for at the ends of their ranges. Nothing panicked.
- Twenty patterns of use, whole and as periods, sampled with ten seeds and compared with an exact profile.
- Ten million uses in patterns meant to be slow, with limits and near sizes from 1 to 2^56. The longest
  took 2.6 s.

### Bug: a key with a tenth of the uses is reported as returning after about 25,000 others
Each round has one busy key, two new keys, and the next seven of a loop over 20,000. The settings are the
defaults, and the pattern never changes.

```stet
var profiler = Profiler<Int>.new()
for round in 0..500_000 {
  profiler.record(-1)
  for at in 0..2 { profiler.record(1_000_000_001 + 10 * round + at) }
  for at in 0..7 { profiler.record((7 * round + at) % 20_000) }
}

profile = profiler.profile()
```

| | Right answer | The program, with `one_in` at 65 |
|-|-|-|
| `share_of_uses_served(10_000)`, and at 20,000 | 10.00% | 0.29% |
| `size_for_share_of_uses(0.09)` | 10 | 25,088 |
| `knees()` | 10 and 25,717 | just 26,752 |

Key -1 is every tenth use and returns at distance 9, so any size from 10 up serves a tenth of the uses. A
limit of ten million gives the right answers above. A sample needn't tell 10 from 65, but this tells a
planner that room for 20,000 is useless. Seven of the seeds 0 to 9 give under 3% at that size, and a size
over 24,000 for 9%. A near size of 100 avoids it.

NOTES.md accepts two sampling errors, so long as README.md gives them, and what README.md gives doesn't
cover this. It calls sizes rough under `100 * one_in`, which is 6,500 here, and makes 20,000 uncertain by
6% of itself. It says that keys with under about 2.5% of the uses can be taken for first uses. This key
has four times that, and the total of repeats is right to 0.1%.

### For the owner to decide
README.md or NOTES.md allows each of these, but they could hurt a user.

1. **A short period can show no repeats where every use is one.** Record the keys under ten million, and
   then go 250 times round the keys 0 to 19. That period has 5,000 repeats and no first use. For each of
   the seeds 0 to 9, it has 5,000 first uses and no repeat. README.md gives this limit.
2. **A period can show repeats and a knee where no key ever returned.** With seed 1, record the keys under
   7,700,000, and then the next 100,000 as a period. It has 21,817 repeats and a knee at 511, which is
   said to serve 22% of its uses. That happened in one of 3,000 such periods. Rule 2 in NOTES.md allows
   it, but README.md doesn't warn of it.
3. **A near size can add a knee.** The benchmark's Zipf keys have no knee under 300,000, but with a near
   size of 1,000 the first is 1,001. README.md gives this.

These gaps are already accepted, and are as README.md says:
- After five million new keys, 100,000 uses of a hundred others show no repeats for seven seeds in ten.
- After a loop over 17,000 keys and a million new ones, a busy key's 17% of the repeats shows as 8 to 10%.
- A million different lists that were made to share a hash show 983,615 repeats.
- Profiles of two profilers, one given "saw drill saw" and the other "a b a c c b a", give a period.
