# Reviews

## 2027-01-09, after `max` and `min`
No wrong count, wrong refusal or undocumented panic was found. There's one bug, and it's about time.

### What was tried
All of it was from a separate program that added the package.
- About 170,000 generated calls of every kind, each built on earlier answers, against direct counting in Python. That covered the printed text, shortest periods, swapping `max`'s counts, the sizes in failures, constants at the ends of an Int, and sizes of up to 900 digits.
- The edges: exponents of 2^56, the smallest Int as a divisor, the largest as a step, and a `max_period` of 0 and of the largest Int. Arguments that are out of range panic, as README.md says.
- README.md's three examples, and a program that uses every call under `must terminate` (proved) and under `must not panic` (refused, as README.md says).
- Times, with up to 4,194,304 remainders, degrees up to 1,000, far crossings and many crossings.

### Bug: `max`, `min`, `at_formula` and `sum_range` can take minutes where comparing takes seconds
README.md says that `max` and `min` "cost about as much as comparing the two counts and then adding them", with "up to about twice the memory of comparing". It says that the comparisons in `at_formula` and `sum_range` cost "about what `overtakes` would". So each call below should take about as long as the `overtakes` above it. They took 10 to 30 times as long, though their answers were right. Up to four ran at once on four cores, so go by the ratios.

With `p` as the product of `n().floor_div(100_000).sub_int(1000 * k)` for k in `1..=12`, which has degree 12 and 100,000 remainders, and leaving out the time to build it:

| Call | Answer | Time | Peak memory |
|-|-|-|-|
| `p.overtakes(constant(0))` | from 1,200,100,000 | 19 s | 150 MB |
| `p.add(constant(0))` | | 0.1 s | 150 MB |
| `p.max(constant(0))`, and `min` likewise | `OnlyFrom` 1,200,000,000 | 203 s | 820 MB |
| `n().at_formula(p)` | `NegativeSize` at 100,100,000 | about 190 s | 150 MB |

With `a` as `n().pow(500)` and `b` as `n().pow(499).mul_int(1_000_000)`, which have one remainder:

| Call | Answer | Time |
|-|-|-|
| `a.overtakes(b)` | from 1,000,001 | 7 s |
| `a.add(b)` | | under 0.1 s |
| `a.max(b)` | `OnlyFrom` 1,000,000 | 227 s |
| `constant(1).sum_range(b, a)` | `OnlyFrom` 1,000,000 | 225 s |
| `n().at_formula(a.sub(b))` | `NegativeSize` at size 1 | 221 s |

For a quicker try, use the powers 300 and 299: `overtakes` takes 1 s and `max` 22 s. The bug is mild at the degrees that most loops have. With a million remainders, `max` took 1.3 times as long as `overtakes` at degree 3 with one crossing, and about 3 times at degree 4 with four.

### For the owner to decide
README.md or NOTES.md names each of these gaps. They behave as described there, but could hurt a user.
1. **An ordinary cap or floor has no formula.** `n().min(constant(64))` and `n().sub_int(3).max(constant(0))` fail with `OnlyFrom`, and so does the loop over `1..n - 1`. The ticket says that the answer is an ordinary formula. A caller who carries on with the failure's `formula` gets 64 for min(3, 64). This is the open question in NOTES.md.
2. **A loop over the last three items can't be counted.** `constant(1).sum_range(n().sub_int(3), n())` fails with `NegativeSize` at size 0, which has no formula for the later sizes. By item 1, `max` can't hold the start at 0 either.
3. **`max_period` doesn't limit time or memory, since nothing limits the degree.** `n().pow(65537).floor_mod(3)` was stopped after a minute, at 2 GB, and `n().pow(72_057_594_037_927_936)` ends the caller's whole program as out of memory. Even a refusal can be costly: `n().pow(8).floor_div(536_870_912)` takes 43 s and 2.4 GB to fail with `PeriodTooLong`.
