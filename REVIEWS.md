# Reviews

## 2027-01-09, after `max` and `min`
No wrong count, wrong refusal or undocumented panic was found. There's one bug, and it's about time.

### What was tried
All of it was from a separate program that added the package.
- About 170,000 generated calls of every kind, each built on earlier answers, against direct counting in Python. That covered the printed text, shortest periods, swapping `max`'s counts, the sizes in failures, constants at the ends of an Int, and sizes of up to 900 digits.
- The edges: exponents of 2^56, the smallest Int as a divisor, the largest as a step, and a `max_period` of 0 and of the largest Int. Arguments that are out of range panic, as README.md says.
- README.md's three examples, and a program that uses every call under `must terminate` (proved) and under `must not panic` (refused, as README.md says).
- Times, with up to 4,194,304 remainders, degrees up to 1,000, far crossings and many crossings.

### Bug: `max`, `min`, `at_formula` and `sum_range` can take minutes where comparing takes seconds
README.md says that `max` and `min` "cost about as much as comparing the two counts and then adding them", with "up to about twice the memory of comparing". It says that the comparisons in `at_formula` and `sum_range` cost "about what `overtakes` would". So each call below should take about as long as the `overtakes` above it. They took 10 to 30 times as long, though their answers were right. Up to four ran at once on four cores, so go by the ratios.

With `p` as the product of `n().floor_div(100_000).sub_int(1000 * k)` for k in `1..=12`, which has degree 12 and 100,000 remainders, and leaving out the time to build it:

| Call | Answer | Time | Peak memory |
|-|-|-|-|
| `p.overtakes(constant(0))` | from 1,200,100,000 | 19 s | 150 MB |
| `p.add(constant(0))` | | 0.1 s | 150 MB |
| `p.max(constant(0))`, and `min` likewise | `OnlyFrom` 1,200,000,000 | 203 s | 820 MB |
| `n().at_formula(p)` | `NegativeSize` at 100,100,000 | about 190 s | 150 MB |

With `a` as `n().pow(500)` and `b` as `n().pow(499).mul_int(1_000_000)`, which have one remainder:

| Call | Answer | Time |
|-|-|-|
| `a.overtakes(b)` | from 1,000,001 | 7 s |
| `a.add(b)` | | under 0.1 s |
| `a.max(b)` | `OnlyFrom` 1,000,000 | 227 s |
| `constant(1).sum_range(b, a)` | `OnlyFrom` 1,000,000 | 225 s |
| `n().at_formula(a.sub(b))` | `NegativeSize` at size 1 | 221 s |

For a quicker try, use the powers 300 and 299: `overtakes` takes 1 s and `max` 22 s. The bug is mild at the degrees that most loops have. With a million remainders, `max` took 1.3 times as long as `overtakes` at degree 3 with one crossing, and about 3 times at degree 4 with four.

### For the owner to decide
README.md or NOTES.md names each of these gaps. They behave as described there, but could hurt a user.
1. **An ordinary cap or floor has no formula.** `n().min(constant(64))` and `n().sub_int(3).max(constant(0))` fail with `OnlyFrom`, and so does the loop over `1..n - 1`. The ticket says that the answer is an ordinary formula. A caller who carries on with the failure's `formula` gets 64 for min(3, 64). This is the open question in NOTES.md.
2. **A loop over the last three items can't be counted.** `constant(1).sum_range(n().sub_int(3), n())` fails with `NegativeSize` at size 0, which has no formula for the later sizes. By item 1, `max` can't hold the start at 0 either.
3. **`max_period` doesn't limit time or memory, since nothing limits the degree.** `n().pow(65537).floor_mod(3)` was stopped after a minute, at 2 GB, and `n().pow(72_057_594_037_927_936)` ends the caller's whole program as out of memory. Even a refusal can be costly: `n().pow(8).floor_div(536_870_912)` takes 43 s and 2.4 GB to fail with `PeriodTooLong`.

## 2027-01-09, a second look at the same code
Again there was no wrong count or wrong refusal. There are two more bugs: a crash in JavaScript, and slow comparisons at degrees 3 and 4.

### What was tried
All of it was from a separate program that added the package.
- About 7,500 generated cases, each run natively, as Wasm and as JavaScript. All three gave the answers that Python did.
  - 6,000 were built from known roots, many of them repeated or side by side, at sizes around 2^32, 2^53, 2^64, 2^128 and other such edges. They went through `overtakes`, `max`, `min`, `at_formula` and `sum_range`.
  - The rest were divisions with `max_period` at just the period that's needed, and at one less.
- Long periods as Wasm and as JavaScript.
- One formula shared by 40 tasks, a formula as a `const`, and 300,000 loop totals in one process, which stayed under 100 MB.
- The times of printing, `cases`, evaluating and dividing, with up to 4,194,304 remainders or a degree of 2,000, and of comparing where both the period and the crossing are large.

### Bug 1: in JavaScript, a period within the default limit kills the process
Add the package to a project, export a function that returns `n().floor_div(3_000_000).period()`, and release it with `stet release FILE --lib js -o DIR`. Then call it from node 22, whose heap limit was its default here, 4 GB.

It should give 3,000,000, or else fail with `PeriodTooLong`. README.md says that the default limit is "about a gigabyte at a low degree", for no target in particular, and that limit was added so that a caller who handles the failure is safe from running out of memory. Instead node aborts after about a minute with "JavaScript heap out of memory", which a `try` around the call doesn't catch.

| Call | Native | JavaScript |
|-|-|-|
| `n().floor_div(1_000_000)` | under 1 s, 250 MB | 12 s, 1.7 GB |
| `n().floor_div(3_000_000)` | 1 s, 750 MB | aborts at 4.3 GB |
| `n().ceil_div(4096).ceil_div(512)`, a page table's second level | 1 s | 48 s, 4.1 GB |
| its `sum_through()` | 2 s, 1.1 GB | aborts at 4.3 GB |

As Wasm, the second row takes 2 s and 800 MB. A Stet web page runs as JavaScript too, but no browser was tried.

### Bug 2: at degree 3 or 4, `overtakes` can take minutes
README.md says that at a low degree a million remainders take "several seconds to compare". For `max` and `min` it gives 200 to 700 MB, and for a crossing at 10^30, "about 15 seconds, and the default limit about a minute". That's about right for a line. The counts below cross once, and sooner than 10^30, so they should take no longer. Their answers were right. Each ran natively, with nothing else running but a short script beside the last.

With `tiles` as `n().ceil_div(1_000_000)`:

| Call | Answer | Time | Peak memory |
|-|-|-|-|
| `tiles.pow(3).overtakes(n().pow(2))` | from 10^18 + 1 | 35 s | 440 MB |
| `tiles.pow(4).overtakes(n().pow(3))` | from 10^24 + 1 | 76 s | 540 MB |
| `tiles.pow(4).max(n().pow(3))` | `OnlyFrom` 10^24 - 999,999 | 92 s | 1.2 GB |
| `n().ceil_div(4_194_304).pow(4).overtakes(n().pow(3))` | from 2^88 + 1 | 348 s | 2.2 GB |

Building each count takes under 4 s, and plain Python confirms the second row's answer, for every remainder, in 10 s. This isn't the first review's bug, which is that `max` can take far longer than `overtakes`. Here `overtakes` itself is slow, and `max` takes about as long.

### For the owner to decide
The first review's three items still stand. This adds to its third, that `max_period` doesn't limit time or memory.
- **It doesn't take a wild exponent.** `n().pow(20).floor_mod(1_000_003)` takes 102 s and 4 GB, though its answer is a million plain numbers that Python lists in 0.2 s. Even a cube, `n().pow(3).floor_div(4_194_301).sum_through()`, takes 3.6 GB, where README.md says about a gigabyte.
- **A native caller can protect itself,** which README.md doesn't mention. `tasks.isolated`, with limits of 1 s and 256 MB, stopped each of the three calls in that item within about a second, and the program carried on.
