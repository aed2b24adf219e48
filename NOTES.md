# Notes

## Open questions
There are none.

## Rules that always hold
1. A formula gives exactly the whole number that counting directly would, at every size, however large.
2. A formula is stored with its shortest period, so two formulas that always give the same count are equal.
3. When one count is said to overtake another from some size, it's ahead at that size and every later one, and not at the size just before.
4. When it doesn't overtake, the remainders that are listed are exactly those where it ends up behind or level.
5. The polynomials that are shown give the same counts as the formula, and remainders that agree share one.
6. Arithmetic, a division or a comparison fails with `PeriodTooLong` just if the shortest period that suits both its formulas and its answer is over the limit, and with `DivisionByZero` just if its divisor is 0.
7. A call never works with a period over its limit, which is 4,194,304 on every target unless it's given a `max_period`. A call that's refused for its period builds no formula first.
8. Every call ends, and none panics unless it's given a size, an exponent, a step or a `max_period` that's out of range, or needs more memory than there is. The stack that a call needs has a fixed limit.
9. A formula from `at_formula` or `sum_range` gives exactly what looking up the count, or running the loop, would give at every size from 0 up. A loop that doesn't run totals 0.
10. Those two calls are refused only for these reasons, and the first that applies wins:
    - `PeriodTooLong`, just if m is over the limit, or no period within it is a multiple of the periods of `inner`, or of `start` and `stop`, and makes their remainders by m repeat. m is the least common multiple of the count's or body's period and the step, which is 1 for `at_formula`.
    - `NegativeSize`, just if `inner` or `start` is negative at some size, even one where the loop wouldn't run. It gives the smallest such size, and the value there.
    - `OnlyFrom`, just if no one formula gives the loop's totals. Its formula is right at its size and every later one, and wrong at the size before.
11. Neither of those calls takes time in proportion to the loop's passes, or to a size or a value in its failure.
12. A formula from `max` or `min` gives exactly the greater or the lesser of the two counts at every size. Swapping the two changes nothing, even in a failure.
13. Those two calls are refused only for these reasons, and the first that applies wins:
    - `PeriodTooLong`, just when `add` would be, and with the same failure.
    - `OnlyFrom`, just if no one formula gives the answer. That's when each count is the greater at some size, and those two sizes have the same remainder by the least common multiple of the periods. Its formula is right at its size and every later one, and wrong at the size before.
14. Within README.md's `max_period` for JavaScript, each call fits in node's default heap, for formulas and answers of degree up to 3 with coefficients of ordinary size.
15. Each time and amount of memory in README.md has been measured, and says what degree and target it's for.

## Other rules
- "Beats" means strictly greater, so a tie doesn't count. To ask when a count becomes the cheaper one, swap the two.
- "Sums up to n" is offered both with n and without it, and both start at 0.
- A count may be negative, and so may a divisor. Rounding down is toward minus infinity, and `floor_mod` has the divisor's sign.
- A formula has no ranges of sizes, so counts that cross within a remainder fail with `OnlyFrom`. That includes a cap on a count that grows, such as `n().min(constant(64))`.
- Anything to the power 0 is 1. The degree has no limit, and there's no `max_degree`, so a power that's too large runs out of memory.
- Passing a negative size to `at` or `polynomial_for` is the caller's mistake, and panics. So is a negative `max_period`, a step below 1, or an exponent that's negative or over 2^56.
- The remainders that `overtakes` lists are for the shortest period of the difference between the two counts, which may be shorter than either's.
- Leaving `max_period` out is the same as passing `default_max_period`, and the failure names that number. A limit is for one call, and calls that take none work on a formula of any period.
- A `max_period` over 2^48, up to the largest Int, acts as 2^48, since no list can hold a longer period.
- The `needed` of a division, `at_formula` or `sum_range` is only a lower bound, so a retry with it may be refused again.
- The `size` in `NegativeSize` and `OnlyFrom` is a `big.Nat`, as the one from `overtakes` is, and `value` is a `big.Integer`, as a count is.
