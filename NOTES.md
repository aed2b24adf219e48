# Notes

## Open questions
None.

## Rules that always hold
1. A formula gives exactly the whole number that counting directly would, at every size, however large.
2. A formula is stored with its shortest period, so two formulas that always give the same count are equal.
3. When one count is said to overtake another from some size, it's ahead at that size and every later one, and not at the size just before.
4. When it doesn't overtake, the remainders that are listed are exactly those where it ends up behind or level.
5. The polynomials that are shown give the same counts as the formula, and remainders that agree share one.
6. A call fails with `PeriodTooLong` just if the shortest period that suits both its formulas and its answer is over the limit, and with `DivisionByZero` just if its divisor is 0.
7. A call never works with a period over its limit, which is 4,194,304 unless it's given a `max_period`.
8. Every call ends, and none panics unless it's given a size, an exponent or a `max_period` that's out of range, or needs more memory than there is. The stack that a call needs has a fixed limit.

## Other rules
- "Beats" means strictly greater, so a tie doesn't count. To ask when a count becomes the cheaper one, swap the two.
- "Sums up to n" is offered both with n and without it, and both start at 0.
- A count may be negative, and so may a divisor. Rounding down is toward minus infinity, and `floor_mod` has the divisor's sign.
- Anything to the power 0 is 1. The degree has no limit, and there's no `max_degree`, so a power that's too large runs out of memory.
- Passing a negative size to `at` or `polynomial_for` is the caller's mistake, and panics. So is a negative `max_period`, or an exponent that's negative or over 2^56.
- The remainders that `overtakes` lists are for the shortest period of the difference between the two counts, which may be shorter than either's.
- Leaving `max_period` out is the same as passing `default_max_period`, and the failure names that number. A limit is for one call, and calls that take none work on a formula of any period.
- A `max_period` over 2^48, up to the largest Int, acts as 2^48, since no list can hold a longer period.
- A division's `needed` is only a lower bound, so a retry with it may be refused again.
