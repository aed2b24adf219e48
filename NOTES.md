# Notes

## Open questions
SPEC.md leaves these open. Each says what the package does today.
- Does "beats" mean more or fewer? More, and a tie doesn't count. To ask when a count becomes the cheaper one, swap the two.
- Does "sums up to n" include n? Both are offered, and both start at 0.
- Should a formula's size have a limit? It holds a polynomial for each remainder, so dividing n by a billion asks for more memory than most machines have. SPEC.md gives no limit, so there's none unless the caller passes `max_period`.
- Should the degree have a limit too? It has none, and `max_period` doesn't bound it, so an exponent from outside can take any amount of time or memory. The alternative is a `max_degree`, with a failure of its own.

## Rules that always hold
1. A formula gives exactly the whole number that counting directly would, at every size, however large.
2. A formula is stored with its shortest period, so two formulas that always give the same count are equal.
3. When one count is said to overtake another from some size, it's ahead at that size and every later one, and not at the size just before.
4. When it doesn't overtake, the remainders that are listed are exactly those where it ends up behind or level.
5. The polynomials that are shown give the same counts as the formula, and remainders that agree share one.
6. A call fails with `PeriodTooLong` just if the shortest period that suits both its formulas and its answer is over the limit, and with `DivisionByZero` just if its divisor is 0.
7. Every call ends, and none panics unless it's given a size, an exponent or a `max_period` that's out of range, or needs more memory than there is. The stack that a call needs has a fixed limit.

## Other rules
- A count may be negative, and so may a divisor. Rounding down is toward minus infinity, and `floor_mod` has the divisor's sign.
- Anything to the power 0 is 1. A power's degree has no limit, so one that's too large runs out of memory.
- Passing a negative size to `at` or `polynomial_for` is the caller's mistake, and panics. So is an exponent or a `max_period` that's negative or over 2^56.
- The remainders that `overtakes` lists are for the shortest period of the difference between the two counts, which may be shorter than either's.
- A period over 2^48 fails with `PeriodTooLong` whatever `max_period` is, since no list can hold it.
