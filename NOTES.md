# Notes

## Rules that always hold
1. **Counts are exact.** At every size from 0 up, however large, a formula gives the whole number that counting directly would. That includes looking up a count, running a loop, which totals 0 if it doesn't run, and taking the greater or the lesser of two counts. The polynomials that are shown give the same counts, and remainders that agree share one.
2. **A formula has its shortest period,** so two formulas that always give the same count are equal.
3. **Overtaking is exact.** A count that overtakes another from some size is ahead at that size and every later one, and not at the size before. If it doesn't overtake, the remainders that are listed are just those where it ends up behind or level.
4. **A call is refused just if one of these applies,** and the first that does wins.
   - `DivisionByZero`: the divisor is 0.
   - `PeriodTooLong`: a period that the call needs is over its limit, which is 4,194,304 on every target unless it's given a `max_period`. README.md says which periods each call needs. No call works with a longer one, or builds a formula before it's refused for one.
   - `NegativeSize`: `inner` or `start` is negative at some size, even one where the loop wouldn't run. It gives the smallest such size, and the value there.
   - `OnlyFrom`: no one formula gives the answer of `sum_range`, `max` or `min`. Its formula is right at its size and every later one, and wrong at the size before.
5. **Swapping the counts of `max` or `min` changes nothing,** even in a failure. Both fail with the same `PeriodTooLong` as `add`.
6. **Every call ends,** and the stack that it needs has a fixed limit. None panics unless an argument is out of range, or it needs more memory than there is. `at_formula` and `sum_range` take no time in proportion to a loop's passes, or to a size or a value in their failure.
7. **README.md's figures are true.** Each time and amount of memory has been measured, and says what degree and target it's for. Within its `max_period` for JavaScript, each call fits in node's default heap, for formulas and answers of degree up to 3 with coefficients of ordinary size.

## Other rules
- A count may be negative, and so may a divisor. Rounding down is toward minus infinity, and `floor_mod` has the divisor's sign.
- Anything to the power 0 is 1.
- The `size` in `NegativeSize` and `OnlyFrom` is a `big.Nat`, as the one from `overtakes` is, and `value` is a `big.Integer`, as a count is.
