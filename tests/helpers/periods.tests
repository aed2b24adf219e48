// Slow ways to find the period that some counts have or a call needs, and checks that use them.

import big { Integer }
import quasipoly { Formula, PeriodTooLong }

// Counts that are `period` apart lie on a polynomial of this degree just if taking their gaps one
// more time than the degree leaves 0.
pub fn fits_period(counts: [Integer], period: Size, degree: Size) -> Bool {
  starts = counts.size - period * (degree + 1)
  for turn in 0..starts {
    // A large prime visits every start in a scattered order, which finds a misfit much sooner.
    start = turn * 2_654_435_761 % starts
    var row = List.filled_by(degree + 2, i => counts[start + period * i])
    while row.size > 1 {
      row = List.filled_by(row.size - 1, i => row[i + 1].sub(row[i]))
    }

    if not row[0].is_zero() { return false }
  }

  true
}

// Tries each multiple of the longer period in turn.
pub fn shared_period(a: Formula, b: Formula) -> Size {
  longer = max(a.period(), b.period())
  var period = longer
  while period % a.period() != 0 or period % b.period() != 0 { period += longer }
  period
}

// Tries each multiple of the formulas' periods in turn, until their leftovers repeat with it.
pub fn period_needed(formulas: [Formula], divisor: Size, limit: Size) -> Size? {
  leftovers = formulas.map(formula => formula.floor_mod(divisor, max_period: limit)) catch _ {
    return none
  }

  periods = formulas.map(formula => formula.period()) + leftovers.map(left => left.period())
  for period in 1..=limit {
    if periods.all(own => period % own == 0) { return max(period, divisor) }
  }

  none
}

pub fn expect_tight_arithmetic(a: Formula, b: Formula) {
  needed = shared_period(a, b)
  expect a.add(b, max_period: needed) succeeds
  expect a.sub(b, max_period: needed) succeeds
  expect a.mul(b, max_period: needed) succeeds

  refusal = PeriodTooLong { needed: Integer.from_int(needed), max_period: needed - 1 }
  expect a.add(b, max_period: needed - 1) fails error and error == refusal
  expect a.sub(b, max_period: needed - 1) fails error and error == refusal
  expect a.mul(b, max_period: needed - 1) fails error and error == refusal
  expect a.max(b, max_period: needed - 1) fails PeriodTooLong(error) and error == refusal
  expect a.min(b, max_period: needed - 1) fails PeriodTooLong(error) and error == refusal
}

pub fn expect_tight_division(formula: Formula, divisor: Int) {
  needed = shared_period(formula, formula.floor_div(divisor))
  expect formula.floor_div(divisor, max_period: needed) succeeds
  expect formula.ceil_div(divisor, max_period: needed) succeeds
  expect formula.floor_mod(divisor, max_period: needed) succeeds

  expect formula.floor_div(divisor, max_period: needed - 1) fails PeriodTooLong { .. }
  expect formula.ceil_div(divisor, max_period: needed - 1) fails PeriodTooLong { .. }
  expect formula.floor_mod(divisor, max_period: needed - 1) fails PeriodTooLong { .. }
}
