// A call fails with PeriodTooLong just if `max_period` is less than the shortest period that suits
// both the formulas that it's given and its answer.

import big { Integer }
import quasipoly { PeriodTooLong, n }
import sim
import tasks
import ./helpers/periods { expect_tight_arithmetic, expect_tight_division }
import ./helpers/recipes { Divisor, Recipe, formula_of }

test "periods that share a factor need only their least common multiple" {
  quarters = n().floor_div(4)
  sixths = n().floor_div(6)
  expect quarters.add(sixths, max_period: 12).period() == 12
  expect quarters.overtakes(sixths, max_period: 12) succeeds
  expect quarters.overtakes(sixths, max_period: 11) fails PeriodTooLong { .. }
}

test "a factor that cancels with the divisor doesn't count" {
  expect n().mul_int(500).floor_div(1000, max_period: 2) == n().floor_div(2)
  expect n().pow(2).floor_div(4096, max_period: 2048).period() == 2048
  expect n().mul_int(1 << 62).floor_div(Int.min_value(), max_period: 2) == n().floor_div(-2)
}

test "a power's leftovers may repeat long before the divisor" {
  power = n().pow(8)
  expect power.floor_mod(65_536).period() == 8192
  expect power.floor_mod(65_536, max_period: 8192) succeeds
  expect power.floor_mod(65_536, max_period: 8191) fails PeriodTooLong { .. }
}

test "a period counts even if the answer doesn't keep it" {
  sevenths = n().floor_div(7)
  expect sevenths.sub(sevenths, max_period: 6) fails PeriodTooLong { .. }
  expect n().floor_mod(7).floor_div(7, max_period: 6) fails PeriodTooLong { .. }
}

test "a retry with a division's needed may be refused again" {
  total = n().sum_below()
  expect total.floor_div(1024, max_period: 100) fails PeriodTooLong(first)
    and first.needed.to_int() == 1024
  expect total.floor_div(1024, max_period: 1024) fails PeriodTooLong(second)
    and second.needed.to_int() == 2048
  expect total.floor_div(1024, max_period: 2048) succeeds
}

test "no formula is within a max_period of 0" {
  expect n().add(n(), max_period: 0) fails PeriodTooLong { max_period: 0, .. }
  expect n().max(n(), max_period: 0) fails PeriodTooLong { max_period: 0, .. }
  expect n().min(n(), max_period: 0) fails PeriodTooLong { max_period: 0, .. }
  expect n().floor_div(1, max_period: 0) fails PeriodTooLong { max_period: 0, .. }
  expect n().at_formula(n(), max_period: 0) fails PeriodTooLong { max_period: 0, .. }
  expect n().sum_range(n(), n(), max_period: 0) fails PeriodTooLong { max_period: 0, .. }
}

test "every call takes a max_period up to the largest Int" {
  max_period = each(1 << 48, (1 << 56) + 1, Int.max_value())
  sevenths = n().floor_div(7)
  expect n().floor_div(7, max_period) == sevenths
  expect n().ceil_div(7, max_period) == n().ceil_div(7)
  expect n().floor_mod(7, max_period) == n().floor_mod(7)
  expect sevenths.add(n(), max_period) == sevenths.add(n())
  expect sevenths.sub(n(), max_period) == sevenths.sub(n())
  expect sevenths.mul(n(), max_period) == sevenths.mul(n())
  expect n().overtakes(sevenths, max_period) == n().overtakes(sevenths)
  expect sevenths.max(n(), max_period) == n()
  expect sevenths.min(n(), max_period) == sevenths
  expect sevenths.at_formula(n(), max_period) == sevenths
  expect sevenths.sum_range(quasipoly.constant(0), n(), 1, max_period) == sevenths.sum_below()
}

test "a max_period over 2^48 acts as 2^48" {
  max_period = each(1 << 48, (1 << 48) + 1, 1 << 56, (1 << 56) + 1, Int.max_value())
  divisor = 281_474_976_710_657
  refusal = PeriodTooLong { needed: Integer.from_int(divisor), max_period: 281_474_976_710_656 }
  expect n().floor_div(divisor, max_period) fails PeriodTooLong(error) and error == refusal
}

test "a negative max_period is the caller's mistake" {
  sim.allow_panics(1)
  max_period = each(-1, Int.min_value())
  expect tasks.isolated(() => n().add(n(), max_period)) fails tasks.StopReport {
    reason: :panic,
    ..,
  }
}

test "arithmetic needs just the period that its formulas share" (left: Recipe, right: Recipe) {
  expect_tight_arithmetic(formula_of(left), formula_of(right))
}

test "division needs just the period that it shares with its answer" (
  recipe: Recipe,
  divisor: Divisor,
) {
  expect_tight_division(formula_of(recipe), divisor)
}
