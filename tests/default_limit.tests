// A call that's given no `max_period` has a limit of 4,194,304. test/long_periods.stet has the
// cases that build a formula about that long.

import big { Integer }
import quasipoly { PeriodTooLong, default_max_period, n }

fn refusal(needed: Int) -> PeriodTooLong {
  PeriodTooLong { needed: Integer.from_int(needed), max_period: 4_194_304 }
}

expect default_max_period == 4_194_304

test "each division refuses a period over the default limit" {
  divisor = each(4_194_305, 1_000_000_000)
  expect n().floor_div(divisor) fails PeriodTooLong(error) and error == refusal(divisor)
  expect n().ceil_div(divisor) fails PeriodTooLong(error) and error == refusal(divisor)
  expect n().floor_mod(divisor) fails PeriodTooLong(error) and error == refusal(divisor)
}

test "a divisor over the default limit is accepted if the period is short" {
  expect n().mul_int(500_000_000).floor_div(1_000_000_000) == n().floor_div(2)
}

test "arithmetic and comparing refuse a period over the default limit" {
  a = n().ceil_div(2048)
  b = n().ceil_div(2049)
  expect a.add(b) fails error and error == refusal(4_196_352)
  expect a.sub(b) fails error and error == refusal(4_196_352)
  expect a.mul(b) fails error and error == refusal(4_196_352)
  expect a.overtakes(b) fails error and error == refusal(4_196_352)
}

test "adding up the pages of three sizes is refused" {
  two_sizes = n().ceil_div(1000).add(n().ceil_div(1024))
  expect two_sizes.add(n().ceil_div(1009)) fails error and error == refusal(129_152_000)
}
