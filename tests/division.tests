import big { Integer }
import quasipoly { DivisionByZero, PeriodTooLong, constant, n }
import ./helpers/values { first_counts }

test "division rounds down or up, whatever the signs" {
  around_zero = n().sub_int(3)
  expect first_counts(around_zero.floor_div(2), 7) == "-2 -1 -1 0 0 1 1"
  expect first_counts(around_zero.ceil_div(2), 7) == "-1 -1 0 0 1 1 2"
  expect first_counts(around_zero.floor_div(-2), 7) == "1 1 0 0 -1 -1 -2"
  expect first_counts(around_zero.floor_mod(3), 7) == "0 1 2 0 1 2 0"
  expect first_counts(around_zero.floor_mod(-3), 7) == "0 -2 -1 0 -2 -1 0"
}

test "a negative divisor leaves over 0 or less, down to the smallest Int" {
  cubes = n().pow(3).floor_mod(-7)
  expect cubes.period() == 7 and first_counts(cubes, 7) == "0 -6 -6 -1 -6 -1 -1"

  halves = n().mul_int(1 << 62).floor_mod(Int.min_value())
  expect halves.period() == 2 and first_counts(halves, 2) == "0 -4611686018427387904"
}

test "dividing by 0 fails" {
  expect n().floor_div(0) fails DivisionByZero {}
  expect n().ceil_div(0) fails DivisionByZero {}
  expect n().floor_mod(0) fails DivisionByZero {}
  expect "{DivisionByZero {}}" == "a formula can't be divided by 0"
}

test "dividing by 0 is reported ahead of a period that's too long" {
  expect n().floor_div(0, max_period: 0) fails DivisionByZero {}
  expect n().ceil_div(0, max_period: 0) fails DivisionByZero {}
  expect n().floor_mod(0, max_period: 0) fails DivisionByZero {}
}

test "a large divisor costs nothing if the period stays short" {
  divisor = each(Int.max_value(), Int.min_value(), 1_000_000_000_000)
  expect n().mul_int(divisor).floor_div(divisor) == n()
  expect constant(5).floor_div(divisor) == constant(if divisor > 0 { 0 } else { -1 })
}

test "a polynomial with a large denominator is halved with a short period" {
  // The ways to choose 20 things out of n have the denominator 20!, but their parity repeats at 32.
  var ways = constant(1)
  for k in 0..20 {
    ways = ways.mul(n().sub_int(k)).floor_div(k + 1, max_period: 1)
  }

  expect ways.at(40) == Integer.from_int(137_846_528_820)
  expect ways.floor_div(2, max_period: 32).period() == 32
}

test "max_period refuses a longer period, and accepts its own length" {
  sevenths = n().floor_div(7, max_period: 7)
  fifths = n().floor_div(5)
  too_long = PeriodTooLong { needed: Integer.from_int(35), max_period: 34 }
  expect "{too_long}" == "the formula needs a period of at least 35, but max_period is 34"
  expect sevenths.add(fifths, max_period: 35).period() == 35
  expect sevenths.add(fifths, max_period: 34) fails PeriodTooLong { max_period: 34, .. }
  expect sevenths.sub(fifths, max_period: 34) fails PeriodTooLong { max_period: 34, .. }
  expect sevenths.mul(fifths, max_period: 34) fails PeriodTooLong { max_period: 34, .. }
  expect sevenths.floor_div(5, max_period: 34) fails PeriodTooLong { max_period: 34, .. }
  expect sevenths.ceil_div(5, max_period: 34) fails PeriodTooLong { max_period: 34, .. }
  expect sevenths.floor_mod(5, max_period: 34) fails PeriodTooLong { max_period: 34, .. }
}

test "max_period also refuses a formula whose period is too long already" {
  sevenths = n().floor_div(7)
  expect sevenths.floor_div(1, max_period: 6) fails PeriodTooLong { max_period: 6, .. }
  expect sevenths.add(n(), max_period: 6) fails PeriodTooLong { max_period: 6, .. }
}

test "a period that no list could hold fails at once" {
  expect n().floor_div(each(Int.max_value(), Int.min_value())) fails PeriodTooLong { .. }
}
