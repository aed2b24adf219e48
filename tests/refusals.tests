// A refusal with PeriodTooLong is cheap, since it neither copies a formula nor builds a longer one.

import quasipoly { Formula, PeriodTooLong, default_max_period, n }
import tasks
import ./helpers/periods { shared_period }
import ./helpers/steps { steps_of }

// Each way to give a formula to a call that takes a `max_period`. The last six are the places that
// it can have in a lookup or a loop.
type Call =
  | add
  | sub
  | mul
  | overtakes
  | max
  | min
  | floor_div
  | ceil_div
  | floor_mod
  | count
  | inner
  | body
  | start
  | stop
  | both_bounds

// These divide the formula, by the divisor or else by the other formula's period.
type DividingCall = Call where it is :floor_div | :ceil_div | :floor_mod | :inner | :both_bounds

fn Call.make(self, formula: Formula, other: Formula, divisor: Int, max_period: Size) {
  match self {
    :add => _ = other.add(formula, max_period)
    :sub => _ = other.sub(formula, max_period)
    :mul => _ = other.mul(formula, max_period)
    :overtakes => _ = other.overtakes(formula, max_period)
    :max => _ = other.max(formula, max_period)
    :min => _ = formula.min(other, max_period)
    :floor_div => _ = formula.floor_div(divisor, max_period)
    :ceil_div => _ = formula.ceil_div(divisor, max_period)
    :floor_mod => _ = formula.floor_mod(divisor, max_period)
    :count => _ = formula.at_formula(other, max_period)
    :inner => _ = other.at_formula(formula, max_period)
    :body => _ = formula.sum_range(other, other, 1, max_period)
    :start => _ = other.sum_range(formula, other, 1, max_period)
    :stop => _ = other.sum_range(other, formula, 1, max_period)
    :both_bounds => _ = other.sum_range(formula, formula, 1, max_period)
  }
}

// A copy of a formula with 20,000 remainders would take several megabytes.
const too_little_to_copy = 256 << 10

test "a formula that's too long already is refused without being copied" {
  long = n().floor_div(20_000)
  short = n()
  call = each(Call.all)
  expect tasks.isolated(limits: tasks.Limits { memory: too_little_to_copy }, () => {
    call.make(long, short, divisor: 2, max_period: 10)
  }) fails PeriodTooLong { max_period: 10, .. }
}

test "a long formula that would get too long is refused without being copied" {
  long = n().floor_div(20_000)
  parity = n().floor_mod(2)
  call = each(Call.all.filter_map(listed => DividingCall.of(listed)))
  expect tasks.isolated(limits: tasks.Limits { memory: too_little_to_copy }, () => {
    call.make(long, parity, divisor: 2, max_period: 30_000)
  }) fails PeriodTooLong { .. }
}

test "each division refuses a high power's long period in little memory" {
  power = n().pow(8)
  call = each<Call>(:floor_div, :ceil_div, :floor_mod)
  expect tasks.isolated(limits: tasks.Limits { memory: 1 << 20 }, () => {
    call.make(power, n(), divisor: 536_870_912, max_period: default_max_period)
  }) fails PeriodTooLong(error)
    and error.max_period == 4_194_304
    and error.needed.to_int() is some(needed)
    and 4_194_304 < needed <= 67_108_864
}

type Exponent = Int where 1 <= it <= 13
type Tile = Int where 1 <= it <= 4
type Base = Int where 2 <= it <= 12

test "a refusal costs a few passes over the formula, however nearly the period fits" (
  exponent: Exponent,
  tile: Tile,
  base: Base,
  call: DividingCall,
) {
  set_time_limit(120s)
  var divisor = 1
  while divisor * base <= 1024 { divisor *= base }
  count = n().ceil_div(tile).pow(exponent)
  looked_up = n().floor_mod(divisor)
  max_period = shared_period(count, count.floor_mod(divisor)) - 1
  refusal_steps = steps_of(() => {
    expect call.make(count, looked_up, divisor, max_period) fails PeriodTooLong { .. }
  })

  expect refusal_steps <= 30 * steps_of(() => { _ = count.mul(n()) })
}
