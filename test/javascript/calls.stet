// What test/javascript.sh calls from node. Every formula has the longest period that's allowed.

must terminate

import quasipoly { DivisionByZero, Formula, NonNegative, PeriodTooLong, Positive, n }

// Returns the answer's period, or none if it's refused.
export fn period_of_quotient(divisor: Positive, max_period: NonNegative) -> Size?
    fails DivisionByZero {
  quotient = n().floor_div(divisor, max_period) catch PeriodTooLong(_) { return none }
  quotient.period()
}

export fn period_of_total(period: Positive) -> Size fails DivisionByZero | PeriodTooLong {
  n().ceil_div(period, max_period: period).pow(2).sum_through().period()
}

// A count whose polynomials are all different, with coefficients of 10^12 and more.
fn dense(degree: Size, period: Positive) -> Formula {
  scale = 1_000_000_000_000
  n().add(n().floor_mod(period)).add_int(1).pow(degree).mul_int(scale)
}

type Call =
  | add
  | sub
  | mul
  | pow
  | neg
  | floor_div
  | ceil_div
  | floor_mod
  | sum_through
  | overtakes
  | max
  | min
  | at_formula
  | sum_range
  | empty_loop
  | cases
  | text

export fn call_names() -> List<Text> { Call.all.map(call => "{call.name}") }

export fn period_of_call(name: Str, period: Positive) -> Size {
  call = Call.from_name(name) else panic("it's one of call_names")
  call.make(period) catch e { panic("{e}") }
}

// Makes one call whose formulas and answer have degree 3 or less. Returns the answer's period.
fn Call.make(self, period: Positive) -> Size {
  cubic = dense(3, period)
  answer = match self {
    :add => cubic.add(cubic.add_int(1), period)
    :sub => cubic.sub(cubic.neg(), period)
    :mul => dense(2, period).mul(dense(1, period), period)
    :pow => dense(1, period).pow(3)
    :neg => cubic.neg()
    :floor_div => cubic.floor_div(period, period)
    :ceil_div => cubic.ceil_div(period, period)
    :floor_mod => cubic.add(n()).floor_mod(period, period)
    :sum_through => dense(2, period).sum_through()
    :overtakes => {
      _ = cubic.overtakes(cubic.neg(), period)
      cubic
    }
    :max => cubic.max(cubic.neg(), period)
    :min => cubic.min(cubic.neg(), period)
    :at_formula => dense(1, period).at_formula(cubic, period)
    :sum_range => dense(0, period).sum_range(cubic, cubic.mul_int(2), period, period)
    // The answer is 0, but it's found from totals of degree 12.
    :empty_loop => {
      _ = cubic.sum_range(cubic.mul_int(2), cubic.add_int(1), 1, period)
      cubic
    }
    :cases => return cubic.cases().size
    :text => return "{cubic}".lines().size
  }

  answer.period()
}
