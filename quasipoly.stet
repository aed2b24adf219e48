// Formulas for counts that use a different polynomial for each remainder of their size, n.
//
// A size is a whole number from 0 up. All the arithmetic is exact, and nothing overflows.
//
// A formula's memory grows with its period, and dividing n by d gives a period of d. Each call that
// can lengthen a period takes a `max_period`, and fails with PeriodTooLong rather than work with a
// longer one. It's `default_max_period` if it's left out. For no limit, pass `Int.max_value()`.

pub module

must not panic
must terminate

part core/lemmas/quasipoly

import big { Integer, Nat }
import ./core/factors { divides }
import ./core/newton
import ./core/parts { Eventual, Parts, is_rising, period_limit }
import ./core/periods
import ./core/polynomial
import ./core/sequence { Divisor, Sequence }
import ./core/signs

// The `max_period` of a call that isn't given one. It's 2^22, at which a call takes from half a
// gigabyte to several in native code. That's too much for JavaScript, so see README.md.
pub const default_max_period: Size = 4_194_304

pub type NonNegative = Int where it >= 0

pub type Positive = Int where it >= 1

// For claims: any whole number from 0 up, however large.
pub type Natural = newton.Natural

pub type PeriodTooLong = parts.PeriodTooLong

pub type NegativeSize = parts.NegativeSize

// No one formula gives a loop's totals, or the greater or lesser of two counts, at every size. This
// one is right at `size` and at every larger size, and wrong at the size before.
pub data OnlyFrom { size: Nat, formula: Formula }

pub OnlyFrom is Shown {
  fn text(self) -> Text { "one formula gives the count only from n = {@size} on" }
}

pub data DivisionByZero {}

pub DivisionByZero is Shown {
  fn text(self) -> Text { "a formula can't be divided by 0" }
}

// Whether one count ends up greater than another.
pub type Overtaking =
  // It's greater at this size and at every larger one, and that's true of no smaller size.
  | from(Nat)
  // However far you look, there are more sizes at which it isn't greater.
  | not_for(Remainders)

// The remainders for which one count doesn't overtake another. Each list is in order with no
// repeats, and at least one isn't empty. For all other remainders it does overtake.
pub data Remainders {
  // What the sizes are divided by. It's the shortest period of the difference between the counts.
  period: Size,
  // With these remainders, it's less at every size that's large enough.
  behind: List<Size>,
  // With these, the two are equal at every size.
  level: List<Size>,
}

// As in "behind if n mod 4 is 0 or 1, and level if n mod 4 is 2".
pub Remainders is Shown {
  fn text(self) -> Text {
    var clauses = List<Text>()
    if not @behind.is_empty() { clauses.push("behind{condition(@period, @behind)}") }
    if not @level.is_empty() { clauses.push("level{condition(@period, @level)}") }
    clauses.join(", and ")
  }
}

// A polynomial in n: `coefficients[k]` multiplies n^k, and the total is divided by `denominator`.
pub type Polynomial = polynomial.Polynomial

// A polynomial, and in order, all the remainders that use it.
pub data Case { polynomial: Polynomial, remainders: List<Size> }

// A count that depends on a size. Each operation returns a new one.
pub type Formula { parts: Parts }
  claim periods.has_shortest_period(@parts)

// Two formulas are equal just if they give the same count at every size.
pub Formula is Equal

// For claims: the count at a size, both without any limit.
pub spec fn Formula.count(self, size: Int) -> Int { @parts.count(size) }

pub proof fn Formula.equals_by_counts(self, other: Formula) {
  claim (self == other) == every size: Natural { @count(size.value) == other.count(size.value) }

  if @parts.same_counts(other.parts) { periods.shortest_is_unique(@parts, other.parts) }
}

// Every formula is made here, so that it has its shortest period.
fn formula_of(take any_parts: Parts) -> Formula {
  claim result.period() <= (old any_parts).period()
  claim divides(result.period(), (old any_parts).period())
  claim every size: Natural {
    result.count(size.value) == (old any_parts).count(size.value)
  }

  Formula { parts: any_parts.shortest() }
}

// Every OnlyFrom is made here, for an answer whose parts are wrong at some small size.
fn formula_if_exact(take answer: Eventual) -> Formula {
  spec given = (old answer).parts
  spec first = (old answer).right_from.value()
  claim succeeds == (first == 0)
  claim if succeeds {
    result.parts.same_counts(given) and result.period() <= given.period()
  }

  claim if fails OnlyFrom(only) {
    only.formula.parts.same_counts(given) and only.formula.period() <= given.period()
  }

  claim if fails OnlyFrom(only) and first > 0 { only.size.value() == first }

  Eventual { parts: eventual, right_from } = take answer
  formula = formula_of(eventual)
  if not right_from.is_zero() { fail OnlyFrom { size: right_from.magnitude, formula } }
  formula
}

// The size itself, which other formulas are built from.
pub fn n() -> Formula {
  claim every size: Natural { result.count(size.value) == size.value } by {
    newton.line_value(0, size.value)
  }

  formula_of(Parts.single(Sequence.new([Integer.from_int(0), Integer.from_int(1)])))
}

// The same count at every size.
pub fn constant(count: Int) -> Formula {
  claim every size: Natural { result.count(size.value) == count }

  big_constant(Integer.from_int(count))
}

pub fn big_constant(take count: Integer) -> Formula {
  claim every size: Natural { result.count(size.value) == (old count).value() }

  formula_of(Parts.single(Sequence.constant(count)))
}

// The number of remainders, each of which has a polynomial. No shorter period would do.
pub fn Formula.period(self) -> Size {
  claim result >= 1
  claim periods.fits_period(@parts, result) by { periods.fits_own_period(@parts) }
  claim every shorter in 1..result { not periods.fits_period(@parts, shorter) }

  @parts.period()
}

// Returns the count at a size.
pub fn Formula.at(self, size: NonNegative) -> Integer {
  claim result.value() == @count(size)

  @at_big(Nat.from_u64(u64(size)))
}

// Returns the count at a size with any number of digits.
pub fn Formula.at_big(self, size: Nat) -> Integer {
  claim result.value() == @count(size.value())

  @parts.at(size.to_integer())
}

// Some period up to the limit is a multiple of both formulas' periods.
pub spec fn Formula.combines_within(self, other: Formula, limit: Int) -> Bool {
  any period in 1..limit + 1 {
    divides(@period(), period) and divides(other.period(), period)
  }
}

pub fn Formula.add(self, other: Formula, max_period: NonNegative = default_max_period) -> Formula
    fails PeriodTooLong {
  claim succeeds == @combines_within(other, period_limit(max_period))
  claim if fails PeriodTooLong(refusal) {
    refusal.is_over(max_period) and not @combines_within(other, refusal.needed.value() - 1)
  }

  claim if succeeds { result.period() <= max_period }
  claim if succeeds {
    every size: Natural {
      result.count(size.value) == @count(size.value) + other.count(size.value)
    }
  }

  formula_of(@parts.add(other.parts, max_period))
}

pub fn Formula.sub(self, other: Formula, max_period: NonNegative = default_max_period) -> Formula
    fails PeriodTooLong {
  claim succeeds == @combines_within(other, period_limit(max_period))
  claim if fails PeriodTooLong(refusal) {
    refusal.is_over(max_period) and not @combines_within(other, refusal.needed.value() - 1)
  }

  claim if succeeds { result.period() <= max_period }
  claim if succeeds {
    divides(result.period(), factors.least_multiple(@period(), other.period()))
  }

  claim if succeeds {
    every size: Natural {
      result.count(size.value) == @count(size.value) - other.count(size.value)
    }
  }

  // Negating copies the other formula, so a period that's too long is refused first.
  _ = @parts.shared_period(other.parts, max_period)
  formula_of(@parts.add(other.parts.neg(), max_period))
}

pub fn Formula.mul(self, other: Formula, max_period: NonNegative = default_max_period) -> Formula
    fails PeriodTooLong {
  claim succeeds == @combines_within(other, period_limit(max_period))
  claim if fails PeriodTooLong(refusal) {
    refusal.is_over(max_period) and not @combines_within(other, refusal.needed.value() - 1)
  }

  claim if succeeds { result.period() <= max_period }
  claim if succeeds {
    every size: Natural {
      result.count(size.value) == @count(size.value) * other.count(size.value)
    }
  }

  formula_of(@parts.mul(other.parts, max_period))
}

pub fn Formula.neg(self) -> Formula {
  claim every size: Natural { result.count(size.value) == -@count(size.value) }

  @mul_int(-1)
}

pub fn Formula.add_int(self, amount: Int) -> Formula {
  claim every size: Natural { result.count(size.value) == @count(size.value) + amount }

  formula_of(@parts.raise(Integer.from_int(amount)))
}

pub fn Formula.sub_int(self, amount: Int) -> Formula {
  claim every size: Natural { result.count(size.value) == @count(size.value) - amount }

  formula_of(@parts.raise(Integer.from_int(amount).neg()))
}

pub fn Formula.mul_int(self, factor: Int) -> Formula {
  claim every size: Natural { result.count(size.value) == @count(size.value) * factor }

  formula_of(@parts.scale(Integer.from_int(factor)))
}

// Anything to the power 0 is 1.
pub fn Formula.pow(self, exponent: Size) -> Formula {
  claim every size: Natural {
    result.count(size.value) == big.power(@count(size.value), exponent)
  }

  formula_of(@parts.pow(exponent))
}

// Some period up to the limit is a multiple of this formula's, and counts that are that far apart
// leave over the same amount when they're divided.
pub spec fn Formula.divides_within(self, divisor: Int, limit: Int) -> Bool {
  any period in 1..limit + 1 {
    divides(@period(), period) and every size: Natural {
      divides(divisor, @count(size.value + period) - @count(size.value))
    }
  }
}

// Divides and rounds down, so -7 divided by 2 is -4.
pub fn Formula.floor_div(
  self,
  divisor: Int,
  max_period: NonNegative = default_max_period,
) -> Formula fails DivisionByZero | PeriodTooLong {
  claim (fails DivisionByZero) == (divisor == 0)
  claim succeeds == (divisor != 0 and @divides_within(divisor, period_limit(max_period)))
  claim if fails PeriodTooLong(refusal) {
    refusal.is_over(max_period) and not @divides_within(divisor, refusal.needed.value() - 1)
  }

  claim if succeeds { result.period() <= max_period }
  claim if succeeds {
    every size: Natural {
      result.count(size.value) == @count(size.value).floor_div(divisor)
    }
  }

  nonzero = Divisor.of(divisor) else fail DivisionByZero {}
  period = @parts.leftover_period(nonzero, max_period)
  formula_of(@parts.floor_div(nonzero, period))
}

// Divides and rounds up, as in counting the pages that some lines need.
pub fn Formula.ceil_div(self, divisor: Int, max_period: NonNegative = default_max_period) -> Formula
    fails DivisionByZero | PeriodTooLong {
  claim (fails DivisionByZero) == (divisor == 0)
  claim succeeds == (divisor != 0 and @divides_within(divisor, period_limit(max_period)))
  claim if fails PeriodTooLong(refusal) {
    refusal.is_over(max_period) and not @divides_within(divisor, refusal.needed.value() - 1)
  }

  claim if succeeds { result.period() <= max_period }
  claim if succeeds {
    every size: Natural {
      is_rounded_up(result.count(size.value), @count(size.value), divisor)
    }
  }

  nonzero = Divisor.of(divisor) else fail DivisionByZero {}
  period = @parts.leftover_period(nonzero, max_period)
  negated = @parts.neg()
  proof parts.negation_divides_alike(@parts, negated, divisor)
  formula_of(negated.floor_div(nonzero, period).neg())
}

spec fn is_rounded_up(quotient: Int, dividend: Int, divisor: Int) -> Bool {
  if divisor > 0 {
    (quotient - 1) * divisor < dividend <= quotient * divisor
  } else {
    quotient * divisor <= dividend < (quotient - 1) * divisor
  }
}

// What `floor_div` leaves over, which is 0 or has the divisor's sign.
pub fn Formula.floor_mod(
  self,
  divisor: Int,
  max_period: NonNegative = default_max_period,
) -> Formula fails DivisionByZero | PeriodTooLong {
  claim (fails DivisionByZero) == (divisor == 0)
  claim succeeds == (divisor != 0 and @divides_within(divisor, period_limit(max_period)))
  claim if fails PeriodTooLong(refusal) {
    refusal.is_over(max_period) and not @divides_within(divisor, refusal.needed.value() - 1)
  }

  claim if succeeds { result.period() <= max_period }
  claim if succeeds {
    every size: Natural {
      result.count(size.value) == @count(size.value).floor_mod(divisor)
    }
  }

  nonzero = Divisor.of(divisor) else fail DivisionByZero {}
  period = @parts.leftover_period(nonzero, max_period)
  formula_of(@parts.floor_mod(nonzero, period))
}

// Returns the total of this formula's counts at the sizes `0..n`, which leaves out n itself.
pub fn Formula.sum_below(self) -> Formula {
  claim every size: Natural {
    result.count(size.value) == range_list(0, size.value).sum(i => @count(i))
  }

  formula_of(@parts.totals_below())
}

// Returns the total of this formula's counts at the sizes `0..=n`.
pub fn Formula.sum_through(self) -> Formula {
  claim every size: Natural {
    result.count(size.value) == range_list(0, size.value + 1).sum(i => @count(i))
  }

  formula_of(@parts.totals_through())
}

// This formula's period is within the limit. So is some multiple of `inner`'s, with which its
// counts repeat what they leave over by this formula's period.
pub spec fn Formula.looks_up_within(self, inner: Formula, limit: Int) -> Bool {
  @period() <= limit and inner.divides_within(@period(), limit)
}

// The failure names the smallest size at which this count is negative, and the count there.
pub spec fn Formula.is_first_negative(self, refusal: NegativeSize) -> Bool {
  refusal.value.value() < 0
    and refusal.value.value() == @count(refusal.size.value())
    and every size: Natural {
      size.value >= refusal.size.value() or @count(size.value) >= 0
    }
}

// Returns the formula that gives, at each size, this count at the size that `inner` gives there.
pub fn Formula.at_formula(
  self,
  inner: Formula,
  max_period: NonNegative = default_max_period,
) -> Formula fails PeriodTooLong | NegativeSize {
  // A caller can only claim that it terminates if this can.
  claim terminates
  claim (fails PeriodTooLong) == not @looks_up_within(inner, period_limit(max_period))
  claim if fails PeriodTooLong(refusal) {
    refusal.is_over(max_period) and not @looks_up_within(inner, refusal.needed.value() - 1)
  }

  claim if fails NegativeSize(refusal) { inner.is_first_negative(refusal) }
  claim if succeeds { result.period() <= max_period }
  claim if succeeds {
    every size: Natural {
      inner.count(size.value) >= 0 and result.count(size.value) == @count(inner.count(size.value))
    }
  }

  formula_of(@parts.at_parts(inner.parts, max_period))
}

// For claims: what running the loop would give at a size.
pub spec fn Formula.loop_total(self, start: Formula, stop: Formula, step: Int, size: Int) -> Int {
  require step >= 1

  @parts.total_over(start.count(size), stop.count(size), step)
}

// The formula gives the loop's total at this size and every larger one.
pub spec fn Formula.has_totals_from(
  self,
  totals: Formula,
  start: Formula,
  stop: Formula,
  step: Int,
  first: Int,
) -> Bool {
  require step >= 1

  every size: Natural {
    size.value < first or totals.count(size.value) == @loop_total(start, stop, step, size.value)
  }
}

// The least common multiple of this formula's period and the step is within the limit. So is some
// multiple of both bounds' periods, with which they repeat what they leave over by that number.
pub spec fn Formula.loops_within(
  self,
  start: Formula,
  stop: Formula,
  step: Int,
  limit: Int,
) -> Bool {
  require step >= 1

  @parts.loops_within(start.parts, stop.parts, step, limit)
}

// Returns the total of this formula's counts at `start`, `start + step` and so on, while that's
// less than `stop`. Where `stop` is at or below `start`, the total is 0.
pub fn Formula.sum_range(
  self,
  start: Formula,
  stop: Formula,
  step: Positive = 1,
  max_period: NonNegative = default_max_period,
) -> Formula fails PeriodTooLong | NegativeSize | OnlyFrom {
  // A caller can only claim that it terminates if this can.
  claim terminates
  claim (fails PeriodTooLong) == not @loops_within(start, stop, step, period_limit(max_period))
  claim if fails PeriodTooLong(refusal) {
    refusal.is_over(max_period) and not @loops_within(start, stop, step, refusal.needed.value() - 1)
  }

  claim if fails NegativeSize(refusal) { start.is_first_negative(refusal) }
  claim if succeeds or fails OnlyFrom(_) {
    every size: Natural { start.count(size.value) >= 0 }
  }

  claim if fails OnlyFrom(only) {
    first = only.size.value()
    first > 0
      and @has_totals_from(only.formula, start, stop, step, first)
      and only.formula.count(first - 1) != @loop_total(start, stop, step, first - 1)
      and only.formula.period() <= max_period
  }

  // A loop that has a formula is never refused one.
  claim if fails OnlyFrom(_) {
    every other: Formula { not @has_totals_from(other, start, stop, step, 0) }
  }

  claim if succeeds { result.period() <= max_period }
  claim if succeeds { @has_totals_from(result, start, stop, step, 0) }

  totals = @parts.loop_totals(start.parts, stop.parts, step, max_period)
  proof settled_by_later(totals)
  formula_if_exact(totals)
}

// This formula gives the greater of the two counts at this size and every larger one.
pub spec fn Formula.is_max_from(self, a: Formula, b: Formula, first: Int) -> Bool {
  every size: Natural {
    size.value < first or @count(size.value) == max(a.count(size.value), b.count(size.value))
  }
}

// Returns the formula that gives the greater of the two counts at each size. Which one that is may
// differ by remainder. If they cross within a remainder, as n and 5 do, there's no such formula.
pub fn Formula.max(self, other: Formula, max_period: NonNegative = default_max_period) -> Formula
    fails PeriodTooLong | OnlyFrom {
  // A caller can only claim that it terminates if this can.
  claim terminates
  claim (fails PeriodTooLong) == not @combines_within(other, period_limit(max_period))
  claim if fails PeriodTooLong(refusal) {
    refusal.is_over(max_period) and not @combines_within(other, refusal.needed.value() - 1)
  }

  claim if fails OnlyFrom(only) {
    first = only.size.value()
    first > 0
      and only.formula.is_max_from(self, other, first)
      and only.formula.count(first - 1) != max(@count(first - 1), other.count(first - 1))
      and only.formula.period() <= max_period
  }

  // Counts that have a formula are never refused one.
  claim if fails OnlyFrom(_) {
    every formula: Formula { not formula.is_max_from(self, other, 0) }
  }

  claim if succeeds { result.period() <= max_period }
  claim if succeeds { result.is_max_from(self, other, 0) }

  excess = @excess_over(other, max_period)
  greater = Eventual { ..excess, parts: other.parts.add(excess.parts, max_period) }
  proof settled_by_later(greater)
  formula_if_exact(greater)
}

// This formula gives the lesser of the two counts at this size and every larger one.
pub spec fn Formula.is_min_from(self, a: Formula, b: Formula, first: Int) -> Bool {
  every size: Natural {
    size.value < first or @count(size.value) == min(a.count(size.value), b.count(size.value))
  }
}

// Returns the formula that gives the lesser count at each size. It fails just when `max` does.
pub fn Formula.min(self, other: Formula, max_period: NonNegative = default_max_period) -> Formula
    fails PeriodTooLong | OnlyFrom {
  // A caller can only claim that it terminates if this can.
  claim terminates
  claim (fails PeriodTooLong) == not @combines_within(other, period_limit(max_period))
  claim if fails PeriodTooLong(refusal) {
    refusal.is_over(max_period) and not @combines_within(other, refusal.needed.value() - 1)
  }

  claim if fails OnlyFrom(only) {
    first = only.size.value()
    first > 0
      and only.formula.is_min_from(self, other, first)
      and only.formula.count(first - 1) != min(@count(first - 1), other.count(first - 1))
      and only.formula.period() <= max_period
  }

  // Counts that have a formula are never refused one.
  claim if fails OnlyFrom(_) {
    every formula: Formula { not formula.is_min_from(self, other, 0) }
  }

  claim if succeeds { result.period() <= max_period }
  claim if succeeds { result.is_min_from(self, other, 0) }

  excess = @excess_over(other, max_period)
  lesser = Eventual { ..excess, parts: @parts.add(excess.parts.neg(), max_period) }
  proof settled_by_later(lesser)
  formula_if_exact(lesser)
}

spec fn Formula.excess_at(self, other: Formula, size: Int) -> Int {
  max(@count(size) - other.count(size), 0)
}

// How far this count is above the other, or 0 where it isn't.
fn Formula.excess_over(self, other: Formula, max_period: NonNegative) -> Eventual {
  claim succeeds == @combines_within(other, period_limit(max_period))
  claim if fails PeriodTooLong(refusal) {
    refusal.is_over(max_period) and not @combines_within(other, refusal.needed.value() - 1)
  }

  // Adding it to either count is never refused.
  claim if succeeds {
    @parts.combines_within(result.parts, period_limit(max_period))
      and other.parts.combines_within(result.parts, period_limit(max_period))
  }

  claim if succeeds {
    first = result.right_from.value()
    first >= 0
      and (first == 0 or result.parts.count(first - 1) != @excess_at(other, first - 1))
      and every size: Natural {
        size.value < first or result.parts.count(size.value) == @excess_at(other, size.value)
      }
  }

  lead = @sub(other, max_period).parts
  lead.where_positive(lead)
}

// Finds the size from which this count is always greater than the other, or else the remainders
// that prevent it. To let a tie do, add 1 to this count first.
pub fn Formula.overtakes(
  self,
  other: Formula,
  max_period: NonNegative = default_max_period,
) -> Overtaking fails PeriodTooLong {
  claim succeeds == @combines_within(other, period_limit(max_period))
  claim if fails PeriodTooLong(refusal) {
    refusal.is_over(max_period) and not @combines_within(other, refusal.needed.value() - 1)
  }

  claim if succeeds and result is :from(first) {
    every size: Natural {
      if size.value >= first.value() { @count(size.value) > other.count(size.value) }
    }
  }

  claim if succeeds and result is :from(first) and first.value() > 0 {
    @count(first.value() - 1) <= other.count(first.value() - 1)
  }

  claim if succeeds and result is :not_for(remainders) { @disagrees(other, remainders) }

  lead = @sub(other, max_period).parts
  behind = lead.remainders_ending(-1)
  level = lead.remainders_ending(0)
  if behind.is_empty() and level.is_empty() { return :from(lead.positive_from().magnitude) }
  prove every r in 0..lead.period() {
    match lead.sequences[r].final_sign() {
      -1 => other.ends_ahead(self, lead.period(), r)
      0 => @stays_level(other, lead.period(), r)
      else => @ends_ahead(other, lead.period(), r)
    }
  } by {
    lead_decides(self, other, lead, r)
  }

  :not_for(Remainders { period: lead.period(), behind, level })
}

// Some remainders of the difference's period are listed, each once and in order. Each listed one is
// as its list says, and the others overtake.
pub spec fn Formula.disagrees(self, other: Formula, remainders: Remainders) -> Bool {
  Remainders { period, behind, level } = remainders
  behind.size + level.size > 0
    and @differs_with_period(other, period)
    and is_rising(behind)
    and is_rising(level)
    and (every r in behind { r < period and other.ends_ahead(self, period, r) })
    and (every r in level { r < period and @stays_level(other, period, r) })
    and every r in 0..period {
      behind.has(r) or level.has(r) or @ends_ahead(other, period, r)
    }
}

// This is the shortest period of the difference between the two counts.
pub spec fn Formula.differs_with_period(self, other: Formula, period: Int) -> Bool {
  any lead: Parts {
    lead.sequences.size == period and periods.has_shortest_period(lead) and every size: Natural {
      lead.count(size.value) == @count(size.value) - other.count(size.value)
    }
  }
}

// This count is the greater at every size that has this remainder and is large enough.
pub spec fn Formula.ends_ahead(self, other: Formula, period: Int, remainder: Int) -> Bool {
  any start: Natural {
    every q: Natural {
      q.value < start.value
        or @count(period * q.value + remainder) > other.count(period * q.value + remainder)
    }
  }
}

pub spec fn Formula.stays_level(self, other: Formula, period: Int, remainder: Int) -> Bool {
  every q: Natural {
    @count(period * q.value + remainder) == other.count(period * q.value + remainder)
  }
}

// The polynomial gives the count at every size with this remainder.
pub spec fn Formula.follows(self, shown: Polynomial, remainder: Int) -> Bool {
  every q: Natural {
    shown.gives(@period() * q.value + remainder, @count(@period() * q.value + remainder))
  }
}

// Returns the polynomial that gives the count at this size, and at all others with its remainder.
pub fn Formula.polynomial_for(self, size: NonNegative) -> Polynomial {
  claim result.gives(size, @count(size))
  claim @follows(result, size % @period()) and result.is_in_lowest_terms()

  remainder = size % @period()
  polynomial.of_part(@parts.sequences[remainder], remainder, @period())
}

// Returns each of the formula's polynomials once, in the order of their first remainders.
pub fn Formula.cases(self) -> List<Case> {
  claim every case in result { @has_case(case.polynomial, case.remainders) }
  claim every r in 0..@period() {
    any case in result { case.remainders.has(r) }
  }

  claim every i in 1..result.size { result[i - 1].remainders[0] < result[i].remainders[0] }

  // Remainders that agree are merged: no case's polynomial would do for a remainder of another.
  claim every i in 0..result.size {
    every j in 0..result.size {
      every r in result[j].remainders { i == j or not @follows(result[i].polynomial, r) }
    }
  } by {
    if @follows(result[i].polynomial, r) {
      follows_just_one(self, result[i].polynomial, result[j].polynomial, r)
    }
  }

  var users = Map<Polynomial, List<Size>>()
  for remainder in 0..@period() {
    invariant every shared, remainders in users { @has_case(shared, remainders) }
    invariant every _, remainders in users {
      every r in remainders { r < remainder }
    }

    invariant every r in 0..remainder {
      any entry in users.entry_list() { entry.value.has(r) }
    }

    invariant every i in 1..users.size {
      users.entry_list()[i - 1].value[0] < users.entry_list()[i].value[0]
    }

    users.get_or_insert(@polynomial_for(remainder), []).push(remainder)
  }

  users.map((shared, remainders) => Case { polynomial: shared, remainders })
}

// The polynomial is in lowest terms, and gives the counts for each of some remainders, in order.
pub spec fn Formula.has_case(self, shared: Polynomial, remainders: [Size]) -> Bool {
  shared.is_in_lowest_terms()
    and remainders.size > 0
    and is_rising(remainders)
    and every r in remainders { r < @period() and @follows(shared, r) }
}

// A line for each case, as in "(n + 1)/2 if n mod 2 is 1".
pub Formula is Shown {
  fn text(self) -> Text {
    @cases().map(case => "{case.polynomial}{condition(@period(), case.remainders)}").join("\n")
  }
}

// As in " if n mod 12 is 1, 5 or 7". A period of 1 needs no condition.
fn condition(period: Size, remainders: [Size]) -> Text {
  if period == 1 { return "" }
  var text = " if n mod {period} is "
  for i, remainder in remainders {
    if i > 0 {
      text.add(if i == remainders.size - 1 { " or " } else { ", " })
    }

    text.add_int(remainder)
  }

  text
}
