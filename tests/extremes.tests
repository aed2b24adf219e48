// `max` and `min` give the greater and the lesser count, and are refused only when they have to be.

import big { Integer, Nat }
import quasipoly { Formula, NegativeSize, OnlyFrom, PeriodTooLong, big_constant, constant, n }
import ./helpers/periods { shared_period }
import ./helpers/recipes { Recipe, counted, formula_of }
import ./helpers/values { first_counts, negative_size, only_from, ten_to }

fn odd() -> Formula { n().mul(n().floor_mod(2)) }

test "one count may be the greater at every size" {
  expect n().ceil_div(2).max(n().floor_div(2)) == n().ceil_div(2)
  expect n().ceil_div(2).min(n().floor_div(2)) == n().floor_div(2)
}

test "each remainder may have its own winner" {
  greater = odd().max(n().floor_div(2))
  expect "{greater}" == "n/2 if n mod 2 is 0\nn if n mod 2 is 1"
  expect greater.at(1_000_000_000_000).to_int() == 500_000_000_000
  expect greater.at(1_000_000_000_001).to_int() == 1_000_000_000_001
  expect "{odd().min(n().floor_div(2))}" == "0 if n mod 2 is 0\n(n - 1)/2 if n mod 2 is 1"
}

test "a last tile can have a cap" {
  capped = n().floor_mod(8).min(constant(3))
  expect capped.period() == 8
  expect first_counts(capped, 9) == "0 1 2 3 3 3 3 3 0"
  expect first_counts(n().floor_mod(8).max(constant(3)), 9) == "3 3 3 3 4 5 6 7 3"
}

test "the two counts may have different periods" {
  greater = n().floor_mod(2).max(n().floor_mod(3))
  expect greater.period() == 6
  expect first_counts(greater, 6) == "0 1 2 1 1 2"
  expect greater.sum_through().at(1000).to_int() == 1167
  expect first_counts(n().floor_mod(2).min(n().floor_mod(3)), 6) == "0 1 0 0 0 1"
}

test "counts may be negative or equal" {
  expect n().neg().max(constant(0)) == constant(0)
  expect n().neg().min(constant(0)) == n().neg()
  expect constant(-1).max(constant(-5)) == constant(-1)
  expect constant(-1).min(constant(-5)) == constant(-5)
  expect odd().max(odd()) == odd()
  expect odd().min(odd()) == odd()
}

test "both calls need the period that their formulas share" {
  halves = n().floor_mod(2)
  thirds = n().floor_mod(3)
  expect halves.max(thirds, max_period: 5) fails PeriodTooLong { .. }
  expect halves.min(thirds, max_period: 5) fails PeriodTooLong { .. }
  expect halves.max(thirds, max_period: 6) succeeds
  expect halves.min(thirds, max_period: 6) succeeds

  a = n().floor_mod(4096)
  b = n().floor_mod(4095)
  expect a.max(b) fails PeriodTooLong { max_period: 4_194_304, .. }
  expect a.min(b) fails PeriodTooLong { max_period: 4_194_304, .. }
}

test "the answer has its shortest period" {
  evens = n().sub(odd())
  expect odd().max(evens) == n()
  expect odd().min(evens) == constant(0)
}

test "the answer can be compared, or be a loop's body or bound" {
  capped = n().floor_mod(8).min(constant(3))
  expect capped.sum_range(constant(0), n()).at(16).to_int() == 36
  expect constant(1).sum_range(constant(0), capped) == capped
  expect n().overtakes(capped) == :from(Nat.from_u64(4))
}

test "counts that cross have a formula only from some size on" {
  five = Integer.from_int(5)
  expect n().max(constant(5)) fails OnlyFrom(greater) and greater == only_from(five, n())
  expect n().min(constant(5)) fails OnlyFrom(lesser) and lesser == only_from(five, constant(5))
}

test "a cap on a count that grows has a formula that's wrong below the cap" {
  expect n().min(constant(64)) fails OnlyFrom(capped)
    and capped.size.to_u64() == 64
    and capped.formula.at(3).to_int() == 64
}

test "the remainder that crosses last sets the size" {
  // Odd sizes are behind up to 99, and even ones always are.
  expect odd().max(constant(100)) fails OnlyFrom(only)
    and only.size.to_u64() == 100
    and "{only.formula}" == "100 if n mod 2 is 0\nn if n mod 2 is 1"
}

test "counts may touch, or cross between two sizes" {
  offset = n().sub(big_constant(ten_to(40)))
  between = offset.mul_int(3).sub_int(1).mul(offset.mul_int(3).sub_int(2))
  upper = each(offset.pow(2), between)
  expect upper.max(constant(0)) == upper and constant(0).max(upper) == upper
  expect upper.min(constant(0)) == constant(0) and constant(0).min(upper) == constant(0)
}

test "counts may trade places at just one far-off size" {
  far = ten_to(each(18, 100))
  valley = n().sub(big_constant(far)).pow(2)
  expect valley.max(constant(1)) fails OnlyFrom(greater)
    and greater == only_from(far.add_int(1), valley)
  expect constant(1).min(valley) fails OnlyFrom(lesser)
    and lesser == only_from(far.add_int(1), constant(1))
}

test "every call that compares finds a dip that's in just three of 36 remainders" {
  zero = constant(0)
  valley = n().sub_int(1000).sub(n().floor_mod(36).mul_int(2)).pow(2).sub_int(1)
  expect valley.period() == 36
  expect first_counts(valley.at_formula(n().add_int(1014)), 5) == "3 0 -1 0 3"

  past_dip = Integer.from_int(1017)
  expect valley.overtakes(zero) == :from(Nat.from_u64(1018))
  expect valley.max(zero) fails OnlyFrom(greater) and greater == only_from(past_dip, valley)
  expect valley.min(zero) fails OnlyFrom(lesser) and lesser == only_from(past_dip, zero)
  expect constant(1).sum_range(zero, valley) fails OnlyFrom(passes)
    and passes == only_from(past_dip, valley)
  expect n().at_formula(valley) fails NegativeSize(refusal) and refusal == negative_size(1016, -1)
}

test "a period that's too long is reported ahead of a crossing" {
  expect n().floor_div(7).max(constant(5), max_period: 6) fails PeriodTooLong { .. }
  expect n().floor_div(7).min(constant(5), max_period: 6) fails PeriodTooLong { .. }
}

type Side = greater | lesser

// A formula, and the size from which it's said to be right.
data Answer { formula: Formula, first: Nat }

// Calls `max` or `min` with no more period than `add` would need.
fn Side.of_formulas(self, a: Formula, b: Formula) -> Answer {
  max_period = shared_period(a, b)
  formula = match self {
    :greater => a.max(b, max_period)
    :lesser => a.min(b, max_period)
  } catch OnlyFrom(only) {
    expect not only.size.is_zero()
    return Answer { formula: only.formula, first: only.size }
  }

  Answer { formula, first: Nat.from_u64(0) }
}

fn Side.of_counts(self, a: Integer, b: Integer) -> Integer {
  match self {
    :greater => if a.compare(b) > 0 { a } else { b }
    :lesser => if a.compare(b) < 0 { a } else { b }
  }
}

test "a formula agrees with comparing each count, from just the size that's given" (
  left: Recipe,
  right: Recipe,
  handicap: i8,
) {
  set_time_limit(120s)
  side = each(Side.all)
  a = formula_of(left)
  b = formula_of(right).add_int(handicap)
  Answer { formula, first } = side.of_formulas(a, b)

  ours = counted(left, 300)
  theirs = counted(right, 300)
  for size in 0..300 {
    if Nat.from_u64(u64(size)).compare(first) >= 0 {
      expect formula.at(size) == side.of_counts(ours[size], theirs[size].add_int(handicap))
    }
  }

  // This is beyond any number that a recipe can make, and it leaves the remainder 0.
  far = ten_to(80).mul_int(shared_period(a, b)).magnitude
  for offset in 0..50 {
    for size in [first, far].map(start => start.add(Nat.from_u64(u64(offset)))) {
      expect formula.at_big(size) == side.of_counts(a.at_big(size), b.at_big(size))
    }
  }

  // A refusal means that the counts do cross within one remainder.
  if first.checked_sub(Nat.from_u64(1)) is some(before) {
    expect formula.at_big(before) != side.of_counts(a.at_big(before), b.at_big(before))
    later = before.add(far)
    expect a.at_big(before).compare(b.at_big(before)) * a.at_big(later).compare(b.at_big(later)) < 0
  }
}

test "swapping the counts changes nothing, and the two calls share them out" (
  left: Recipe,
  right: Recipe,
) {
  set_time_limit(120s)
  a = formula_of(left)
  b = formula_of(right)
  greater = Side.greater.of_formulas(a, b)
  lesser = Side.lesser.of_formulas(a, b)
  expect greater == Side.greater.of_formulas(b, a) and lesser == Side.lesser.of_formulas(b, a)
  expect greater.first == lesser.first and greater.formula.add(lesser.formula) == a.add(b)
}
