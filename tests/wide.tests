// Recipes with the numbers that real counts use: divisors such as 8, 12, 64 and 4096, factors that
// partly cancel with them, and powers up to 7.

import big { Integer, Nat }
import quasipoly { Formula, PeriodTooLong, n }
import ./helpers/periods { expect_tight_arithmetic, expect_tight_division, fits_period }
import ./helpers/recipes { Step, rounded }
import ./helpers/shown { expect_cases_give, expect_text_gives }

// Two of these usually share a factor, which two numbers drawn from a range seldom do.
table Magnitude | value: Int {
  seven         | 7
  byte          | 8
  nine          | 9
  ten           | 10
  dozen         | 12
  sixteen       | 16
  day           | 24
  hour          | 60
  line          | 64
  hundred       | 100
  circle        | 360
  half_thousand | 500
  sector        | 512
  thousand      | 1000
  page          | 4096
}

data Number { magnitude: Magnitude, is_negative: Bool }

fn Number.value(self) -> Int {
  if @is_negative { -@magnitude.value } else { @magnitude.value }
}

type Exponent = Int where 3 <= it <= 7

// As with a Step, each changes the first of two counts.
type WideStep =
  | small(Step)
  | add_int(Number)
  | mul_int(Number)
  | pow(Exponent)
  | floor_div(Number)
  | ceil_div(Number)
  | floor_mod(Number)

type WideRecipe = List<WideStep> where it.size <= 6

const max_period = 4096
const max_degree = 9

// The two counts as formulas, a limit on the degree of each, and the steps that made them.
data Progress {
  first: Formula,
  second: Formula,
  first_degree: Size = 1,
  second_degree: Size = 1,
  steps: List<WideStep> = [],
}

fn Progress.after(take self, step: WideStep) -> Progress {
  match step {
    :small(small) => {
      recipes.step_degrees(edit @first_degree, edit @second_degree, small)
      if small is :add | :sub | :mul { _ = @first.add(@second, max_period) }
      recipes.step_formulas(edit @first, edit @second, small)
    }
    :add_int(amount) => @first = @first.add_int(amount.value())
    :mul_int(factor) => @first = @first.mul_int(factor.value())
    :pow(exponent) => {
      @first_degree *= exponent
      @first = @first.pow(exponent)
    }
    :floor_div(divisor) => @first = @first.floor_div(divisor.value(), max_period)
    :ceil_div(divisor) => @first = @first.ceil_div(divisor.value(), max_period)
    :floor_mod(divisor) => {
      @first_degree = 0
      @first = @first.floor_mod(divisor.value(), max_period)
    }
  }

  @steps.push(step)
  self
}

// Skips each step whose answer would take too long to check by counting.
fn followed(recipe: [WideStep]) -> Progress {
  var progress = Progress { first: n(), second: n() }
  for step in recipe {
    next = progress.after(step) catch PeriodTooLong(_) { continue }
    if next.first.period() <= max_period and next.first_degree <= max_degree { progress = next }
  }

  progress
}

// Follows the steps on plain numbers, without the package.
fn counted(steps: [WideStep], how_many: Size) -> List<Integer> {
  var first = List.filled_by(how_many, size => Integer.from_int(size)), second = copy first
  for step in steps {
    match step {
      :small(small) => recipes.step_counts(edit first, edit second, small)
      :add_int(amount) => first = first.map(count => count.add_int(amount.value()))
      :mul_int(factor) => first = first.map(count => count.mul_int(factor.value()))
      :pow(exponent) => first = first.map(count => count.pow(exponent))
      :floor_div(divisor) => first = first.map(count => rounded(count, divisor.value(), :floor))
      :ceil_div(divisor) => first = first.map(count => rounded(count, divisor.value(), :ceiling))
      :floor_mod(divisor) => {
        by = divisor.value()
        first = first.map(count => count.sub(rounded(count, by, :floor).mul_int(by)))
      }
    }
  }

  first
}

test "a wide formula, its polynomials and its period agree with counting" (recipe: WideRecipe) {
  set_time_limit(120s)
  Progress { first: formula, first_degree: degree, steps, .. } = followed(recipe)
  period = formula.period()

  // That's one more count for each remainder than it takes to settle its polynomial.
  counts = counted(steps, period * (degree + 2) + 20)
  expect List.filled_by(counts.size, size => formula.at(size)) == counts
  expect_cases_give(formula, counts)
  expect_text_gives("{formula}", counts[..2 * period])
  for shorter in 1..period { expect not fits_period(counts, shorter, degree) }
}

test "a wide step needs no longer a period than it has to" (recipe: WideRecipe) {
  set_time_limit(120s)
  var progress = Progress { first: n(), second: n() }
  for step in followed(recipe).steps {
    match step {
      :floor_div(divisor) | :ceil_div(divisor) | :floor_mod(divisor) =>
        expect_tight_division(progress.first, divisor.value())
      :small(:add | :sub | :mul) => expect_tight_arithmetic(progress.first, progress.second)
      else => {}
    }

    progress = progress.after(step)
  }
}

test "a wide count overtakes one of its own values as counting says" (recipe: WideRecipe, at: u8) {
  set_time_limit(120s)
  Progress { first: formula, steps, .. } = followed(recipe)
  counts = counted(steps, 2 * formula.period() + 256)
  bar = counts[at]
  match formula.overtakes(quasipoly.big_constant(bar)) {
    :from(first) => {
      last_behind = first.checked_sub(Nat.from_u64(1)) else panic("it's level at one size")
      expect formula.at_big(last_behind).compare(bar) <= 0
      for size, count in counts {
        if Nat.from_u64(u64(size)).compare(first) >= 0 { expect count.compare(bar) > 0 }
      }
    }
    :not_for(remainders) => {
      far = Nat.from_u64(10).pow(80).mul(Nat.from_u64(u64(formula.period())))
      var behind = List<Size>(), level = List<Size>()
      for remainder in 0..formula.period() {
        order = formula.at_big(far.add(Nat.from_u64(u64(remainder)))).compare(bar)
        if order < 0 { behind.push(remainder) } else if order == 0 { level.push(remainder) }
      }

      expect remainders == quasipoly.Remainders { period: formula.period(), behind, level }
    }
  }
}

test "every power up to 7 is divided exactly by the usual divisors" {
  set_time_limit(120s)
  exponent = each(1..=7)
  divisor = each(8, 12, 64, 4096)
  quotient = n().pow(exponent).floor_div(divisor, max_period: divisor)
  for size in 0..2 * divisor {
    expect quotient.at(size) == rounded(Integer.from_int(size).pow(exponent), divisor, :floor)
  }
}
