// `sum_range` gives what running the loop would, and is refused only when it has to be.

import big { Integer }
import quasipoly { Formula, NegativeSize, OnlyFrom, PeriodTooLong, big_constant, constant, n }
import sim
import tasks
import ./helpers/periods { period_needed }
import ./helpers/recipes { ShortRecipe, counted, formula_of }
import ./helpers/values { negative_size, only_from, ten_to }

test "a loop can go in steps" {
  expect constant(1).sum_range(constant(0), n(), step: 8) == n().ceil_div(8)

  upper_half = n().floor_div(3).sum_range(n().floor_div(2), n(), step: 4)
  expect upper_half.period() == 24
  expect upper_half.at(10).to_int() == 4 and upper_half.at(100).to_int() == 316
}

test "loops can be nested" {
  inner = n().floor_div(4).sum_range(n().floor_div(2), n().mul_int(2).add_int(1), step: 3)
  nest = inner.sum_through()
  expect nest.period() == 8
  expect nest.at(10).to_int() == 59 and nest.at(1000).to_int() == 52_145_875
}

test "the README's nests count what it says" {
  per_row = constant(1).sum_range(constant(0), n().add_int(1), step: 64)
  tiles = per_row.sum_range(constant(0), n(), step: 64)
  expect tiles.at(1000).to_int() == 136
  expect tiles == n().sum_through().at_formula(n().ceil_div(64))
  expect n().mul(n()).sub(n().sum_below()) == n().sum_through()
}

test "a loop that doesn't always run may still have a formula" {
  expect n().sum_range(constant(1), n()) == n().sum_below()
  expect constant(1).sum_range(n(), constant(0)) == constant(0)

  odd = n().mul(n().floor_mod(2))
  expect constant(1).sum_range(n(), odd.mul_int(2)) == odd
}

test "a loop may have a formula only from some size on" {
  expect constant(1).sum_range(constant(1), n().sub_int(1)) fails OnlyFrom(passes)
    and passes == only_from(Integer.from_int(2), n().sub_int(2))
    and "{passes}" == "one formula gives the count only from n = 2 on"

  expect n().sum_range(constant(1), n().sub_int(1)) fails OnlyFrom(total)
    and total.size.to_u64() == 1
    and "{total.formula}" == "(n^2 - 3n + 2)/2"
}

test "a nest whose inner loop has no formula is counted from the size where it has one" {
  var counted_passes = 0
  for i in 0..=10 {
    for _ in 1..i - 1 { counted_passes += 1 }
  }

  expect counted_passes == 36
  expect constant(1).sum_range(constant(1), n().sub_int(1)) fails OnlyFrom(inner)
    and inner == only_from(Integer.from_int(2), n().sub_int(2))

  // A total from 0 takes in the sizes where that formula is wrong.
  expect n().sub_int(2).sum_through().at(10).to_int() == 33
  expect n().sub_int(2).sum_range(constant(2), n().add_int(1)) fails OnlyFrom(nest)
    and nest.size.to_u64() == 1
    and "{nest.formula}" == "(n^2 - 3n + 2)/2"
    and nest.formula.at(10).to_int() == 36
}

test "the size from which a formula is right can have any number of digits" {
  far = ten_to(each(18, 100))
  expect constant(1).sum_range(n(), big_constant(far)) fails OnlyFrom(stopped)
    and stopped == only_from(far, constant(0))

  // Rounding up makes the formula 0, which is right, for the last 6 sizes before the loop starts.
  length = n().sub(big_constant(far))
  expect constant(1).sum_range(big_constant(far), n(), step: 7) fails OnlyFrom(started)
    and started == only_from(far.sub_int(6), length.ceil_div(7))
}

test "passes that total 0 don't count against a formula, however many there are" {
  far = big_constant(ten_to(30))
  expect constant(0).sum_range(n(), far) == constant(0)
  expect n().floor_mod(2).sum_range(n().mul_int(2), far, step: 2) == constant(0)

  // The counts 1 and -1 cancel just if the loop starts at an even size.
  signs = constant(1).sub(n().floor_mod(2).mul_int(2))
  expect signs.sum_range(n().mul_int(2), far) == constant(0)
  expect signs.sum_range(n(), far.add_int(2)) fails OnlyFrom(odd)
    and odd == only_from(ten_to(30).add_int(2), constant(0))
}

test "a formula may be wrong at just one far-off size" {
  stop = n().sub(big_constant(ten_to(20))).pow(2).sub_int(1)
  expect constant(1).sum_range(constant(0), stop) fails OnlyFrom(refusal)
    and refusal == only_from(ten_to(20).add_int(1), stop)
}

test "a loop can't start at a negative size, even where it wouldn't run" {
  stop = each(n(), constant(-100), constant(50))
  expect constant(1).sum_range(n().sub_int(3), stop) fails NegativeSize(refusal)
    and refusal == negative_size(0, -3)
}

test "a loop over the last three items is counted by shifting the size" {
  expect n().sum_range(n().sub_int(3), n()) fails NegativeSize(refusal)
    and refusal == negative_size(0, -3)
  expect "{n().sum_range(n(), n().add_int(3))}" == "3n + 3"
}

test "a loop can stop at a negative size" {
  expect n().pow(2).sum_range(constant(0), n().neg(), step: 3) == constant(0)
  expect n().sum_range(constant(0), n().sub_int(5)) fails OnlyFrom(refusal)
    and refusal.size.to_u64() == 5
    and "{refusal.formula}" == "(n^2 - 11n + 30)/2"
}

test "a loop needs the period with which its bounds' leftovers repeat" {
  thirds = n().floor_div(3)
  half = n().floor_div(2)
  expect thirds.sum_range(half, n(), step: 4, max_period: 23) fails PeriodTooLong { .. }
  expect thirds.sum_range(half, n(), step: 4, max_period: 24) succeeds
}

test "a step counts toward the period, up to the largest Int" {
  step = each(4_194_305, Int.max_value())
  expect n().floor_div(2).sum_range(constant(0), constant(0), step) fails PeriodTooLong(refusal)
    and refusal
      == PeriodTooLong { needed: Integer.from_int(step).mul_int(2), max_period: 4_194_304 }
}

test "a period that's too long is reported ahead of the other failures" {
  start = each(n().sub_int(3), n()).floor_div(2)
  expect constant(1).sum_range(start, constant(9), step: 5, max_period: 9) fails PeriodTooLong {
    ..,
  }
}

test "a step below 1 is the caller's mistake" {
  sim.allow_panics(1)
  step = each(0, -1, Int.min_value())
  expect tasks.isolated(() => n().sum_range(constant(0), n(), step)) fails tasks.StopReport {
    reason: :panic,
    ..,
  }
}

type Curve = Int where -1 <= it <= 1
type Slope = Int where -3 <= it <= 3
type Offset = Int where -20 <= it <= 20
type Stride = Int where 1 <= it <= 6

// A bound that's small enough for its loop to be run. Odd sizes have a slope of their own.
data Bound { curve: Curve, slope: Slope, odd_slope: Slope, offset: Offset, divisor: Stride }

fn Bound.at(self, size: Int) -> Int {
  slope = @slope + @odd_slope * (size % 2)
  (@curve * (size * size / 4) + slope * size + @offset).floor_div(@divisor)
}

fn Bound.formula(self) -> Formula {
  slope = n().floor_mod(2).mul_int(@odd_slope).add_int(@slope)
  curve = n().pow(2).floor_div(4).mul_int(@curve)
  curve.add(slope.mul(n())).add_int(@offset).floor_div(@divisor)
}

fn Bound.never_negative(self) -> Bound {
  Bound {
    ..self,
    curve: @curve.abs(),
    slope: @slope.abs(),
    odd_slope: @odd_slope.abs(),
    offset: @offset.abs(),
  }
}

// A bound that goes negative does so before this size.
const sizes = 100

// Runs the loop at each size, without the package.
fn run(body: ShortRecipe, start: Bound, stop: Bound, step: Stride) -> List<Integer> {
  counts = counted(body, sizes * sizes / 4 + 6 * sizes + 20)
  List.filled_by(sizes, size => {
    var total = Integer.from_int(0)
    for index in start.at(size)..stop.at(size) by step { total = total.add(counts[index]) }
    total
  })
}

test "a formula agrees with running its loop, from just the size that's given" (
  body: ShortRecipe,
  any_start: Bound,
  stop: Bound,
  step: Stride,
) {
  set_time_limit(120s)
  start = any_start.never_negative()
  totals = run(body, start, stop, step)
  var first = 0
  formula = formula_of(body).sum_range(start.formula(), stop.formula(), step) catch OnlyFrom(only) {
    first = only.size.to_integer().to_int() else panic("the bounds are small")
    expect first > 0
    only.formula
  }

  for size in first..sizes { expect formula.at(size) == totals[size] }
  if 0 < first <= sizes { expect formula.at(first - 1) != totals[first - 1] }
}

test "a loop is refused just if its period is too long or it starts below 0" (
  recipe: ShortRecipe,
  start: Bound,
  stop: Bound,
  step: Stride,
) {
  set_time_limit(120s)
  body = formula_of(recipe).add(n().floor_div(each(1, 4, 9)))
  lap = body.period() / body.period().gcd(step) * step
  from = start.formula()
  to = stop.formula()
  needed = period_needed([from, to], lap, 500) else {
    expect body.sum_range(from, to, step, max_period: 500) fails PeriodTooLong { .. }
    return
  }

  expect body.sum_range(from, to, step, max_period: needed - 1) fails PeriodTooLong(refusal)
    and refusal.needed.to_int() == needed

  starts = List.filled_by(sizes, size => Integer.from_int(start.at(size)))
  if starts.find_where(index => index.negative) is some(first) {
    expect body.sum_range(from, to, step, max_period: needed) fails NegativeSize(negative)
      and negative == negative_size(first, start.at(first))
  } else {
    formula = body.sum_range(from, to, step, max_period: needed) catch OnlyFrom(only) {
      only.formula
    }

    expect formula.period() <= needed
  }
}
