// `at_formula` gives what looking up the count would, and is refused only when it has to be.

import big { Integer }
import quasipoly { Formula, NegativeSize, PeriodTooLong, big_constant, constant, n }
import ./helpers/periods { period_needed }
import ./helpers/recipes { ShortRecipe, Step, counted, formula_of }
import ./helpers/values { first_counts, negative_size, ten_to }

// The failure names the first negative count, as far as the counts go.
fn expect_first_negative(refusal: NegativeSize, formula: Formula, counts: [Integer]) {
  expect refusal.value.negative and formula.at_big(refusal.size) == refusal.value
  if counts.find_where(count => count.negative) is some(first) {
    expect refusal.size.to_u64() == u64(first)
  }
}

test "the tiles of a triangle" {
  tiles = n().sum_through().at_formula(n().ceil_div(64))
  expect tiles.period() == 64
  expect tiles.at(1000) == Integer.from_int(136)
  expect "{tiles.at(1_000_000_000_000)}" == "122070312507812500000"
}

test "a lookup has its shortest period" {
  expect n().floor_div(2).at_formula(n().mul_int(2).add_int(1)) == n()
  expect n().floor_mod(4).at_formula(n().pow(2)) == n().floor_mod(2)

  parity = n().floor_mod(2).at_formula(n().sum_below())
  expect parity.period() == 4
  expect first_counts(parity, 4) == "0 0 1 1"
}

test "there's no count at a negative size" {
  expect n().at_formula(constant(10).sub(n().floor_div(3))) fails NegativeSize(falling)
    and falling == negative_size(33, -1)

  expect n().at_formula(n().sub_int(1_000_000_000_000_000).pow(2).sub_int(1)) fails NegativeSize(
    dip
  ) and dip == negative_size(1_000_000_000_000_000, -1)

  expect "{negative_size(0, -3)}" == "the size would be -3 when n is 0"
}

test "a size can't be negative even if only its remainder matters" {
  square = n().sub_int(5).pow(2)
  found = n().floor_mod(4).at_formula(square)
  expect found.period() == 2 and first_counts(found, 4) == "1 0 1 0"
  expect n().floor_mod(4).at_formula(square.sub_int(1)) fails NegativeSize(refusal)
    and refusal == negative_size(5, -1)
}

test "the first negative size and its value can have any number of digits" {
  inner = big_constant(ten_to(100)).sub(n()).mul(big_constant(ten_to(50)))
  expect n().at_formula(inner) fails NegativeSize(refusal)
    and refusal == NegativeSize { size: ten_to(100).add_int(1).magnitude, value: ten_to(50).neg() }
}

test "the first negative size may be in any valley, with any remainder" {
  valleys = n().sub_int(each(70, 71)).mul(n().sub_int(1000)).pow(2).sub_int(1)
  first = if valleys.at(70).negative { 70 } else { 71 }
  expect n().at_formula(valleys.add(n().floor_mod(5).floor_div(4))) fails NegativeSize(refusal)
    and refusal == negative_size(first, -1)
}

test "a size may touch 0, and its polynomial may be negative between sizes" {
  offset = n().sub(big_constant(ten_to(40)))
  between = offset.mul_int(3).sub_int(1).mul(offset.mul_int(3).sub_int(2))
  inner = each(offset.pow(2), between, constant(0))
  expect n().at_formula(inner) == inner
}

test "a lookup needs the period with which the inner leftovers repeat" {
  pages = n().ceil_div(64)
  expect pages.at_formula(n().sum_below(), max_period: 127) fails PeriodTooLong { .. }
  expect pages.at_formula(n().sum_below(), max_period: 128) succeeds

  thousands = n().floor_div(1000)
  expect thousands.at_formula(n().mul_int(1000), max_period: 999) fails PeriodTooLong { .. }
  expect thousands.at_formula(n().mul_int(1000), max_period: 1000) == n()

  expect n().ceil_div(4096).at_formula(n().ceil_div(4096)) fails PeriodTooLong {
    max_period: 4_194_304,
    ..,
  }
}

test "a period that's too long is reported ahead of a negative size" {
  expect n().floor_div(7).at_formula(constant(-1), max_period: 6) fails PeriodTooLong { .. }
  expect n().floor_div(7).at_formula(n().floor_div(-2), max_period: 13) fails PeriodTooLong { .. }
}

test "a lookup agrees with looking up each count" (outer: ShortRecipe, inner: ShortRecipe) {
  set_time_limit(120s)
  count = formula_of(outer).add(n().pow(2).floor_div(each(1, 3, 8, 30)))

  // Squaring makes sizes that go down as well as up, and that are never negative.
  recipe = inner + each<List<Step>>([], [:pow(2)])
  formula = formula_of(recipe)
  sizes = counted(recipe, 200)
  needed = period_needed([formula], count.period(), 300) else {
    expect count.at_formula(formula, max_period: 300) fails PeriodTooLong { .. }
    return
  }

  expect count.at_formula(formula, max_period: needed - 1) fails PeriodTooLong(refusal)
    and refusal.needed.to_int() == needed

  found = count.at_formula(formula, max_period: needed) catch NegativeSize(negative) {
    expect_first_negative(negative, formula, sizes)
    return
  }

  for size, inner_size in sizes {
    expect not inner_size.negative and found.at(size) == count.at_big(inner_size.magnitude)
  }
}
