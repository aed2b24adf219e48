// A formula is stored with its shortest period.

import quasipoly { constant, n }
import ./helpers/periods { fits_period }
import ./helpers/recipes { Recipe, Step, counted, degree_limit, formula_of }

test "the counts fit the formula's period, and no shorter one" (recipe: Recipe) {
  period = formula_of(recipe).period()
  degree = degree_limit(recipe)
  counts = counted(recipe, 2 * period * (degree + 1) + 20)
  expect fits_period(counts, period, degree)
  for shorter in 1..period { expect not fits_period(counts, shorter, degree) }
}

test "dividing six times gives a long period, and no shorter one fits" {
  recipe = List.filled(6, Step.floor_div(6))
  expect formula_of(recipe).period() == 46_656
  counts = counted(recipe, 4 * 46_656 + 20)
  expect fits_period(counts, 46_656, 1)
  for shorter in 1..46_656 { expect not fits_period(counts, shorter, 1) }
}

test "a detour through a longer period comes back to the same formula" (recipe: Recipe) {
  formula = formula_of(recipe)
  detour = n().pow(2).floor_div(each(8, 9, 10))
  expect formula.add(detour).sub(detour) == formula
}

test "the two halves of n make n" { expect n().floor_div(2).add(n().ceil_div(2)) == n() }

test "Hermite's identity merges every remainder" {
  divisor = each(1..=36)
  var total = constant(0)
  for offset in 0..divisor { total = total.add(n().add_int(offset).floor_div(divisor)) }
  expect total == n()
}

test "a period can be shorter than the divisor, or longer" {
  expect n().pow(2).floor_div(4).period() == 2
  expect n().mul(n().add_int(1)).floor_div(2).period() == 1
  expect n().mul(n().add_int(1)).floor_div(4).period() == 4
  expect n().pow(3).sub(n()).floor_div(6).floor_div(2).period() == 4
}

test "every operation merges the cases that it makes agree" {
  parity = n().floor_mod(2)
  expect parity.mul_int(0) == constant(0)
  expect parity.mul_int(2).sub_int(1).pow(2) == constant(1)
  expect parity.mul(parity.sub_int(1)) == constant(0)
  expect n().floor_mod(12).floor_div(12) == constant(0)
  expect n().floor_mod(12).floor_mod(4) == n().floor_mod(4)
}

test "one case that differs keeps the whole period" {
  expect n().floor_mod(30).floor_div(29).period() == 30
}
