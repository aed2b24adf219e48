// A formula gives exactly the whole number that counting directly would.

import big { Integer, Nat }
import quasipoly { constant, n }
import ./recipes { Recipe, counted, counted_at, formula_of }

test "a formula agrees with counting at small sizes" (recipe: Recipe) {
  formula = formula_of(recipe)
  expect List.filled_by(100, size => formula.at(size)) == counted(recipe, 100)
}

test "a formula agrees with counting at huge sizes" (recipe: Recipe, offset: u64) {
  size = Nat.from_u64(10).pow(30).add(Nat.from_u64(offset))
  expect [formula_of(recipe).at_big(size)] == counted_at(recipe, [size.to_integer()])
}

test "nothing overflows at the ends of an Int's range" {
  largest = Int.max_value()
  expect "{n().mul(n()).at(largest)}" == "85070591730234615847396907784232501249"
  expect "{n().sub_int(Int.min_value()).at(largest)}" == "18446744073709551615"
  expect "{constant(Int.min_value()).neg().at(0)}" == "9223372036854775808"
}

test "a constant can have any number of digits" {
  googol = Integer.from_int(10).pow(100)
  expect n().mul(quasipoly.big_constant(googol)).at(3) == googol.mul_int(3)
}

test "anything to the power 0 is 1" {
  expect constant(0).pow(0) == constant(1) and n().pow(0) == constant(1)
}

test "formulas with the same counts are equal" {
  expect n().add_int(1).mul(n().sub_int(1)) == n().pow(2).sub_int(1)
  expect n().sub(n()) == constant(0)
}
