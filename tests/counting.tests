// A formula gives exactly the whole number that counting directly would.

import big { Integer, Nat }
import quasipoly { constant, n }
import sim
import tasks
import ./helpers/recipes { Recipe, counted, counted_at, formula_of }

test "a formula agrees with counting at small sizes" (recipe: Recipe) {
  formula = formula_of(recipe)
  expect List.filled_by(100, size => formula.at(size)) == counted(recipe, 100)
}

test "a formula agrees with counting at huge sizes" (recipe: Recipe, offset: u64) {
  size = Nat.from_u64(10).pow(30).add(Nat.from_u64(offset))

  // Nobody can count a sum that far, so the next test covers those.
  without_sums = recipe.filter(step => step is not :sum_below | :sum_through)
  expect [formula_of(without_sums).at_big(size)] == counted_at(without_sums, [size.to_integer()])
}

test "at a huge size, a sum grows by the count that it takes in" (recipe: Recipe, offset: u64) {
  formula = formula_of(recipe)
  size = Nat.from_u64(10).pow(30).add(Nat.from_u64(offset))
  through = formula.sum_below().at_big(size).add(formula.at_big(size))
  expect formula.sum_through().at_big(size) == through
  expect formula.sum_below().at_big(size.add(Nat.from_u64(1))) == through
}

test "known sums" {
  expect n().sum_through() == n().mul(n().add_int(1)).floor_div(2)
  expect n().pow(3).sum_through() == n().sum_through().pow(2)
  expect n().floor_div(2).sum_through() == n().pow(2).floor_div(4)
  expect constant(1).sum_below() == n() and constant(0).sum_through() == constant(0)

  // Jacob Bernoulli's boast, from Ars Conjectandi.
  expect "{n().pow(10).sum_through().at(1000)}" == "91409924241424243424241924242500"
}

test "the triangles with whole sides and a perimeter of n follow Alcuin's sequence" {
  // That's the nearest whole number to n^2/48 for an even n, and to (n + 3)^2/48 for an odd one.
  triangles = n().add(n().floor_mod(2).mul_int(3)).pow(2).add_int(24).floor_div(48)
  expect triangles.period() == 12
  for perimeter in 0..60 {
    var found = 0
    for a in 1..perimeter {
      for b in a..perimeter {
        if b <= perimeter - a - b < a + b { found += 1 }
      }
    }

    expect triangles.at(perimeter) == Integer.from_int(found)
  }
}

test "nothing overflows at the ends of an Int's range" {
  largest = Int.max_value()
  expect "{n().mul(n()).at(largest)}" == "85070591730234615847396907784232501249"
  expect "{n().sub_int(Int.min_value()).at(largest)}" == "18446744073709551615"
  expect "{constant(Int.min_value()).neg().at(0)}" == "9223372036854775808"
}

test "a constant can have any number of digits" {
  googol = Integer.from_int(10).pow(100)
  expect n().mul(quasipoly.big_constant(googol)).at(3) == googol.mul_int(3)
}

test "anything to the power 0 is 1" {
  expect constant(0).pow(0) == constant(1) and n().pow(0) == constant(1)
}

test "a power that no memory could hold runs out of it at once" {
  sim.allow_panics(1)

  // The last two give a degree that doesn't fit in an Int.
  base = n().pow(each(1, 127, 128, 200))
  expect tasks.isolated(() => base.pow(1 << 56)) fails tasks.StopReport { reason: :memory, .. }
}

test "a huge power of 0, 1 or -1 costs nothing" {
  signs = n().floor_mod(3).sub_int(1)
  expect signs.pow(1 << 56) == signs.pow(2) and signs.pow((1 << 56) - 1) == signs
}

test "formulas with the same counts are equal" {
  expect n().add_int(1).mul(n().sub_int(1)) == n().pow(2).sub_int(1)
  expect n().sub(n()) == constant(0)
}
