// A formula's polynomials give its counts, and so does its text, read back as a person would.

import big { Integer }
import quasipoly { constant, n }
import ./helpers/recipes { Recipe, counted, formula_of }
import ./helpers/shown { expect_cases_give, expect_text_gives }

test "each remainder is in one case, whose polynomial gives its counts" (recipe: Recipe) {
  formula = formula_of(recipe)
  expect_cases_give(formula, counted(recipe, 8 * formula.period()))
}

test "polynomials are in lowest terms, and none is listed twice" (recipe: Recipe) {
  polynomials = formula_of(recipe).cases().map(case => case.polynomial)
  expect Set.of(polynomials).size == polynomials.size
  for polynomial in polynomials {
    var common = polynomial.denominator.magnitude
    for coefficient in polynomial.coefficients { common = common.gcd(coefficient.magnitude) }
    expect common.to_u64() == 1 and not polynomial.denominator.negative
    expect polynomial.coefficients.last() != Integer.from_int(0)
  }
}

test "one polynomial is shown by itself" {
  expect "{constant(0)}" == "0"
  expect "{constant(-1)}" == "-1"
  expect "{n().neg().add_int(1)}" == "-n + 1"
  expect "{n().pow(3).mul_int(-2).sub(n())}" == "-2n^3 - n"
  expect "{n().pow(2).sum_through()}" == "(2n^3 + 3n^2 + n)/6"
}

test "several are shown with their remainders" {
  expect "{n().ceil_div(2)}" == "n/2 if n mod 2 is 0\n(n + 1)/2 if n mod 2 is 1"
}

test "remainders that agree share a line" {
  expect "{n().pow(2).floor_div(12)}" == """
    n^2/12 if n mod 6 is 0
    (n^2 - 1)/12 if n mod 6 is 1 or 5
    (n^2 - 4)/12 if n mod 6 is 2 or 4
    (n^2 - 9)/12 if n mod 6 is 3
    """

  expect "{n().floor_mod(4).ceil_div(4)}" == "0 if n mod 4 is 0\n1 if n mod 4 is 1, 2 or 3"
}

test "the text gives the counts" (recipe: Recipe) {
  formula = formula_of(recipe)
  expect_text_gives("{formula}", counted(recipe, 4 * formula.period() + 20))
}
