// Recipes for counts, each of which can be worked out both as a formula and by counting directly.

import big { Integer }
import quasipoly { Formula }

pub type Small = Int where -9 <= it <= 9
pub type Divisor = Int where -4 <= it <= 6 and it != 0
pub type Exponent = Int where 0 <= it <= 2

// A recipe starts with two counts, both n. Each step changes the first, and may read the second.
pub type Step =
  | swap
  | constant(Small)
  | add
  | sub
  | mul
  | neg
  | add_int(Small)
  | sub_int(Small)
  | mul_int(Small)
  | pow(Exponent)
  | floor_div(Divisor)
  | ceil_div(Divisor)
  | floor_mod(Divisor)
  | sum_below
  | sum_through

pub type Recipe = List<Step> where it.size <= 6

// A lookup multiplies its formulas' degrees and periods, so these are shorter than a Recipe.
pub type ShortRecipe = List<Step> where it.size <= 4

pub fn formula_of(recipe: [Step]) -> Formula {
  var first = quasipoly.n(), second = quasipoly.n()
  for step in recipe { step_formulas(edit first, edit second, step) }
  first
}

pub fn step_formulas(edit first: Formula, edit second: Formula, step: Step) {
  match step {
    :swap => swap(edit first, edit second)
    :constant(count) => first = quasipoly.constant(count)
    :add => first = first.add(second)
    :sub => first = first.sub(second)
    :mul => first = first.mul(second)
    :neg => first = first.neg()
    :add_int(amount) => first = first.add_int(amount)
    :sub_int(amount) => first = first.sub_int(amount)
    :mul_int(factor) => first = first.mul_int(factor)
    :pow(exponent) => first = first.pow(exponent)
    :floor_div(divisor) => first = first.floor_div(divisor)
    :ceil_div(divisor) => first = first.ceil_div(divisor)
    :floor_mod(divisor) => first = first.floor_mod(divisor)
    :sum_below => first = first.sum_below()
    :sum_through => first = first.sum_through()
  }
}

// Follows the recipe on plain numbers, without the package. If it has a sum, the sizes have to be
// 0, 1, 2 and so on.
pub fn counted_at(recipe: [Step], sizes: [Integer]) -> List<Integer> {
  var first = copy sizes, second = copy sizes
  for step in recipe { step_counts(edit first, edit second, step) }
  first
}

pub fn step_counts(edit first: List<Integer>, edit second: List<Integer>, step: Step) {
  size = first.size
  match step {
    :swap => swap(edit first, edit second)
    :constant(count) => first = first.map(_ => Integer.from_int(count))
    :add => first = List.filled_by(size, i => first[i].add(second[i]))
    :sub => first = List.filled_by(size, i => first[i].sub(second[i]))
    :mul => first = List.filled_by(size, i => first[i].mul(second[i]))
    :neg => first = first.map(count => count.neg())
    :add_int(amount) => first = first.map(count => count.add_int(amount))
    :sub_int(amount) => first = first.map(count => count.sub_int(amount))
    :mul_int(factor) => first = first.map(count => count.mul_int(factor))
    :pow(exponent) => first = first.map(count => count.pow(exponent))
    :floor_div(divisor) => first = first.map(count => rounded(count, divisor, :floor))
    :ceil_div(divisor) => first = first.map(count => rounded(count, divisor, :ceiling))
    :floor_mod(divisor) => {
      first = first.map(count => count.sub(rounded(count, divisor, :floor).mul_int(divisor)))
    }
    :sum_below => first = running_totals(first)[..size]
    :sum_through => first = running_totals(first)[1..]
  }
}

// Starts with the total of none of them.
fn running_totals(counts: [Integer]) -> List<Integer> {
  var totals: List<Integer> = [Integer.from_int(0)]
  for i, count in counts { totals.push(totals[i].add(count)) }
  totals
}

pub fn rounded(count: Integer, divisor: Int, rounding: Round) -> Integer {
  count.div_rounded(Integer.from_int(divisor), rounding) else panic("the divisor isn't 0")
}

// The recipe's counts at the sizes 0, 1, 2 and so on.
pub fn counted(recipe: [Step], how_many: Size) -> List<Integer> {
  counted_at(recipe, List.filled_by(how_many, size => Integer.from_int(size)))
}

// A number that the degree of the recipe's polynomials can't exceed.
pub fn degree_limit(recipe: [Step]) -> Size {
  var first: Size = 1, second: Size = 1
  for step in recipe { step_degrees(edit first, edit second, step) }
  first
}

pub fn step_degrees(edit first: Size, edit second: Size, step: Step) {
  match step {
    :swap => swap(edit first, edit second)
    :constant(_) | :floor_mod(_) => first = 0
    :add | :sub => first = max(first, second)
    :mul => first += second
    :sum_below | :sum_through => first += 1
    :pow(exponent) => first *= exponent
    :neg | :add_int(_) | :sub_int(_) | :mul_int(_) | :floor_div(_) | :ceil_div(_) => {}
  }
}
