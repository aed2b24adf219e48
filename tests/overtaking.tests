import big { Nat }
import quasipoly { Formula, Overtaking, PeriodTooLong, Remainders, big_constant, constant, n }
import ./helpers/recipes { Recipe, counted, formula_of }

fn from(size: u64) -> Overtaking { :from(Nat.from_u64(size)) }

fn not_for(period: Size, take behind: List<Size>, take level: List<Size>) -> Overtaking {
  :not_for(Remainders { period, behind, level })
}

test "a tie isn't a win" {
  expect n().pow(2).overtakes(n().mul_int(100)) == from(101)
  expect n().pow(2).add_int(1).overtakes(n().mul_int(100)) == from(100)
  expect n().overtakes(n()) == not_for(1, [], [0])
}

test "a count that's always ahead overtakes from 0" {
  expect constant(1).overtakes(constant(0)) == from(0)
  expect n().add_int(1).overtakes(n().floor_div(3)) == from(0)
  expect n().overtakes(constant(0)) == from(1)
}

test "the slowest remainder sets the size" {
  // Even sizes are ahead from 2 on, and odd ones from 1,001.
  expect n().overtakes(n().floor_mod(2).mul_int(1000)) == from(1000)
}

test "the remainders that disagree are listed" {
  expect n().overtakes(n().pow(2)) == not_for(1, [0], [])
  expect n().ceil_div(2).overtakes(n().floor_div(2)) == not_for(2, [], [0])
  expect n().mul(n().floor_mod(4)).overtakes(n().mul_int(2)) == not_for(4, [0, 1], [2])
}

test "the remainders can be printed" {
  mixed = Remainders { period: 4, behind: [0, 1], level: [2] }
  expect "{mixed}" == "behind if n mod 4 is 0 or 1, and level if n mod 4 is 2"
  expect "{Remainders { period: 1, behind: [0], level: [] }}" == "behind"
}

test "remainders are given for the shortest period that tells them apart" {
  shared = n().floor_div(7)
  expect shared.add(n().floor_mod(2)).overtakes(shared) == not_for(2, [], [0])
}

test "max_period covers the comparison" {
  expect n().floor_div(5).overtakes(n().floor_div(7), max_period: 34) fails PeriodTooLong { .. }
}

test "one far-off tie is found, and a dip between two sizes is ignored" {
  far = Nat.from_u64(10).pow(40)
  offset = n().sub(big_constant(far.to_integer()))
  expect offset.pow(2).overtakes(constant(0)) == :from(far.add(Nat.from_u64(1)))

  // This is negative only between a third and two thirds of the way to the next size.
  between = offset.mul_int(3).sub_int(1).mul(offset.mul_int(3).sub_int(2))
  expect between.overtakes(constant(0)) == from(0)
}

type Roots = List<Int> where 1 <= it.size <= 6

fn with_roots(roots: [Int]) -> Formula {
  var product = constant(1)
  for root in roots { product = product.mul(n().sub_int(root)) }
  product
}

test "a product of factors is positive just past its last root" (roots: Roots) {
  last = roots.max() else panic("there's a root")
  expected = if last < 0 { from(0) } else { from(u64(last) + 1) }
  expect with_roots(roots).overtakes(constant(0)) == expected
}

test "the search looks past later valleys that stay above 0" (roots: Roots, touch: u32) {
  valleys = with_roots(roots).pow(2).add_int(1)
  expect valleys.overtakes(constant(0)) == from(0)
  expect valleys.mul(n().sub_int(touch).pow(2)).overtakes(constant(0)) == from(u64(touch) + 1)
}

test "the answer agrees with counting" (left: Recipe, right: Recipe, handicap: u8) {
  a = formula_of(left)
  b = formula_of(right).add_int(handicap)
  match a.overtakes(b) {
    :from(first) => {
      ours = counted(left, 400)
      theirs = counted(right, 400)
      for size in 0..400 {
        is_ahead = ours[size].compare(theirs[size].add_int(handicap)) > 0
        if Nat.from_u64(u64(size)).compare(first) >= 0 { expect is_ahead }
      }

      if first.checked_sub(Nat.from_u64(1)) is some(before) { expect order(a, b, before) <= 0 }
      for later in 0..100 { expect order(a, b, first.add(Nat.from_u64(u64(later)))) > 0 }
      expect far_orders(a, b, a.sub(b).period()).all(sign => sign > 0)
    }
    :not_for(remainders) => {
      expect remainders.behind.size + remainders.level.size > 0
      var behind = List<Size>(), level = List<Size>()
      for remainder, sign in far_orders(a, b, remainders.period) {
        if sign < 0 { behind.push(remainder) } else if sign == 0 { level.push(remainder) }
      }

      expect remainders.behind == behind and remainders.level == level
    }
  }
}

fn order(a: Formula, b: Formula, size: Nat) -> Int { a.at_big(size).compare(b.at_big(size)) }

// How the counts compare for each remainder, at sizes beyond any number that a recipe can make.
fn far_orders(a: Formula, b: Formula, period: Size) -> List<Int> {
  far = Nat.from_u64(10).pow(80).mul(Nat.from_u64(u64(period)))
  List.filled_by(period, remainder => order(a, b, far.add(Nat.from_u64(u64(remainder)))))
}
