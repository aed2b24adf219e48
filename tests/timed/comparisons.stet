// Checks the answers and the times of some large comparisons, for test/comparing_costs.sh.
// tests/costs.tests counts the steps of smaller ones, which doesn't depend on the machine.

import big { Integer }
import quasipoly { Formula, NegativeSize, OnlyFrom, constant, n }
import tasks
import /test/helpers/wrong { Wrong }

fn check<E: Copy>(what: Str, limit: Duration, is_right: concurrent fn() -> Bool fails E) {
  Console.print(what)
  if not tasks.isolated(limits: tasks.Limits { cpu: :total(limit) }, is_right) {
    fail Wrong { what }
  }
}

fn is_only_from<E>(
  size: Integer,
  formula: Formula,
  call: fn() -> Formula fails OnlyFrom | E,
) -> Bool {
  _ = call() catch OnlyFrom(only) {
    return only.size == size.magnitude and only.formula == formula
  }

  false
}

fn is_first_negative(inner: Formula, size: Int, value: Str) -> Bool {
  _ = n().at_formula(inner) catch NegativeSize(refusal) {
    return refusal.size.to_u64() == u64(size) and "{refusal.value}" == value
  }

  false
}

fn power(base: Int, exponent: Size) -> Integer { Integer.from_int(base).pow(exponent) }

fn check_far_crossings() {
  tiles = n().ceil_div(1_000_000)
  cube = tiles.pow(3)
  check("a cube", 20s, () => {
    cube.overtakes(n().pow(2)) == :from(power(10, 18).add_int(1).magnitude)
  })

  fourth = tiles.pow(4)
  check("a fourth power", 20s, () => {
    fourth.overtakes(n().pow(3)) == :from(power(10, 24).add_int(1).magnitude)
  })

  check("a fourth power's max", 30s, () => {
    is_only_from(power(10, 24).sub_int(999_999), fourth, () => fourth.max(n().pow(3)))
  })
}

fn check_many_crossings() {
  zero = constant(0)
  var product = constant(1)
  for k in 1..=12 {
    product = product.mul(n().floor_div(100_000).sub_int(1000 * k))
  }

  last = Integer.from_int(1_200_000_000)
  check("a product", 30s, () => product.overtakes(zero) == :from(last.add_int(100_000).magnitude))
  check("a product's max", 30s, () => is_only_from(last, product, () => product.max(zero)))
  check("a product's min", 30s, () => is_only_from(last, zero, () => product.min(zero)))
  check("a product as a size", 30s, () => {
    is_first_negative(product, 100_100_000, "-39796406972763906393102200609668075065999")
  })
}

fn check_high_degree() {
  a = n().pow(300)
  b = n().pow(299).mul_int(1_000_000)
  million = power(10, 6)
  check("a high power", 2s, () => a.overtakes(b) == :from(million.add_int(1).magnitude))
  check("a high power's max", 2s, () => is_only_from(million, a, () => a.max(b)))
  check("a high power as a bound", 2s, () => {
    is_only_from(million, a.sub(b), () => constant(1).sum_range(b, a))
  })

  check("a high power as a size", 2s, () => is_first_negative(a.sub(b), 1, "-999999"))
}

fn check_at_the_limit() {
  fourth = n().ceil_div(4_194_304).pow(4)
  check("a fourth power at the default limit", 80s, () => {
    fourth.overtakes(n().pow(3)) == :from(power(2, 88).add_int(1).magnitude)
  })
}

fn main() {
  check_far_crossings()
  check_many_crossings()
  check_high_degree()
  check_at_the_limit()
}
