// Greatest common divisors, and the facts about multiples that the proofs rely on.

import big { Integer, Nat }

pub spec fn divides(factor: Int, number: Int) -> Bool { factor != 0 and number % factor == 0 }

// The greatest common divisor, by Euclid's algorithm.
pub spec fn euclid(a: Int, b: Int) -> Int {
  require a >= 0, b >= 0
  decreases b
  claim result >= 0 and (result == 0) == (a == 0 and b == 0)

  if b == 0 { a } else { euclid(b, a % b) }
}

// Nothing is proved about `Nat.gcd`, so this stands in for it.
pub fn gcd(a: Nat, b: Nat) -> Integer {
  claim result.value() == euclid(a.value(), b.value())

  if as_int(a) is some(x) and as_int(b) is some(y) { return small_gcd(x, y) }
  first = a.div_rem(b) else return a.to_integer()
  if as_int(b) is some(x) and as_int(first.remainder) is some(y) { return small_gcd(x, y) }

  var larger = copy b, smaller = first.remainder
  while larger.div_rem(smaller) is some(division) {
    invariant euclid(larger.value(), smaller.value()) == euclid(a.value(), b.value())
    decreases smaller.value()

    (larger, smaller) = (smaller, division.remainder)
  }

  larger.to_integer()
}

// Most numbers are this small after at most one step, and Ints are much quicker to divide.
fn small_gcd(a: Int, b: Int) -> Integer {
  require a >= 0, b >= 0
  claim result.value() == euclid(a, b) by { is_euclid(a, b) }

  Integer.from_int(a.gcd(b))
}

fn as_int(number: Nat) -> Int? { Int.of(try number.to_u64()) }

pub proof fn ignores_signs(factor: Int, number: Int, times: Int) {
  require divides(factor, number * times)
  claim divides(max(factor, -factor), max(number, -number) * times)
}

pub proof fn multiplied(factor: Int, number: Int, times: Int) {
  require divides(factor, number), times != 0
  claim divides(factor * times, number * times)
}

pub proof fn chain(a: Int, b: Int, c: Int) {
  require divides(a, b), divides(b, c)
  claim divides(a, c)
}

pub proof fn no_larger(factor: Int, number: Int) {
  require divides(factor, number), number > 0
  claim factor <= number
}

pub proof fn divides_both(a: Int, b: Int) {
  require a >= 0, b >= 0, a + b > 0
  decreases b
  claim divides(euclid(a, b), a) and divides(euclid(a, b), b)

  if b > 0 { divides_both(b, a % b) }
}

// With `times` as 1, this says that every common divisor divides the greatest.
pub proof fn divides_greatest(factor: Int, a: Int, b: Int, times: Int) {
  require a >= 0, b >= 0, divides(factor, a * times), divides(factor, b * times)
  decreases b
  claim divides(factor, euclid(a, b) * times)

  if b > 0 { divides_greatest(factor, b, a % b, times) }
}

// Steps of b come full circle on a only after a multiple of `a / euclid(a, b)` of them.
pub proof fn full_circle(a: Int, b: Int, steps: Int) {
  require a > 0, b >= 0, divides(a, b * steps)
  claim divides(a / euclid(a, b), steps)

  common = euclid(a, b)
  divides_both(a, b)
  divides_greatest(a, a, b, steps)
  turns = common * steps / a
  prove common * steps == common * (a / common * turns)
}

// That's more than one step, unless b is a multiple of a.
pub proof fn takes_several_steps(a: Int, b: Int) {
  require a > 0, b >= 0, not divides(a, b)
  claim a / euclid(a, b) >= 2

  divides_both(a, b)
}

pub proof fn is_euclid(a: Int, b: Int) {
  require 0 <= a <= Int.max_value(), 0 <= b <= Int.max_value()
  claim a.gcd(b) == euclid(a, b)

  if a + b > 0 { divides_both(a, b) }
}

pub spec fn least_multiple(a: Int, b: Int) -> Int {
  require a > 0, b > 0

  a / euclid(a, b) * b
}

pub proof fn is_least_multiple(a: Int, b: Int) {
  require a > 0, b > 0

  spec least = least_multiple(a, b)
  claim least > 0 and divides(a, least) and divides(b, least)
  claim every smaller in 1..least { not (divides(a, smaller) and divides(b, smaller)) } by {
    if divides(a, smaller) and divides(b, smaller) { least_divides(a, b, smaller) }
  }

  divides_both(a, b)
}

// Every common multiple is a multiple of the least one.
pub proof fn least_divides(a: Int, b: Int, multiple: Int) {
  require a > 0, b > 0, divides(a, multiple), divides(b, multiple)
  claim divides(least_multiple(a, b), multiple)

  steps = multiple / b
  full_circle(a, b, steps)
}
