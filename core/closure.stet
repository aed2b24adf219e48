// Products, powers and sections are worked out by fitting a sequence to their first few values.
// These lemmas show that's enough. Each builds, slowly, a list of differences that's right
// everywhere and no longer than the number of values. Nothing here is compiled.

import big
import ./newton { entry, rest, value }

pub spec fn plus(a: [Int], b: [Int]) -> [Int] {
  claim result.size == max(a.size, b.size)
  claim every k in 0..result.size { result[k] == entry(a, k) + entry(b, k) }

  range_list(0, max(a.size, b.size)).map(k => entry(a, k) + entry(b, k))
}

pub proof fn plus_value(a: [Int], b: [Int], q: Int) {
  claim value(plus(a, b), q) == value(a, q) + value(b, q)
}

// The same values, from position `start` on.
pub spec fn shifted(a: [Int], start: Int) -> [Int] {
  decreases start
  claim result.size == a.size

  if start <= 0 { a } else { shifted(plus(a, rest(a)), start - 1) }
}

pub proof fn shifted_value(a: [Int], start: Int, q: Int) {
  require start >= 0, q >= 0
  decreases start
  claim value(shifted(a, start), q) == value(a, q + start)

  if start > 0 {
    shifted_value(plus(a, rest(a)), start - 1, q)
    plus_value(a, rest(a), q + start - 1)
  }
}

// The gaps of a product follow a rule like the one for derivatives.
pub spec fn product(a: [Int], b: [Int]) -> [Int] {
  decreases a.size + b.size
  claim result.size == if a.size == 0 or b.size == 0 { 0 } else { a.size + b.size - 1 }

  if a.size == 0 or b.size == 0 { return [] }
  [a[0] * b[0]] + plus(product(rest(a), shifted(b, 1)), product(a, rest(b)))
}

pub proof fn product_value(a: [Int], b: [Int], q: Int) {
  require q >= 0
  decreases q
  claim value(product(a, b), q) == value(a, q) * value(b, q)

  if a.size > 0 and b.size > 0 and q > 0 {
    product_value(a, b, q - 1)
    product_value(rest(a), shifted(b, 1), q - 1)
    product_value(a, rest(b), q - 1)
    shifted_value(b, 1, q - 1)
    plus_value(product(rest(a), shifted(b, 1)), product(a, rest(b)), q - 1)
    prove rest(product(a, b)) == plus(product(rest(a), shifted(b, 1)), product(a, rest(b)))
    newton.one_step(product(a, b), q - 1)
    newton.one_step(b, q - 1)
  }
}

pub proof fn fits_product(fit: [Int], a: [Int], b: [Int], q: Int) {
  require q >= 0, fit.size <= a.size + b.size - 1
  require every i in 0..a.size + b.size - 1 { value(fit, i) == value(a, i) * value(b, i) }
  claim value(fit, q) == value(a, q) * value(b, q)

  prove every i in 0..a.size + b.size - 1 { value(fit, i) == value(product(a, b), i) } by {
    product_value(a, b, i)
  }

  newton.settled(fit, product(a, b), a.size + b.size - 1, q)
}

spec fn power(a: [Int], exponent: Int) -> [Int] {
  decreases exponent

  if exponent <= 0 { [1] } else { product(a, power(a, exponent - 1)) }
}

proof fn power_value(a: [Int], exponent: Int, q: Int) {
  require q >= 0, exponent >= 0
  decreases exponent
  claim value(power(a, exponent), q) == big.power(value(a, q), exponent)
  claim power(a, exponent).size <= max(a.size - 1, 0) * exponent + 1

  if exponent == 0 {
    newton.constant_value([1], q)
  } else {
    power_value(a, exponent - 1, q)
    product_value(a, power(a, exponent - 1), q)
  }
}

pub proof fn fits_power(fit: [Int], a: [Int], exponent: Int, count: Int, q: Int) {
  require q >= 0, exponent >= 0, count == max(a.size - 1, 0) * exponent + 1, fit.size <= count
  require every i in 0..count { value(fit, i) == big.power(value(a, i), exponent) }
  claim value(fit, q) == big.power(value(a, q), exponent)

  prove every i in 0..count { value(fit, i) == value(power(a, exponent), i) } by {
    power_value(a, exponent, i)
  }

  power_value(a, exponent, q)
  newton.settled(fit, power(a, exponent), count, q)
}

// How much the values change over `stride` positions.
pub spec fn leaps(a: [Int], stride: Int) -> [Int] {
  decreases stride
  claim result.size <= rest(a).size

  if stride <= 0 { [] } else { plus(leaps(a, stride - 1), shifted(rest(a), stride - 1)) }
}

pub proof fn leaps_value(a: [Int], stride: Int, q: Int) {
  require stride >= 0, q >= 0
  decreases stride
  claim value(leaps(a, stride), q) == value(a, q + stride) - value(a, q)

  if stride > 0 {
    leaps_value(a, stride - 1, q)
    plus_value(leaps(a, stride - 1), shifted(rest(a), stride - 1), q)
    shifted_value(rest(a), stride - 1, q)
  }
}

// The values at the multiples of `stride`.
spec fn strided(a: [Int], stride: Int) -> [Int] {
  decreases a.size
  claim result.size <= a.size

  if a.size == 0 { [] } else { [a[0]] + strided(leaps(a, stride), stride) }
}

proof fn strided_value(a: [Int], stride: Int, q: Int) {
  require stride >= 0, q >= 0
  decreases q
  claim value(strided(a, stride), q) == value(a, stride * q)

  if a.size > 0 and q > 0 {
    strided_value(a, stride, q - 1)
    strided_value(leaps(a, stride), stride, q - 1)
    leaps_value(a, stride, stride * (q - 1))
  }
}

pub spec fn section(a: [Int], start: Int, stride: Int) -> [Int] {
  claim result.size <= a.size

  strided(shifted(a, start), stride)
}

pub proof fn section_value(a: [Int], start: Int, stride: Int, q: Int) {
  require start >= 0, stride >= 0, q >= 0
  claim value(section(a, start, stride), q) == value(a, stride * q + start)

  strided_value(shifted(a, start), stride, q)
}

pub proof fn fits_section(fit: [Int], a: [Int], start: Int, stride: Int, q: Int) {
  require start >= 0, stride >= 0, q >= 0, fit.size <= a.size
  require every i in 0..a.size { value(fit, i) == value(a, stride * i + start) }
  claim value(fit, q) == value(a, stride * q + start)

  prove every i in 0..a.size { value(fit, i) == value(section(a, start, stride), i) } by {
    section_value(a, start, stride, i)
  }

  newton.settled(fit, section(a, start, stride), a.size, q)
}
