// What a list of coefficients means, and the facts about that which the code relies on. Nothing
// here is compiled, and its numbers have no limit.

import ./newton { Natural, choose, entry, terms }

// The total, with each coefficient multiplied by its power of n.
pub spec fn total(coefficients: [Int], n: Int) -> Int {
  decreases coefficients.size

  if coefficients.size == 0 { 0 } else { coefficients[0] + n * total(coefficients[1..], n) }
}

// The coefficients of `(n - root) * factor + constant`.
pub spec fn is_product(product: [Int], factor: [Int], root: Int, constant: Int) -> Bool {
  product.size == factor.size + 1 and every k in 0..product.size {
    product[k] == (if k == 0 { constant } else { factor[k - 1] }) - entry(factor, k) * root
  }
}

pub proof fn product_total(product: [Int], factor: [Int], root: Int, constant: Int, n: Int) {
  require is_product(product, factor, root, constant)
  decreases factor.size
  claim total(product, n) == (n - root) * total(factor, n) + constant

  if factor.size > 0 { product_total(product[1..], factor[1..], root, factor[0], n) }
}

// Scaling and adding coefficients does the same to the totals.
pub proof fn linear(sum: [Int], x: Int, a: [Int], y: Int, b: [Int], n: Int) {
  require every k in 0..max(sum.size, max(a.size, b.size)) {
    entry(sum, k) == x * entry(a, k) + y * entry(b, k)
  }

  decreases sum.size + a.size + b.size
  claim total(sum, n) == x * total(a, n) + y * total(b, n)

  if sum.size + a.size + b.size > 0 {
    linear(newton.rest(sum), x, newton.rest(a), y, newton.rest(b), n)
  }
}

// The fraction is what's nested in Newton's formula from difference k on.
pub spec fn is_nested(
  numerator: Int,
  denominator: Int,
  differences: [Int],
  k: Int,
  q: Int,
) -> Bool {
  numerator * choose(q, k)
    == denominator * (terms(differences, q, differences.size) - terms(differences, q, k))
}

pub proof fn nests_further(
  numerator: Int,
  denominator: Int,
  differences: [Int],
  k: Int,
  period: Int,
  q: Int,
) {
  require 0 <= k < differences.size,
    q >= 0,
    is_nested(numerator, denominator, differences, k + 1, q)

  spec wider = denominator * period * (k + 1)
  claim is_nested(period * (q - k) * numerator + differences[k] * wider, wider, differences, k, q)

  newton.next_choice(q, k)
}

// A polynomial that's 0 at endlessly many sizes has only zeros for its coefficients. The first is a
// multiple of each of those sizes, and the rest follow in the same way.
pub proof fn vanishes(coefficients: [Int], start: Int, stride: Int) {
  require start > 0, stride > 0
  require every q: Natural { total(coefficients, stride * q.value + start) == 0 }
  decreases coefficients.size
  claim every k in 0..coefficients.size { coefficients[k] == 0 }

  if coefficients.size > 0 {
    far = Natural { value: max(coefficients[0], -coefficients[0]) }
    n = stride * far.value + start
    prove n > far.value and coefficients[0] + n * total(coefficients[1..], n) == 0
    prove coefficients[0] == 0

    vanishes(coefficients[1..], start, stride)
  }
}

// If two polynomials keep one proportion at endlessly many sizes, so do their coefficients.
pub proof fn in_proportion(x: Int, a: [Int], y: Int, b: [Int], start: Int, stride: Int) {
  require start >= 0, stride > 0
  require every q: Natural {
    x * total(a, stride * q.value + start) == y * total(b, stride * q.value + start)
  }

  claim every k in 0..max(a.size, b.size) { x * entry(a, k) == y * entry(b, k) }

  gap = range_list(0, max(a.size, b.size)).map(k => x * entry(a, k) - y * entry(b, k))
  prove every q: Natural { total(gap, stride * q.value + (start + stride)) == 0 } by {
    next = Natural { value: q.value + 1 }
    linear(gap, x, a, -y, b, stride * next.value + start)
  }

  vanishes(gap, start + stride, stride)
}
