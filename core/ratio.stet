// Polynomials in the size n itself, and not in a part's position. They let a proof compare parts
// that have different periods. Nothing here is compiled.

import ./closure { plus, plus_value, product, product_value }
import ./newton { Natural, choose, entry, value }
import ./signs

// Its value at n is `value(numerator, n) / denominator`. Every polynomial with fractions for its
// coefficients can be written this way.
pub spec data Ratio { numerator: List<Int>, denominator: Int } where denominator > 0

pub spec fn scaled(factor: Int, a: [Int]) -> [Int] {
  claim result.size == a.size

  product([factor], a)
}

pub proof fn scaled_value(factor: Int, a: [Int], q: Int) {
  require q >= 0
  claim value(scaled(factor, a), q) == factor * value(a, q)

  product_value([factor], a, q)
  newton.constant_value([factor], q)
}

// The polynomial in n that has these values at the sizes `stride * q + start`.
pub spec fn stretched(differences: [Int], start: Int, stride: Int) -> Ratio {
  require stride > 0
  claim result.numerator.size == differences.size

  Ratio {
    numerator: stretched_terms(differences, start, stride, differences.size),
    denominator: scale(stride, differences.size),
  }
}

pub proof fn stretched_value(differences: [Int], start: Int, stride: Int, q: Int) {
  require stride > 0, start >= 0, q >= 0

  spec polynomial = stretched(differences, start, stride)
  claim value(polynomial.numerator, stride * q + start)
    == polynomial.denominator * value(differences, q)

  stretched_terms_value(differences, start, stride, differences.size, q)
  newton.newtons_formula(differences, q)
}

// `stride^k * k!`, which clears the fractions from the first terms of Newton's formula.
spec fn scale(stride: Int, k: Int) -> Int {
  decreases k
  claim stride <= 0 or result > 0

  if k <= 0 { 1 } else { stride * k * scale(stride, k - 1) }
}

// `(n - start) * (n - start - stride) * ...`, with k factors.
spec fn falling(start: Int, stride: Int, k: Int) -> [Int] {
  decreases k
  claim result.size == max(k, 0) + 1

  if k <= 0 {
    [1]
  } else {
    product(falling(start, stride, k - 1), [-start - stride * (k - 1), 1])
  }
}

proof fn falling_value(start: Int, stride: Int, k: Int, q: Int) {
  require stride > 0, start >= 0, k >= 0, q >= 0
  decreases k
  claim value(falling(start, stride, k), stride * q + start) == scale(stride, k) * choose(q, k)

  n = stride * q + start
  if k == 0 {
    newton.constant_value([1], n)
  } else {
    falling_value(start, stride, k - 1, q)
    product_value(falling(start, stride, k - 1), [-start - stride * (k - 1), 1], n)
    newton.line_value(-start - stride * (k - 1), n)
    newton.next_choice(q, k - 1)
  }
}

spec fn stretched_terms(differences: [Int], start: Int, stride: Int, count: Int) -> [Int] {
  decreases count
  claim result.size == max(count, 0)

  if count <= 0 { return [] }
  earlier = stretched_terms(differences, start, stride, count - 1)
  term = scaled(entry(differences, count - 1), falling(start, stride, count - 1))
  scaled(stride * count, plus(earlier, term))
}

proof fn stretched_terms_value(differences: [Int], start: Int, stride: Int, count: Int, q: Int) {
  require stride > 0, start >= 0, count >= 0, q >= 0
  decreases count
  claim value(stretched_terms(differences, start, stride, count), stride * q + start)
    == scale(stride, count) * newton.terms(differences, q, count)

  if count > 0 {
    n = stride * q + start
    earlier = stretched_terms(differences, start, stride, count - 1)
    term = scaled(entry(differences, count - 1), falling(start, stride, count - 1))
    stretched_terms_value(differences, start, stride, count - 1, q)
    falling_value(start, stride, count - 1, q)
    scaled_value(entry(differences, count - 1), falling(start, stride, count - 1), n)
    plus_value(earlier, term, n)
    scaled_value(stride * count, plus(earlier, term), n)
  }
}

pub spec fn agree_at(a: Ratio, b: Ratio, n: Int) -> Bool {
  b.denominator * value(a.numerator, n) == a.denominator * value(b.numerator, n)
}

// Two polynomials that agree at endlessly many sizes agree at them all.
pub proof fn agree_everywhere(a: Ratio, b: Ratio, start: Int, stride: Int, n: Int) {
  require stride > 0, start >= 0, n >= 0
  require every q: Natural { agree_at(a, b, stride * q.value + start) }
  claim agree_at(a, b, n)

  prove every q: Natural { value(gap(a, b), stride * q.value + start) == 0 } by {
    gap_value(a, b, stride * q.value + start)
  }

  vanishes(gap(a, b), start, stride, n)
}

spec fn gap(a: Ratio, b: Ratio) -> [Int] {
  plus(scaled(b.denominator, a.numerator), scaled(-a.denominator, b.numerator))
}

proof fn gap_value(a: Ratio, b: Ratio, n: Int) {
  require n >= 0
  claim (value(gap(a, b), n) == 0) == agree_at(a, b, n)

  plus_value(scaled(b.denominator, a.numerator), scaled(-a.denominator, b.numerator), n)
  scaled_value(b.denominator, a.numerator, n)
}

// If the last difference weren't 0, the values would end up with its sign.
proof fn vanishes(a: [Int], start: Int, stride: Int, n: Int) {
  require stride > 0, start >= 0
  require every q: Natural { value(a, stride * q.value + start) == 0 }
  decreases a.size
  claim value(a, n) == 0

  if a.size > 0 {
    far = Natural { value: signs.settling_point(a) }
    signs.final_sign(a, stride * far.value + start)
    shorter = a[..a.size - 1]
    prove every q: Natural { value(shorter, stride * q.value + start) == 0 } by {
      newton.linear(shorter, 1, a, 0, [], stride * q.value + start)
    }

    vanishes(shorter, start, stride, n)
    newton.linear(shorter, 1, a, 0, [], n)
  }
}
