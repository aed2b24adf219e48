// One sequence is taken at another's values by fitting a sequence to the first few answers. As in
// closure.stet, these lemmas show that's enough. Nothing here is compiled.

import ./closure { plus, plus_value, product, product_value }
import ./factors { divides }
import ./leftovers
import ./newton { Natural, choose, entry, terms, value }
import ./ratio { scaled, scaled_value }

// The ways to choose k things out of each value.
spec fn chosen(inner: [Int], k: Int) -> [Int] {
  decreases k
  claim 1 <= result.size <= max(inner.size - 1, 0) * max(k, 0) + 1

  if k <= 0 { return [1] }
  product(chosen(inner, k - 1), plus(inner, [1 - k])).map(difference => difference.floor_div(k))
}

proof fn chosen_value(inner: [Int], k: Int) {
  require k >= 0
  decreases k
  claim every q: Natural {
    value(chosen(inner, k), q.value) == choose(value(inner, q.value), k)
  }

  if k == 0 {
    prove every q: Natural { value([1], q.value) == 1 } by { newton.constant_value([1], q.value) }
  } else {
    chosen_value(inner, k - 1)
    multiples = product(chosen(inner, k - 1), plus(inner, [1 - k]))
    prove every q: Natural {
      value(multiples, q.value) == k * choose(value(inner, q.value), k)
    } by {
      product_value(chosen(inner, k - 1), plus(inner, [1 - k]), q.value)
      plus_value(inner, [1 - k], q.value)
      newton.next_choice(value(inner, q.value), k - 1)
    }

    prove every j in 1..multiples.size { divides(k, multiples[j]) } by {
      leftovers.divides_entry(multiples, k, j)
    }

    prove every q: Natural {
      value(chosen(inner, k), q.value) == choose(value(inner, q.value), k)
    } by {
      newton.divided(chosen(inner, k), multiples, k, q.value)
      newton.quotient_is_unique(value(multiples, q.value), k, choose(value(inner, q.value), k), 0)
    }
  }
}

// The first terms of Newton's formula, at each of the inner values.
spec fn composed(outer: [Int], inner: [Int], count: Int) -> [Int] {
  decreases count
  claim result.size <= max(inner.size - 1, 0) * max(count - 1, 0) + 1

  if count <= 0 { return [] }
  plus(composed(outer, inner, count - 1), scaled(entry(outer, count - 1), chosen(inner, count - 1)))
}

proof fn composed_value(outer: [Int], inner: [Int], count: Int, q: Int) {
  require q >= 0
  decreases count
  claim value(composed(outer, inner, count), q) == terms(outer, value(inner, q), count)

  if count > 0 {
    position = Natural { value: q }
    term = scaled(entry(outer, count - 1), chosen(inner, count - 1))
    composed_value(outer, inner, count - 1, q)
    chosen_value(inner, count - 1)
    scaled_value(entry(outer, count - 1), chosen(inner, count - 1), position.value)
    plus_value(composed(outer, inner, count - 1), term, q)
  }
}

// The inner values that the fit is made from may be negative.
pub proof fn fits(fit: [Int], outer: [Int], inner: [Int], count: Int, q: Int) {
  require q >= 0, count == max(outer.size - 1, 0) * max(inner.size - 1, 0) + 1, fit.size <= count
  require every i in 0..count { value(fit, i) == terms(outer, value(inner, i), outer.size) }
  claim if value(inner, q) >= 0 { value(fit, q) == value(outer, value(inner, q)) }

  prove every i in 0..count {
    value(fit, i) == value(composed(outer, inner, outer.size), i)
  } by {
    composed_value(outer, inner, outer.size, i)
  }

  newton.settled(fit, composed(outer, inner, outer.size), count, q)

  // That's Newton's formula at the inner value, which is the outer value unless it's negative.
  composed_value(outer, inner, outer.size, q)
  if value(inner, q) >= 0 { newton.newtons_formula(outer, value(inner, q)) }
}
