// Steps for the proofs about polynomial.stet.

part of polynomial

// There's only one way to write a polynomial in lowest terms.
pub proof fn lowest_terms_are_unique(a: Polynomial, b: Polynomial, start: Int, stride: Int) {
  require start >= 0, stride > 0, a.is_in_lowest_terms(), b.is_in_lowest_terms()
  require every q: Natural {
    b.denominator.value() * powers.total(exact(a.coefficients), stride * q.value + start)
      == a.denominator.value() * powers.total(exact(b.coefficients), stride * q.value + start)
  }

  claim a == b

  powers.in_proportion(
    b.denominator.value(),
    exact(a.coefficients),
    a.denominator.value(),
    exact(b.coefficients),
    start,
    stride,
  )
  has_least_denominator(a, exact(b.coefficients), b.denominator.value())
  has_least_denominator(b, exact(a.coefficients), a.denominator.value())
  a.denominator.equals_by_value(b.denominator)
  prove every k in 0..max(a.coefficients.size, b.coefficients.size) {
    newton.entry(exact(a.coefficients), k) == newton.entry(exact(b.coefficients), k)
  }

  prove every k in 0..a.coefficients.size { a.coefficients[k] == b.coefficients[k] } by {
    a.coefficients[k].equals_by_value(b.coefficients[k])
  }
}

// Whatever its denominator doesn't share with the other one would divide every coefficient.
proof fn has_least_denominator(lowest: Polynomial, coefficients: [Int], denominator: Int) {
  spec own = lowest.denominator.value()

  require lowest.is_in_lowest_terms(), denominator > 0
  require every k in 0..lowest.coefficients.size {
    denominator * newton.entry(exact(lowest.coefficients), k) == own * newton.entry(coefficients, k)
  }

  claim own <= denominator

  common = factors.euclid(own, denominator)
  factors.divides_both(own, denominator)
  unshared = Natural { value: own / common }
  prove every k in 0..lowest.coefficients.size {
    divides(unshared.value, lowest.coefficients[k].value())
  } by {
    prove denominator * lowest.coefficients[k].value() == own * newton.entry(coefficients, k)
    factors.full_circle(own, denominator, lowest.coefficients[k].value())
  }
}
