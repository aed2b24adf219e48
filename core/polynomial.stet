// A part written out in powers of n, as people read it. No count is worked out from this form.

part lemmas/polynomial

import big { Integer }
import ./factors { divides }
import ./newton { Natural, exact }
import ./powers
import ./sequence { Sequence, divide }

// A polynomial in n over one denominator, in lowest terms, so the same polynomial is always equal.
pub data Polynomial {
  // Item k multiplies n^k. The last isn't 0, so the polynomial 0 has none.
  coefficients: List<Integer>,
  // It's positive.
  denominator: Integer,
}

// For claims: with this for n, the polynomial comes to exactly this count.
pub spec fn Polynomial.gives(self, n: Int, count: Int) -> Bool {
  @denominator.value() > 0 and powers.total(exact(@coefficients), n) == count * @denominator.value()
}

// For claims: it has no needless coefficient, and no factor could be canceled.
pub spec fn Polynomial.is_in_lowest_terms(self) -> Bool {
  @denominator.value() > 0 and ends_nonzero(@coefficients) and every factor: Natural {
    factor.value <= 1 or not divides_all(factor.value, @coefficients, @denominator)
  }
}

spec fn ends_nonzero(coefficients: [Integer]) -> Bool {
  coefficients.size == 0 or coefficients[coefficients.size - 1].value() != 0
}

// Writes out the sequence whose position is `(n - remainder) / period`.
//
// With the position q, Newton's formula nests as d0 + q/1 * (d1 + (q - 1)/2 * (d2 + ...)), and this
// multiplies that out from the inside.
pub fn of_part(sequence: Sequence, remainder: Size, period: Size) -> Polynomial {
  proved require period > 0
  claim result.is_in_lowest_terms()
  claim every q: Natural {
    result.gives(period * q.value + remainder, sequence.value(q.value))
  }

  spec differences = exact(sequence.differences)
  var coefficients = List<Integer>(), denominator = Integer.from_int(1)
  for k, difference in reverse sequence.differences {
    invariant denominator.value() > 0
    invariant coefficients.size == differences.size - k and ends_nonzero(coefficients)
    invariant every q: Natural {
      powers.is_nested(
        powers.total(exact(coefficients), period * q.value + remainder),
        denominator.value(),
        differences,
        k,
        q.value,
      )
    }

    spec inner = exact(coefficients)
    spec inner_denominator = denominator.value()
    denominator = denominator.mul_int(period).mul_int(k + 1)
    root = Integer.from_int(period).mul_int(k).add_int(remainder)
    multiply_and_add(edit coefficients, root, difference.mul(denominator))
    prove every q: Natural {
      powers.is_nested(
        powers.total(exact(coefficients), period * q.value + remainder),
        denominator.value(),
        differences,
        k,
        q.value,
      )
    } by {
      n = period * q.value + remainder
      powers.product_total(
        exact(coefficients),
        inner,
        root.value(),
        difference.value() * denominator.value(),
        n,
      )
      powers.nests_further(
        powers.total(inner, n),
        inner_denominator,
        differences,
        k,
        period,
        q.value,
      )
    }
  }

  prove every q: Natural {
    powers.total(exact(coefficients), period * q.value + remainder)
      == sequence.value(q.value) * denominator.value()
  } by {
    newton.newtons_formula(differences, q.value)
  }

  in_lowest_terms(coefficients, denominator)
}

// Multiplies by `n - root`, and then adds a constant.
fn multiply_and_add(edit coefficients: List<Integer>, root: Integer, take constant: Integer) {
  claim powers.is_product(
    exact(coefficients),
    exact(old coefficients),
    root.value(),
    (old constant).value(),
  )

  coefficients.insert(0, constant)
  spec raised = coefficients
  for k in 1..coefficients.size {
    invariant every i in 0..k - 1 {
      coefficients[i].value() == raised[i].value() - raised[i + 1].value() * root.value()
    }

    coefficients[k - 1] = coefficients[k - 1].sub(coefficients[k].mul(root))
  }
}

fn in_lowest_terms(coefficients: [Integer], denominator: Integer) -> Polynomial {
  proved require denominator.value() > 0 and ends_nonzero(coefficients)
  claim result.is_in_lowest_terms()
  claim every n: Natural {
    powers.total(exact(result.coefficients), n.value) * denominator.value()
      == powers.total(exact(coefficients), n.value) * result.denominator.value()
  }

  common = common_factor(coefficients, denominator)
  reduced = Polynomial {
    coefficients: coefficients.map(coefficient => divide(coefficient, common).quotient),
    denominator: divide(denominator, common).quotient,
  }

  // Every division is exact. Saying so keeps the next step quick.
  prove every k in 0..coefficients.size {
    coefficients[k].value() == common.value() * reduced.coefficients[k].value()
  }

  prove every n: Natural {
    powers.total(exact(coefficients), n.value)
      == common.value() * powers.total(exact(reduced.coefficients), n.value)
  } by {
    powers.linear(exact(coefficients), common.value(), exact(reduced.coefficients), 0, [], n.value)
  }

  prove every factor: Natural {
    if factor.value > 1 {
      not divides_all(factor.value, reduced.coefficients, reduced.denominator)
    }
  } by {
    if divides_all(factor.value, reduced.coefficients, reduced.denominator) {
      larger = Natural { value: factor.value * common.value() }
      prove every k in 0..coefficients.size { divides(larger.value, coefficients[k].value()) }

      factors.no_larger(larger.value, common.value())
    }
  }

  reduced
}

spec fn divides_all(factor: Int, coefficients: [Integer], denominator: Integer) -> Bool {
  divides(factor, denominator.value())
    and every coefficient in coefficients { divides(factor, coefficient.value()) }
}

// Returns the greatest one.
fn common_factor(coefficients: [Integer], denominator: Integer) -> Integer {
  proved require denominator.value() > 0
  claim result.value() > 0 and divides_all(result.value(), coefficients, denominator)
  claim every factor: Natural {
    if divides_all(factor.value, coefficients, denominator) {
      divides(factor.value, result.value())
    }
  }

  var common = denominator
  for coefficient in coefficients {
    invariant every factor: Natural {
      if divides_all(factor.value, coefficients, denominator) {
        divides(factor.value, common.value())
      }
    }

    spec before = common.value()
    common = factors.gcd(coefficient.magnitude, common.magnitude)
    proof factors.divides_both(coefficient.magnitude.value(), before)
    proof factors.chain(common.value(), before, denominator.value())
    prove every factor: Natural {
      if divides_all(factor.value, coefficients, denominator) {
        divides(factor.value, common.value())
      }
    } by {
      factors.divides_greatest(factor.value, coefficient.magnitude.value(), before, 1)
    }
  }

  common
}

// As in "(2n^2 - n + 3)/4".
pub Polynomial is Shown {
  fn text(self) -> Text {
    var sum = "", terms = 0
    for power, coefficient in reverse @coefficients {
      if coefficient.is_zero() { continue }
      sum.add(sign_text(terms == 0, coefficient.negative))
      sum.add(term_text(coefficient.magnitude, power))
      terms += 1
    }

    if terms == 0 { return "0" }
    if @denominator == Integer.from_int(1) { return sum }
    if terms == 1 { "{sum}/{@denominator}" } else { "({sum})/{@denominator}" }
  }
}

table sign_text(is_first: Bool, is_negative: Bool) -> Str {
  true  | false => ""
  true  | true  => "-"
  false | false => " + "
  false | true  => " - "
}

fn term_text(coefficient: big.Nat, power: Size) -> Text {
  if power == 0 { return "{coefficient}" }
  variable: Text = if power == 1 { "n" } else { "n^{power}" }
  if coefficient.to_u64() == 1 { variable } else { "{coefficient}{variable}" }
}
