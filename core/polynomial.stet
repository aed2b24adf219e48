// A part written out in powers of n, as people read it. No count is worked out from this form.

import big { Integer }
import ./sequence { Sequence, divide }

// A polynomial in n over one denominator, in lowest terms, so the same polynomial is always equal.
pub data Polynomial {
  // Item k multiplies n^k. The last isn't 0, so the polynomial 0 has none.
  coefficients: List<Integer>,
  // It's positive.
  denominator: Integer,
}

// Writes out the sequence whose position is `(n - remainder) / period`.
//
// With the position q, Newton's formula nests as d0 + q/1 * (d1 + (q - 1)/2 * (d2 + ...)), and this
// multiplies that out from the inside.
pub fn of_part(sequence: Sequence, remainder: Size, period: Size) -> Polynomial {
  var coefficients = List<Integer>(), denominator = Integer.from_int(1)
  for k, difference in reverse sequence.differences {
    denominator = denominator.mul_int(period).mul_int(k + 1)
    root = Integer.from_int(period).mul_int(k).add_int(remainder)
    multiply_and_add(edit coefficients, root, difference.mul(denominator))
  }

  in_lowest_terms(coefficients, denominator)
}

// Multiplies by `n - root`, and then adds a constant.
fn multiply_and_add(edit coefficients: List<Integer>, root: Integer, take constant: Integer) {
  coefficients.insert(0, constant)
  for k in 1..coefficients.size {
    coefficients[k - 1] = coefficients[k - 1].sub(coefficients[k].mul(root))
  }
}

fn in_lowest_terms(coefficients: [Integer], denominator: Integer) -> Polynomial {
  var common = denominator
  for coefficient in coefficients {
    common = common.magnitude.gcd(coefficient.magnitude).to_integer()
  }

  Polynomial {
    coefficients: coefficients.map(coefficient => divide(coefficient, common).quotient),
    denominator: divide(denominator, common).quotient,
  }
}

// As in "(2n^2 - n + 3)/4".
pub Polynomial is Shown {
  fn text(self) -> Text {
    var sum = "", terms = 0
    for power, coefficient in reverse @coefficients {
      if coefficient.is_zero() { continue }
      sum.add(sign_text(terms == 0, coefficient.negative))
      sum.add(term_text(coefficient.magnitude, power))
      terms += 1
    }

    if terms == 0 { return "0" }
    if @denominator == Integer.from_int(1) { return sum }
    if terms == 1 { "{sum}/{@denominator}" } else { "({sum})/{@denominator}" }
  }
}

table sign_text(is_first: Bool, is_negative: Bool) -> Str {
  true  | false => ""
  true  | true  => "-"
  false | false => " + "
  false | true  => " - "
}

fn term_text(coefficient: big.Nat, power: Size) -> Text {
  if power == 0 { return "{coefficient}" }
  variable: Text = if power == 1 { "n" } else { "n^{power}" }
  if coefficient.to_u64() == 1 { variable } else { "{coefficient}{variable}" }
}
