// Works out counts from what a formula shows, which is its polynomials or its text.

import big { Integer }
import quasipoly { Formula }

// Checks the polynomials against some counts, which start at size 0.
pub fn expect_cases_give(formula: Formula, counts: [Integer]) {
  cases = formula.cases()
  period = formula.period()
  expect cases.flat_map(case => case.remainders).sorted() == List.filled_by(period, i => i)

  for case in cases {
    for remainder in case.remainders {
      for size in remainder..counts.size by period {
        var numerator = Integer.from_int(0)
        for power, coefficient in case.polynomial.coefficients {
          numerator = numerator.add(coefficient.mul(Integer.from_int(size).pow(power)))
        }

        expect numerator == counts[size].mul(case.polynomial.denominator)
        expect formula.polynomial_for(size) == case.polynomial
      }
    }
  }
}

fn number(text: Str) -> Integer {
  Integer.parse_decimal(text) else panic("not a number: {text}")
}

fn size_in(text: Str) -> Size { text.to_int() else panic("not a size: {text}") }

// As in "3", "n" or "2n^3".
fn term_at(term: Str, size: Integer) -> Integer {
  (digits, after_n) = term.cut('n')
  power = after_n else return number(digits)
  coefficient = if digits.is_empty() { Integer.from_int(1) } else { number(digits) }
  coefficient.mul(size.pow(if power.strip_prefix("^") is some(k) { size_in(k) } else { 1 }))
}

// As in "-n + 1" or "(2n^2 - n + 3)/4". The division has to come out even.
fn polynomial_at(text: Str, size: Integer) -> Integer {
  (numerator, denominator) = text.cut('/')
  is_bracketed = numerator.starts_with("(") and numerator.ends_with(")")
  expect is_bracketed == (denominator is not none and numerator.contains(" "))

  var total = Integer.from_int(0)
  for term in numerator.trim_chars(brackets).replace(" - ", " + -").split_text(" + ") {
    value = term_at(term.trim_prefix("-"), size)
    total = if term.starts_with("-") { total.sub(value) } else { total.add(value) }
  }

  division = total.div_rem_floor(number(denominator else "1")) else panic("divided by 0")
  expect division.remainder.is_zero()
  division.quotient
}

const brackets = ascii_set("()")

// The sizes below `limit` that meet a condition such as "12 is 1, 5 or 7".
fn sizes_meeting(condition: Str, limit: Size) -> List<Size> {
  (period, listed) = condition.cut_text(" is ")
  var sizes = List<Size>()
  for remainder in (listed else panic("no remainders")).replace(" or ", ", ").split_text(", ") {
    for size in size_in(remainder)..limit by size_in(period) { sizes.push(size) }
  }

  sizes
}

// The counts start at size 0, and each size has to be on just one line.
pub fn expect_text_gives(text: Str, counts: [Integer]) {
  var lines_for = List.filled(counts.size, 0)
  for line in text.lines() {
    (polynomial, condition) = line.cut_text(" if n mod ")
    for size in sizes_meeting(condition else "1 is 0", counts.size) {
      expect polynomial_at(polynomial, Integer.from_int(size)) == counts[size]
      lines_for[size] += 1
    }
  }

  expect lines_for.all(lines => lines == 1)
}
