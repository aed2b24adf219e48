// What a list of differences means, and the facts about that which the code relies on. Nothing here
// is compiled, and its numbers have no limit.

import big { Integer }

// Any whole number from 0 up. `every x: Int` would stop at 64 bits.
pub spec data Natural { value: Int } where value >= 0

pub spec fn exact(numbers: [Integer]) -> [Int] { numbers.map(number => number.value()) }

// The value at position q. It starts as the first difference, and the rest describe its gaps.
pub spec fn value(differences: [Int], q: Int) -> Int {
  decreases q

  if differences.size == 0 { return 0 }
  if q <= 0 { return differences[0] }
  value(differences, q - 1) + value(differences[1..], q - 1)
}

// The differences go on as zeros after the list ends.
pub spec fn entry(differences: [Int], k: Int) -> Int {
  if 0 <= k < differences.size { differences[k] } else { 0 }
}

pub spec fn rest(differences: [Int]) -> [Int] {
  claim result.size == max(differences.size - 1, 0)

  if differences.size == 0 { differences } else { differences[1..] }
}

pub proof fn one_step(differences: [Int], q: Int) {
  require q >= 0
  claim value(differences, q + 1) == value(differences, q) + value(rest(differences), q)
}

pub proof fn constant_value(differences: [Int], q: Int) {
  require differences.size <= 1
  decreases q
  claim value(differences, q) == entry(differences, 0)

  if q > 0 { constant_value(differences, q - 1) }
}

pub proof fn line_value(first: Int, q: Int) {
  require q >= 0
  decreases q
  claim value([first, 1], q) == first + q

  if q > 0 {
    line_value(first, q - 1)
    constant_value(rest([first, 1]), q - 1)
  }
}

// Scaling and adding differences does the same to the values.
pub proof fn linear(total: [Int], x: Int, a: [Int], y: Int, b: [Int], q: Int) {
  require every k in 0..max(total.size, max(a.size, b.size)) {
    entry(total, k) == x * entry(a, k) + y * entry(b, k)
  }

  decreases q
  claim value(total, q) == x * value(a, q) + y * value(b, q)

  if q > 0 {
    linear(total, x, a, y, b, q - 1)

    linear(rest(total), x, rest(a), y, rest(b), q - 1)
  }
}

// The ways to choose k things out of q, by Pascal's triangle. The same rule carries it back to a
// negative q.
pub spec fn choose(q: Int, k: Int) -> Int {
  decreases max(q, -q) + max(k, 0)

  if k <= 0 { return 1 }
  if q == 0 { return 0 }
  if q > 0 { choose(q - 1, k - 1) + choose(q - 1, k) } else { choose(q + 1, k) - choose(q, k - 1) }
}

pub proof fn next_choice(q: Int, k: Int) {
  require k >= 0
  decreases max(q, -q) + k
  claim choose(q, k + 1) * (k + 1) == choose(q, k) * (q - k)

  if q > 0 {
    next_choice(q - 1, k)
    if k > 0 { next_choice(q - 1, k - 1) }
  } else if q < 0 {
    next_choice(q + 1, k)
    if k > 0 { next_choice(q, k - 1) }
  }
}

// The first terms of Newton's formula.
pub spec fn terms(differences: [Int], q: Int, count: Int) -> Int {
  decreases count

  if count <= 0 { return 0 }
  terms(differences, q, count - 1) + entry(differences, count - 1) * choose(q, count - 1)
}

proof fn terms_step(differences: [Int], q: Int, count: Int) {
  require q >= 0, count >= 1
  decreases count
  claim terms(differences, q + 1, count)
    == terms(differences, q, count) + terms(rest(differences), q, count - 1)

  if count > 1 { terms_step(differences, q, count - 1) }
}

proof fn terms_at_start(differences: [Int], count: Int) {
  require count >= 1
  decreases count
  claim terms(differences, 0, count) == entry(differences, 0)

  if count > 1 { terms_at_start(differences, count - 1) }
}

pub proof fn newtons_formula(differences: [Int], q: Int) {
  require q >= 0
  decreases q
  claim value(differences, q) == terms(differences, q, differences.size)

  if differences.size > 0 {
    if q == 0 {
      terms_at_start(differences, differences.size)
    } else {
      newtons_formula(differences, q - 1)
      newtons_formula(rest(differences), q - 1)
      terms_step(differences, q - 1, differences.size)
    }
  }
}

pub spec fn gaps(values: [Int]) -> [Int] {
  claim result.size == max(values.size - 1, 0)
  claim every i in 0..result.size { result[i] == values[i + 1] - values[i] }

  range_list(0, values.size - 1).map(i => entry(values, i + 1) - entry(values, i))
}

pub spec fn differences_of(values: [Int]) -> [Int] {
  decreases values.size
  claim result.size == values.size

  if values.size == 0 { [] } else { [values[0]] + differences_of(gaps(values)) }
}

// The differences of some values lead back to those values.
pub proof fn leads_back(values: [Int], i: Int) {
  require 0 <= i < values.size
  decreases i
  claim value(differences_of(values), i) == values[i]

  if i > 0 {
    leads_back(values, i - 1)
    leads_back(gaps(values), i - 1)
  }
}

// With at most `count` differences, the first `count` values settle all the others.
pub proof fn settled(a: [Int], b: [Int], count: Int, q: Int) {
  require a.size <= count, b.size <= count, q >= 0
  require every i in 0..count { value(a, i) == value(b, i) }
  decreases q
  claim value(a, q) == value(b, q)

  if count > 0 and q > 0 {
    settled(a, b, count, q - 1)
    prove every i in 0..count - 1 { value(rest(a), i) == value(rest(b), i) } by { one_step(a, i) }

    settled(rest(a), rest(b), count - 1, q - 1)
  }
}

pub proof fn quotient_is_unique(dividend: Int, divisor: Int, quotient: Int, leftover: Int) {
  require 0 <= leftover < divisor or divisor < leftover <= 0
  require dividend == quotient * divisor + leftover
  claim dividend.floor_div(divisor) == quotient and dividend.floor_mod(divisor) == leftover
}

// All the differences but the first are multiples of the divisor.
pub spec fn divides_gaps(divisor: Int, differences: [Int]) -> Bool {
  divisor != 0 and every k in 1..differences.size { differences[k].floor_mod(divisor) == 0 }
}

// Then dividing the differences divides the values, which all have the first one's leftover.
pub proof fn divided(quotients: [Int], differences: [Int], divisor: Int, q: Int) {
  require divides_gaps(divisor, differences), quotients.size == differences.size
  require every k in 0..differences.size { quotients[k] == differences[k].floor_div(divisor) }
  claim value(quotients, q) == value(differences, q).floor_div(divisor)

  leftover = entry(differences, 0).floor_mod(divisor)
  linear(differences, divisor, quotients, 1, [leftover], q)
  constant_value([leftover], q)
}

// Lists that give the same values have the same differences.
pub proof fn same_entry(a: [Int], b: [Int], k: Int) {
  require k >= 0, every i in 0..k + 1 { value(a, i) == value(b, i) }
  decreases k
  claim entry(a, k) == entry(b, k)

  if k > 0 {
    prove every i in 0..k { value(rest(a), i) == value(rest(b), i) } by { one_step(a, i) }

    same_entry(rest(a), rest(b), k - 1)
  }
}
