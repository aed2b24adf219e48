// Polynomials that give a whole number at each of the positions 0, 1, 2 and so on.
//
// One is stored as its *differences*: its first value, then the first of the gaps between its
// values, then the first of the gaps between those, and so on until they're all 0. The squares
// 0, 1, 4, 9 have the gaps 1, 3, 5, which have the gaps 2, 2, so they're stored as [0, 1, 2].
// Unlike coefficients, differences are always whole numbers, so nothing here needs a fraction.

import big { Integer }

pub type Divisor = Int where it != 0

// There's no 0 at the end, so two sequences with the same values are equal.
pub type Sequence { pub readonly differences: List<Integer> }
  where differences.size == 0 or not differences[differences.size - 1].is_zero()

pub fn Sequence.new(take differences: List<Integer>) -> Sequence {
  while differences.size > 0 and differences[differences.size - 1].is_zero() {
    _ = differences.pop()
  }

  Sequence { differences }
}

// Returns the sequence of the lowest degree that starts with these values.
pub fn Sequence.starting_with(take values: List<Integer>) -> Sequence {
  for done in 0..values.size { replace_by_gaps(edit values[done..]) }
  Sequence.new(values)
}

// Replaces each value but the first with its gap from the one before.
fn replace_by_gaps(edit values: [Integer]) {
  for i in reverse 1..values.size { values[i] = values[i].sub(values[i - 1]) }
}

// The number of differences, which is one more than the degree. That many values settle the rest.
pub fn Sequence.size(self) -> Size { @differences.size }

// The sign that the values end up with, as -1, 0 or 1. If it's 0, they're all 0.
pub fn Sequence.final_sign(self) -> Int { @differences.last()?.sign() else 0 }

// Returns the value at a position, which isn't negative.
pub fn Sequence.at(self, position: Integer) -> Integer { evaluate(@differences, position) }

// Newton's formula: difference k counts once for each way to choose k things out of `position`.
pub fn evaluate(differences: [Integer], position: Integer) -> Integer {
  var total = differences.first() else Integer.from_int(0)
  var ways = position
  for k in 1..differences.size {
    if k > 1 {
      ways = divide(ways.mul(position.sub_int(k - 1)), Integer.from_int(k)).quotient
    }

    total = total.add(differences[k].mul(ways))
  }

  total
}

// Rounds the quotient down.
pub fn divide(dividend: Integer, divisor: Integer) -> big.Division {
  dividend.div_rem_floor(divisor) else panic("the divisor is never 0")
}

pub fn Sequence.add(self, other: Sequence) -> Sequence {
  sums = List.filled_by(max(@size(), other.size()), k => {
    if k >= other.size() {
      @differences[k]
    } else if k >= @size() {
      other.differences[k]
    } else {
      @differences[k].add(other.differences[k])
    }
  })

  Sequence.new(sums)
}

pub fn Sequence.scale(self, factor: Integer) -> Sequence {
  Sequence.new(@differences.map(difference => difference.mul(factor)))
}

pub fn Sequence.mul(self, other: Sequence) -> Sequence {
  if @size() == 0 or other.size() == 0 { return Sequence.new([]) }
  products = List.filled_by(@size() + other.size() - 1, i => {
    position = Integer.from_int(i)
    @at(position).mul(other.at(position))
  })

  Sequence.starting_with(products)
}

pub fn Sequence.pow(self, exponent: Size) -> Sequence {
  degree = max(@size() - 1, 0)
  powers = List.filled_by(degree * exponent + 1, i => @at(Integer.from_int(i)).pow(exponent))
  Sequence.starting_with(powers)
}

// Returns the sequence of the totals of the values before each position. It starts at 0, and its
// gaps are this sequence.
pub fn Sequence.totals_below(self) -> Sequence {
  var differences: List<Integer> = [Integer.from_int(0)]
  differences.extend(@differences)
  Sequence.new(differences)
}

// Returns the sequence of the values at `start`, `start + stride`, `start + 2 * stride` and so on.
pub fn Sequence.section(self, start: Size, stride: Size) -> Sequence {
  if start == 0 and stride == 1 { return self }
  values = List.filled_by(@size(), i => @at(Integer.from_i128(i128(stride) * i + start)))
  Sequence.starting_with(values)
}

// Returns true if dividing leaves the same remainder at every position.
pub fn Sequence.has_one_remainder(self, divisor: Divisor) -> Bool {
  @last_indivisible(divisor) is none
}

// Divides each value and rounds down. That's only a polynomial if they all leave one remainder.
pub fn Sequence.floor_div(self, divisor: Divisor) -> Sequence {
  proved require @has_one_remainder(divisor)

  exact_divisor = Integer.from_int(divisor)
  Sequence.new(@differences.map(difference => divide(difference, exact_divisor).quotient))
}

// The values' remainders repeat only after a multiple of this many positions. It's more than 1
// unless they're all the same.
//
// Take the last difference that the divisor doesn't divide. At each position, the remainder of the
// difference before it moves on by that much, and nothing repeats until it has come full circle.
pub fn Sequence.stride_needed(self, divisor: Divisor) -> Integer {
  k = @last_indivisible(divisor) else return Integer.from_int(1)
  circle = Integer.from_int(divisor).abs()
  divide(circle, circle.magnitude.gcd(@differences[k].magnitude).to_integer()).quotient
}

// The first difference is left out, since it only sets the remainder that the values start with.
fn Sequence.last_indivisible(self, divisor: Divisor) -> Size? {
  exact_divisor = Integer.from_int(divisor)
  for k in reverse 1..@size() {
    if not divide(@differences[k], exact_divisor).remainder.is_zero() { return k }
  }

  none
}
