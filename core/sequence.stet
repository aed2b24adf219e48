// Polynomials that give a whole number at each of the positions 0, 1, 2 and so on.
//
// One is stored as its *differences*: its first value, then the first of the gaps between its
// values, then the first of the gaps between those, and so on until they're all 0. The squares
// 0, 1, 4, 9 have the gaps 1, 3, 5, which have the gaps 2, 2, so they're stored as [0, 1, 2].
// Unlike coefficients, differences are always whole numbers, so nothing here needs a fraction.

import big { Integer }
import ./closure
import ./composition
import ./factors { divides }
import ./leftovers
import ./newton { Natural, exact }
import ./signs

pub type Divisor = Int where it != 0

// There's no 0 at the end, so two sequences with the same values are equal.
pub type Sequence { pub readonly differences: List<Integer> }
  where differences.size == 0 or not differences[differences.size - 1].is_zero()

pub spec fn Sequence.value(self, q: Int) -> Int { newton.value(exact(@differences), q) }

pub fn Sequence.new(take differences: List<Integer>) -> Sequence {
  claim result.size() <= (old differences).size
  claim every q: Natural {
    result.value(q.value) == newton.value(exact(old differences), q.value)
  } by {
    newton.linear(exact(result.differences), 1, exact(old differences), 0, [], q.value)
  }

  while differences.size > 0 and differences[differences.size - 1].is_zero() {
    _ = differences.pop()
  }

  Sequence { differences }
}

pub fn Sequence.constant(take amount: Integer) -> Sequence {
  claim every q: Natural { result.value(q.value) == (old amount).value() } by {
    newton.constant_value(exact([old amount]), q.value)
  }

  Sequence.new([amount])
}

// Returns the sequence of the lowest degree that starts with these values.
pub fn Sequence.starting_with(take values: List<Integer>) -> Sequence {
  spec given = exact(old values)
  claim result.size() <= given.size
  claim every i in 0..given.size { result.value(i) == given[i] } by { newton.leads_back(given, i) }

  for done in 0..values.size {
    invariant exact(values[..done]) + newton.differences_of(exact(values[done..]))
      == newton.differences_of(given)

    spec before = values
    replace_by_gaps(edit values[done..])
    prove exact(values[done + 1..]) == newton.gaps(exact(before[done..]))
  }

  Sequence.new(values)
}

// Replaces each value but the first with its gap from the one before.
fn replace_by_gaps(edit values: [Integer]) {
  claim if values.size > 0 { values[0] == (old values)[0] }
  claim every i in 1..values.size {
    values[i].value() == (old values)[i].value() - (old values)[i - 1].value()
  }

  for i in reverse 1..values.size { values[i] = values[i].sub(values[i - 1]) }
}

// The number of differences, which is one more than the degree. That many values settle the rest.
pub fn Sequence.size(self) -> Size { @differences.size }

// The sign that the values end up with, as -1, 0 or 1. If it's 0, they're all 0.
pub fn Sequence.final_sign(self) -> Int {
  claim -1 <= result <= 1
  claim every q: Natural {
    if result == 0 or q.value >= signs.settling_point(exact(@differences)) {
      signs.sign(@value(q.value)) == result
    }
  } by {
    if @differences.size > 0 { signs.final_sign(exact(@differences), q.value) }
  }

  @differences.last()?.sign() else 0
}

// Returns the value at a position. At a negative one, it's what the same polynomial gives there.
pub fn Sequence.at(self, position: Integer) -> Integer {
  claim if position.value() >= 0 { result.value() == @value(position.value()) }
  claim result.value() == newton.terms(exact(@differences), position.value(), @size())

  evaluate(@differences, position)
}

// Newton's formula: difference k counts once for each way to choose k things out of `position`.
pub fn evaluate(differences: [Integer], position: Integer) -> Integer {
  spec q = position.value()
  claim result.value() == newton.terms(exact(differences), q, differences.size)
  claim if q >= 0 { result.value() == newton.value(exact(differences), q) } by {
    newton.newtons_formula(exact(differences), q)
  }

  var total = differences.first() else Integer.from_int(0)
  var ways = position
  proof newton.next_choice(q, 0)
  for k in 1..differences.size {
    invariant total.value() == newton.terms(exact(differences), q, k)
    invariant ways.value() == newton.choose(q, max(k - 1, 1))

    if k > 1 { ways = next_ways(ways, position, k) }
    total = total.add(differences[k].mul(ways))
  }

  total
}

// Goes from the ways to choose `k - 1` things to the ways to choose k.
fn next_ways(ways: Integer, position: Integer, k: Size) -> Integer {
  require k >= 1
  spec q = position.value()
  claim if ways.value() == newton.choose(q, k - 1) { result.value() == newton.choose(q, k) } by {
    newton.next_choice(q, k - 1)
    newton.quotient_is_unique(ways.value() * (q - (k - 1)), k, newton.choose(q, k), 0)
  }

  divide(ways.mul(position.sub_int(k - 1)), Integer.from_int(k)).quotient
}

// Rounds the quotient down.
pub fn divide(dividend: Integer, divisor: Integer) -> big.Division {
  proved require divisor.value() != 0
  claim result.quotient.value() == dividend.value().floor_div(divisor.value())
  claim result.remainder.value() == dividend.value().floor_mod(divisor.value())

  dividend.div_rem_floor(divisor) else never
}

pub fn Sequence.add(self, other: Sequence) -> Sequence {
  claim every q: Natural {
    result.value(q.value) == @value(q.value) + other.value(q.value)
  }

  sums = List.filled_by(max(@size(), other.size()), k => {
    if k >= other.size() {
      @differences[k]
    } else if k >= @size() {
      other.differences[k]
    } else {
      @differences[k].add(other.differences[k])
    }
  })

  prove every q: Natural {
    newton.value(exact(sums), q.value) == @value(q.value) + other.value(q.value)
  } by {
    newton.linear(exact(sums), 1, exact(@differences), 1, exact(other.differences), q.value)
  }

  Sequence.new(sums)
}

pub fn Sequence.neg(self) -> Sequence {
  claim result.final_sign() == -@final_sign()
  claim every q: Natural { result.value(q.value) == -@value(q.value) } by {
    newton.linear(exact(result.differences), -1, exact(@differences), 0, [], q.value)
  }

  Sequence { differences: @differences.map(difference => difference.neg()) }
}

pub fn Sequence.sub(self, other: Sequence) -> Sequence {
  claim every q: Natural {
    result.value(q.value) == @value(q.value) - other.value(q.value)
  }

  @add(other.neg())
}

// Adds the same amount to every value.
pub fn Sequence.raise(self, take amount: Integer) -> Sequence {
  claim every q: Natural {
    result.value(q.value) == @value(q.value) + (old amount).value()
  }

  @add(Sequence.constant(amount))
}

pub fn Sequence.scale(self, factor: Integer) -> Sequence {
  claim every q: Natural { result.value(q.value) == factor.value() * @value(q.value) }

  scaled = @differences.map(difference => difference.mul(factor))
  prove every q: Natural {
    newton.value(exact(scaled), q.value) == factor.value() * @value(q.value)
  } by {
    newton.linear(exact(scaled), factor.value(), exact(@differences), 0, [], q.value)
  }

  Sequence.new(scaled)
}

pub fn Sequence.mul(self, other: Sequence) -> Sequence {
  claim every q: Natural {
    result.value(q.value) == @value(q.value) * other.value(q.value)
  } by {
    if @size() > 0 and other.size() > 0 {
      closure.fits_product(
        exact(result.differences),
        exact(@differences),
        exact(other.differences),
        q.value,
      )
    }
  }

  if @size() == 0 or other.size() == 0 { return Sequence.new([]) }
  products = List.filled_by(@size() + other.size() - 1, i => {
    position = Integer.from_int(i)
    @at(position).mul(other.at(position))
  })

  Sequence.starting_with(products)
}

pub fn Sequence.pow(self, exponent: Size) -> Sequence {
  claim every q: Natural {
    result.value(q.value) == big.power(@value(q.value), exponent)
  } by {
    closure.fits_power(
      exact(result.differences),
      exact(@differences),
      exponent,
      max(@size() - 1, 0) * exponent + 1,
      q.value,
    )
  }

  degree = max(@size() - 1, 0)

  // A list of far fewer values than an Int can count already runs out of memory.
  count = Int.of(i128(degree) * exponent + 1) else out_of_memory()
  powers = List.filled_by(count, i => @at(Integer.from_int(i)).pow(exponent))
  Sequence.starting_with(powers)
}

// Returns the sequence of the values at the positions that another sequence gives.
pub fn Sequence.at_each(self, positions: Sequence) -> Sequence {
  claim every q: Natural {
    if positions.value(q.value) >= 0 { result.value(q.value) == @value(positions.value(q.value)) }
  } by {
    composition.fits(
      exact(result.differences),
      exact(@differences),
      exact(positions.differences),
      max(@size() - 1, 0) * max(positions.size() - 1, 0) + 1,
      q.value,
    )
  }

  degree = i128(max(@size() - 1, 0)) * max(positions.size() - 1, 0)
  count = Int.of(degree + 1) else out_of_memory()
  values = List.filled_by(count, i => @at(positions.at(Integer.from_int(i))))
  Sequence.starting_with(values)
}

// Returns the sequence of the totals of the values before each position. It starts at 0, and its
// gaps are this sequence.
pub fn Sequence.totals_below(self) -> Sequence {
  claim result.value(0) == 0
  claim every q: Natural {
    result.value(q.value + 1) == result.value(q.value) + @value(q.value)
  }

  var differences: List<Integer> = [Integer.from_int(0)]
  differences.extend(@differences)
  Sequence.new(differences)
}

// Returns the sequence of the values at `start`, `start + stride`, `start + 2 * stride` and so on.
pub fn Sequence.section(self, start: Size, stride: Size) -> Sequence {
  claim every q: Natural { result.value(q.value) == @value(stride * q.value + start) } by {
    closure.fits_section(exact(result.differences), exact(@differences), start, stride, q.value)
  }

  if start == 0 and stride == 1 { return self }
  values = List.filled_by(@size(), i => @at(Integer.from_i128(i128(stride) * i + start)))
  Sequence.starting_with(values)
}

// Divides each value and rounds down. That's only a polynomial if they all have one leftover.
pub fn Sequence.floor_div(self, divisor: Divisor) -> Sequence {
  proved require newton.divides_gaps(divisor, exact(@differences))
  claim every q: Natural { result.value(q.value) == @value(q.value).floor_div(divisor) }

  exact_divisor = Integer.from_int(divisor)
  quotients = @differences.map(difference => divide(difference, exact_divisor).quotient)
  prove every q: Natural {
    newton.value(exact(quotients), q.value) == @value(q.value).floor_div(divisor)
  } by {
    newton.divided(exact(quotients), exact(@differences), divisor, q.value)
  }

  Sequence.new(quotients)
}

pub spec fn Sequence.has_one_leftover(self, divisor: Int) -> Bool {
  every q: Natural { divides(divisor, @value(q.value + 1) - @value(q.value)) }
}

// Returns what the first value leaves over when it's divided.
pub fn Sequence.first_leftover(self, divisor: Int) -> Int {
  require divisor >= 1
  claim result == @value(0).floor_mod(divisor)

  divide(@at(Integer.from_int(0)), Integer.from_int(divisor)).remainder.to_int() else never
}

// Returns what each of the first values leaves over when it's divided. Only the leftovers of the
// differences matter, so this steps through the positions with no large numbers.
pub fn Sequence.first_leftovers(self, divisor: Divisor, count: Size) -> List<Int> {
  claim result.size == count
  claim every q in 0..count { result[q] == @value(q).floor_mod(divisor) }

  spec differences = exact(@differences)
  exact_divisor = Integer.from_int(divisor)
  var row = @differences.map(first => divide(first, exact_divisor).remainder.to_int() else never)
  var found = List<Int>()
  for q in 0..count {
    invariant leftovers.are_leftovers_at(row, differences, divisor, q)
    invariant found.size == q
    invariant every i in 0..q { found[i] == @value(i).floor_mod(divisor) }

    found.push(row.first() else 0)
    spec before = row
    add_gaps(edit row, divisor)
    proof leftovers.steps_leftovers(before, row, differences, divisor, q)
  }

  found
}

// Adds to each leftover the one after it.
fn add_gaps(edit row: [Int], divisor: Divisor) {
  claim every k in 0..row.size - 1 {
    row[k] == ((old row)[k] + (old row)[k + 1]).floor_mod(divisor)
  }

  claim row.last() == (old row).last()

  for k in 1..row.size {
    row[k - 1] = Int((i128(row[k - 1]) + row[k]).floor_mod(divisor))
  }
}

// Values that are `stride` positions apart have the same leftover.
pub spec fn Sequence.repeats(self, divisor: Int, stride: Int) -> Bool {
  leftovers.repeats(exact(@differences), divisor, stride)
}

// Returns a sequence whose values have the same leftovers, and whose differences are smaller than
// the divisor. Its degree is often lower too.
pub fn Sequence.reduced(self, divisor: Divisor) -> Sequence {
  claim every stride: Natural {
    result.repeats(divisor, stride.value) == @repeats(divisor, stride.value)
  } by {
    leftovers.repeats_alike(exact(@differences), exact(result.differences), divisor, stride.value)
  }

  exact_divisor = Integer.from_int(divisor)
  smaller = @differences.map(difference => divide(difference, exact_divisor).remainder)
  prove every q: Natural {
    divides(divisor, @value(q.value) - newton.value(exact(smaller), q.value))
  } by {
    leftovers.same_leftovers(exact(@differences), exact(smaller), divisor, q.value)
  }

  Sequence.new(smaller)
}

// Returns none if the values' leftovers repeat after `stride` positions. Otherwise the stride has
// to be multiplied by this factor, and perhaps by more.
pub fn Sequence.factor_needed(self, divisor: Divisor, stride: Size) -> Integer? {
  claim if result is some(factor) { factor.value() > 1 } else { @repeats(divisor, stride) }
  claim every times: Natural {
    if result is some(factor) and @repeats(divisor, stride * times.value) {
      divides(factor.value(), times.value)
    }
  }

  // The changes over one stride are a sequence of a lower degree, so the first few settle the rest.
  for start in 0..@size() - 1 {
    invariant every q in 0..start { divides(divisor, @value(q + stride) - @value(q)) }

    change = @at(Integer.from_int(start + stride)).sub(@at(Integer.from_int(start)))
    if divide(change, Integer.from_int(divisor)).remainder.is_zero() { continue }
    section = @section(start, stride)
    proof leftovers.section_repeats(
      exact(@differences),
      exact(section.differences),
      divisor,
      start,
      stride,
    )

    return section.stride_needed(divisor)
  }

  proof leftovers.repeats_from_first(exact(@differences), divisor, stride)
  none
}

// The values' leftovers repeat only after a multiple of this many positions. They mustn't all be
// the same.
//
// Take the last difference that the divisor doesn't divide. At each position, the leftover of the
// difference before it moves on by that much, and nothing repeats until it has come full circle.
fn Sequence.stride_needed(self, divisor: Divisor) -> Integer {
  proved require not newton.divides_gaps(divisor, exact(@differences))
  claim result.value() > 1
  claim every stride: Natural {
    if @repeats(divisor, stride.value) { divides(result.value(), stride.value) }
  }

  k = @last_indivisible(divisor)
  circle = Integer.from_int(divisor).abs()
  step = @differences[k].magnitude
  proof factors.takes_several_steps(circle.value(), step.value())
  spec lap = circle.value() / factors.euclid(circle.value(), step.value())
  prove every stride: Natural {
    if leftovers.repeats(exact(@differences), divisor, stride.value) { divides(lap, stride.value) }
  } by {
    leftovers.comes_round(exact(@differences), divisor, k, stride.value)
    factors.ignores_signs(divisor, @differences[k].value(), stride.value)
    factors.full_circle(circle.value(), step.value(), stride.value)
  }

  divide(circle, factors.gcd(circle.magnitude, step)).quotient
}

// The first difference is left out, since it only sets the leftover that the values start with.
fn Sequence.last_indivisible(self, divisor: Divisor) -> Size {
  proved require not newton.divides_gaps(divisor, exact(@differences))
  claim 1 <= result < @size()
    and not divides(divisor, @differences[result].value())
    and leftovers.divides_after(divisor, exact(@differences), result)

  exact_divisor = Integer.from_int(divisor)
  for k in reverse 2..@size() {
    if not divide(@differences[k], exact_divisor).remainder.is_zero() { return k }
  }

  1
}

pub proof fn Sequence.equals_by_values(self, other: Sequence) {
  require every q: Natural { @value(q.value) == other.value(q.value) }
  claim self == other

  prove every k in 0..max(@size(), other.size()) {
    newton.entry(exact(@differences), k) == newton.entry(exact(other.differences), k)
  } by {
    newton.same_entry(exact(@differences), exact(other.differences), k)
  }

  prove every k in 0..@size() { @differences[k] == other.differences[k] } by {
    @differences[k].equals_by_value(other.differences[k])
  }
}
