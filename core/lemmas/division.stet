// Steps for the proofs in division.stet. Lookups and loops divide too, so they also use these.

part of parts

proof fn part_has_one_leftover(
  parts: Parts,
  sequence: Sequence,
  remainder: Int,
  period: Int,
  divisor: Int,
) {
  require remainder >= 0, period > 0
  require parts.divides_with(divisor, period), parts.has_part(sequence, remainder, period)
  claim sequence.has_one_leftover(divisor)
}

proof fn keeps_first_leftover(sequence: Sequence, divisor: Int, q: Int) {
  require divisor > 0, sequence.has_one_leftover(divisor), q >= 0
  decreases q
  claim sequence.value(q).floor_mod(divisor) == sequence.value(0).floor_mod(divisor)

  if q > 0 { keeps_first_leftover(sequence, divisor, q - 1) }
}

proof fn gaps_are_multiples(sequence: Sequence, divisor: Int) {
  spec differences = newton.exact(sequence.differences)

  require divisor != 0, sequence.has_one_leftover(divisor)

  claim newton.divides_gaps(divisor, differences)

  prove every k in 1..differences.size { divides(divisor, differences[k]) } by {
    leftovers.divides_entry(newton.rest(differences), divisor, k - 1)
  }
}

// If the counts' leftovers repeat after some whole rounds, each part's do after that many
// positions.
proof fn needs_factor(parts: Parts, divisor: Int, remainder: Int, stride: Int, factor: Int) {
  spec size = parts.sequences.size

  require 0 <= remainder < size, stride > 0, factor > 0, parts.needs(divisor, size * stride)

  spec sequence = parts.sequences[remainder]

  require every times: Natural {
    if sequence.repeats(divisor, stride * times.value) { divides(factor, times.value) }
  }

  claim parts.needs(divisor, factor * (size * stride))

  prove every period: Natural {
    if parts.divides_with(divisor, period.value) { divides(factor * (size * stride), period.value) }
  } by {
    times = Natural { value: period.value / (size * stride) }
    prove every q: Natural {
      divides(divisor, sequence.value(q.value + stride * times.value) - sequence.value(q.value))
    } by {
      count_at(parts, q.value, remainder)
    }

    prove sequence.repeats(divisor, stride * times.value)
    factors.multiplied(factor, times.value, size * stride)
  }
}

// It works the other way too.
proof fn divides_with_stride(parts: Parts, divisor: Int, stride: Int) {
  spec size = parts.sequences.size

  require stride > 0, every r in 0..size { parts.sequences[r].repeats(divisor, stride) }

  claim parts.divides_with(divisor, size * stride)
}

proof fn divides_with_multiple(parts: Parts, divisor: Int, period: Int, multiple: Int) {
  require period > 0, multiple > 0, divides(period, multiple), parts.divides_with(divisor, period)
  decreases multiple
  claim parts.divides_with(divisor, multiple)

  if multiple > period {
    divides_with_multiple(parts, divisor, period, multiple - period)
    prove every n: Natural {
      divides(divisor, parts.count(n.value + multiple) - parts.count(n.value))
    }
  }
}

proof fn leftover_from_first_period(parts: Parts, divisor: Int, period: Int, n: Int) {
  require n >= 0, period > 0, parts.divides_with(divisor, period)
  decreases n
  claim parts.count(n).floor_mod(divisor) == parts.count(n % period).floor_mod(divisor)

  if n >= period {
    earlier = Natural { value: n - period }
    leftover_from_first_period(parts, divisor, period, earlier.value)
    prove divides(divisor, parts.count(earlier.value + period) - parts.count(earlier.value))
  }
}

pub proof fn negation_divides_alike(parts: Parts, negated: Parts, divisor: Int) {
  require negated.sequences.size == parts.sequences.size
  require every n: Natural { negated.count(n.value) == -parts.count(n.value) }
  claim every period: Natural {
    negated.divides_with(divisor, period.value) == parts.divides_with(divisor, period.value)
  } by {
    prove every n: Natural {
      divides(divisor, negated.count(n.value + period.value) - negated.count(n.value))
        == divides(divisor, parts.count(n.value + period.value) - parts.count(n.value))
    } by {
      later = Natural { value: n.value + period.value }
      prove negated.count(later.value) == -parts.count(later.value)
    }
  }
}
