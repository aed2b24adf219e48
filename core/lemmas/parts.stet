// Steps for the proofs in parts.stet.

part of parts

pub proof fn count_at(parts: Parts, q: Int, remainder: Int) {
  require 0 <= remainder < parts.sequences.size
  claim parts.count(parts.sequences.size * q + remainder) == parts.sequences[remainder].value(q)
}

proof fn own_part(parts: Parts, remainder: Int) {
  require 0 <= remainder < parts.sequences.size
  claim parts.has_part(parts.sequences[remainder], remainder, parts.sequences.size)
}

// Adding up the totals of q rounds gives the total of all their sizes.
proof fn whole_rounds(parts: Parts, round: Sequence, total: Sequence, q: Int) {
  require q >= 0, total.value(0) == 0
  require every i: Natural {
    total.value(i.value + 1) == total.value(i.value) + round.value(i.value)
  }

  require every i: Natural {
    round.value(i.value)
      == parts.total_below(parts.sequences.size * i.value + parts.sequences.size)
        - parts.total_below(parts.sequences.size * i.value)
  }

  decreases q
  claim total.value(q) == parts.total_below(parts.sequences.size * q)

  if q > 0 { whole_rounds(parts, round, total, q - 1) }
}

// If the counts' remainders repeat after some whole rounds, each part's do after that many
// positions.
proof fn needs_factor(parts: Parts, divisor: Int, remainder: Int, stride: Int, factor: Int) {
  spec size = parts.sequences.size

  require 0 <= remainder < size, stride > 0, factor > 0, parts.needs(divisor, size * stride)

  spec sequence = parts.sequences[remainder]

  require every times: Natural {
    if sequence.repeats(divisor, stride * times.value) { divides(factor, times.value) }
  }

  claim parts.needs(divisor, factor * (size * stride))

  prove every period: Natural {
    if parts.divides_with(divisor, period.value) { divides(factor * (size * stride), period.value) }
  } by {
    times = Natural { value: period.value / (size * stride) }
    prove every q: Natural {
      divides(divisor, sequence.value(q.value + stride * times.value) - sequence.value(q.value))
    } by {
      count_at(parts, q.value, remainder)
    }

    prove sequence.repeats(divisor, stride * times.value)
    factors.multiplied(factor, times.value, size * stride)
  }
}

// It works the other way too.
proof fn divides_with_stride(parts: Parts, divisor: Int, stride: Int) {
  spec size = parts.sequences.size

  require stride > 0, every r in 0..size { parts.sequences[r].repeats(divisor, stride) }

  claim parts.divides_with(divisor, size * stride)
}

proof fn keeps_remainder(parts: Parts, divisor: Int, period: Int, n: Int) {
  require n >= 0, period > 0, parts.divides_with(divisor, period)
  decreases n
  claim parts.count(n).floor_mod(divisor) == parts.count(n % period).floor_mod(divisor)

  if n >= period {
    earlier = Natural { value: n - period }
    keeps_remainder(parts, divisor, period, earlier.value)
    prove divides(divisor, parts.count(earlier.value + period) - parts.count(earlier.value))
  }
}

pub proof fn negation_divides_alike(parts: Parts, negated: Parts, divisor: Int) {
  require negated.sequences.size == parts.sequences.size
  require every n: Natural { negated.count(n.value) == -parts.count(n.value) }
  claim every period: Natural {
    negated.divides_with(divisor, period.value) == parts.divides_with(divisor, period.value)
  } by {
    prove every n: Natural {
      divides(divisor, negated.count(n.value + period.value) - negated.count(n.value))
        == divides(divisor, parts.count(n.value + period.value) - parts.count(n.value))
    } by {
      later = Natural { value: n.value + period.value }
      prove negated.count(later.value) == -parts.count(later.value)
    }
  }
}
