// Divides counts by a constant.
//
// A *leftover* is what a count leaves over when it's divided. A *remainder* is only ever a size's,
// by the period, and picks a part. Dividing a part gives a polynomial if all its counts have one
// leftover, so a division first finds a period that's long enough for that.

part of parts

// The period is a multiple of this one, and the leftovers repeat with it.
pub spec fn Parts.divides_with(self, divisor: Int, period: Int) -> Bool {
  divides(@sequences.size, period)
    and every n: Natural { divides(divisor, @count(n.value + period) - @count(n.value)) }
}

pub spec fn Parts.divides_within(self, divisor: Int, limit: Int) -> Bool {
  any period in 1..limit + 1 { @divides_with(divisor, period) }
}

// Every period that would do for dividing is a multiple of this factor.
spec fn Parts.needs(self, divisor: Int, factor: Int) -> Bool {
  every period: Natural {
    if @divides_with(divisor, period.value) { divides(factor, period.value) }
  }
}

// Returns the least multiple of the period with which the counts' leftovers repeat. It builds
// nothing that long, so a refusal is cheap.
pub fn Parts.leftover_period(self, divisor: Divisor, max_period: Limit) -> Period {
  claim succeeds == @divides_within(divisor, period_limit(max_period))
  claim if succeeds {
    result <= period_limit(max_period)
      and @divides_with(divisor, result)
      and @needs(divisor, result)
  }

  claim if fails PeriodTooLong(refusal) {
    refusal.is_over(max_period)
      and @needs(divisor, refusal.needed.value())
      and not @divides_within(divisor, refusal.needed.value() - 1)
  }

  @check_period(max_period)
  var period = @period(), stride: Period = 1
  for remainder, sequence in @sequences {
    // This is why no refusal is needless: any period that would do is a multiple of this one.
    invariant @needs(divisor, period)

    reduced = sequence.reduced(divisor)
    while reduced.factor_needed(divisor, stride) is some(factor) {
      invariant @needs(divisor, period)
      invariant period == @period() * stride and period <= period_limit(max_period)
      invariant every r in 0..remainder { @sequences[r].repeats(divisor, stride) }
      decreases Size.max_items() - period

      proof needs_factor(self, divisor, remainder, stride, factor.value())
      prove every r in 0..remainder { @sequences[r].repeats(divisor, stride * factor.value()) } by {
        differences = newton.exact(@sequences[r].differences)
        leftovers.repeats_with_multiple(differences, divisor, stride, factor.value())
      }

      period = allowed(factor.mul_int(period), max_period)
      stride = period / @period()
    }
  }

  proof divides_with_stride(self, divisor, stride)
  period
}

pub fn Parts.floor_div(self, divisor: Divisor, period: Period) -> Parts {
  proved require @divides_with(divisor, period)
  claim result.period() == period
  claim every n: Natural { result.count(n.value) == @count(n.value).floor_div(divisor) }

  var sequences = List<Sequence>()
  sequences.reserve(period)
  for remainder in 0..period {
    invariant sequences.size == remainder
    invariant every r in 0..remainder {
      every q: Natural {
        sequences[r].value(q.value) == @count(period * q.value + r).floor_div(divisor)
      }
    }

    dividends = @part(remainder, period)
    proof part_has_one_leftover(self, dividends, remainder, period, divisor)
    proof gaps_are_multiples(dividends, divisor)
    sequences.push(dividends.floor_div(divisor))
  }

  Parts { sequences }
}

pub fn Parts.floor_mod(self, divisor: Divisor, period: Period) -> Parts {
  proved require @divides_with(divisor, period)
  claim result.period() == period
  claim every n: Natural { result.count(n.value) == @count(n.value).floor_mod(divisor) }

  counts = @leftovers(divisor, period)
  Parts { sequences: counts.map(count => Sequence.constant(Integer.from_int(count))) }
}

// Returns what each count in one period leaves over when it's divided.
fn Parts.leftovers(self, divisor: Divisor, period: Period) -> List<Int> {
  proved require @divides_with(divisor, period)
  claim result.size == period
  claim every n: Natural {
    result[n.value % period] == @count(n.value).floor_mod(divisor)
  } by {
    leftover_from_first_period(self, divisor, period, n.value)
  }

  by_part = @sequences.map(sequence => sequence.first_leftovers(divisor, period / @period()))
  List.filled_by(period, size => by_part[size % @period()][size / @period()])
}
