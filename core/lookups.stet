// Looks up counts at the sizes that other parts give.
//
// The inner counts are used as sizes, so what one leaves over by this period picks the part to look
// in. Inner counts with one leftover all use the same part, and what they find there is one
// polynomial. So the inner parts are split until each has one leftover, as for a division.

part of parts

// A count was asked for at a negative size. `size` is the smallest n where that happens, and
// `value` is the size that was asked for there.
pub data NegativeSize { size: Nat, value: Integer }

pub NegativeSize is Shown {
  fn text(self) -> Text { "the size would be {@value} when n is {@size}" }
}

pub spec fn Parts.is_never_negative(self) -> Bool {
  every n: Natural { @count(n.value) >= 0 }
}

// The failure names the first negative count, and its size.
pub spec fn Parts.is_first_negative(self, refusal: NegativeSize) -> Bool {
  refusal.value.value() < 0
    and refusal.value.value() == @count(refusal.size.value())
    and every n: Natural { n.value >= refusal.size.value() or @count(n.value) >= 0 }
}

// Both this period and the one that the sizes need are within the limit.
pub spec fn Parts.looks_up_within(self, inner: Parts, limit: Int) -> Bool {
  @sequences.size <= limit and inner.divides_within(@sequences.size, limit)
}

pub fn Parts.at_parts(self, inner: Parts, max_period: Limit) -> Parts {
  claim (fails PeriodTooLong) == not @looks_up_within(inner, period_limit(max_period))
  claim if fails PeriodTooLong(refusal) {
    refusal.is_over(max_period) and not @looks_up_within(inner, refusal.needed.value() - 1)
  }

  claim if fails NegativeSize(refusal) { inner.is_first_negative(refusal) }
  claim if succeeds {
    inner.is_never_negative() and result.period() <= period_limit(max_period)
  }

  claim if succeeds {
    every n: Natural { result.count(n.value) == @count(inner.count(n.value)) }
  }

  @check_period(max_period)
  period = inner.leftover_period(@period(), max_period)
  inner.check_sizes()

  // If each part is a constant, only the inner leftovers matter, whatever their degree.
  if @sequences.all(sequence => sequence.size() <= 1) { return @constants_at(inner, period) }

  // Stet can't prove that `List.filled_by` would end here, given what `at_part` requires.
  var sequences = List<Sequence>()
  for r in 0..period { sequences.push(@at_part(inner, r, period)) }
  Parts { sequences }
}

// Looks up counts that are a constant for each remainder.
fn Parts.constants_at(self, inner: Parts, period: Period) -> Parts {
  proved require inner.divides_with(@period(), period)
  proved require every sequence in @sequences { sequence.size() <= 1 }
  claim result.period() == period
  claim every n: Natural { result.count(n.value) == @count(inner.count(n.value)) } by {
    size = inner.count(n.value)
    differences = newton.exact(@sequences[size.floor_mod(@period())].differences)
    newton.constant_value(differences, n.value / period)
  }

  Parts { sequences: inner.leftovers(@period(), period).map(leftover => @sequences[leftover]) }
}

// Returns one remainder's part of the answer.
fn Parts.at_part(self, inner: Parts, remainder: Size, period: Period) -> Sequence {
  proved require inner.divides_with(@period(), period) and inner.is_never_negative()
  claim every q: Natural {
    result.value(q.value) == @count(inner.count(period * q.value + remainder))
  }

  sizes = inner.part(remainder, period)

  // The period is long enough that these sizes all use the same part.
  proof part_has_one_leftover(inner, sizes, remainder, period, @period())
  @at_each(sizes)
}

// Returns the sequence of the counts at some sizes, which all have one leftover by the period.
fn Parts.at_each(self, sizes: Sequence) -> Sequence {
  proved require sizes.has_one_leftover(@period())
  claim every q: Natural {
    if sizes.value(q.value) >= 0 { result.value(q.value) == @count(sizes.value(q.value)) }
  } by {
    keeps_first_leftover(sizes, @period(), q.value)
  }

  proof gaps_are_multiples(sizes, @period())
  @sequences[sizes.first_leftover(@period())].at_each(sizes.floor_div(@period()))
}

// Refuses counts that can't all be used as sizes.
fn Parts.check_sizes(self) {
  claim if succeeds { @is_never_negative() }
  claim if fails NegativeSize(refusal) { @is_first_negative(refusal) }

  if @find_size(:first_negative) is some(size) {
    fail NegativeSize { size: size.magnitude, value: @at(size) }
  }
}
