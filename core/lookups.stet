// Looks up counts at the sizes that other parts give.
//
// If the sizes all leave one remainder by the period, they all use the same part, and their counts
// are one polynomial. So the parts that give the sizes are split until each of them does that.

part of parts

// A count was asked for at a negative size. `size` is the smallest n where that happens, and
// `value` is the size that was asked for there.
pub data NegativeSize { size: Nat, value: Integer }

pub NegativeSize is Shown {
  fn text(self) -> Text { "the size would be {@value} when n is {@size}" }
}

pub fn Parts.at_parts(self, inner: Parts, max_period: Limit) -> Parts {
  @check_period(max_period)
  period = inner.remainder_period(@period(), max_period)
  inner.check_sizes()
  Parts { sequences: List.filled_by(period, r => @at_each(inner.part(r, period))) }
}

// Returns the sequence of the counts at some sizes, which all leave one remainder by the period.
fn Parts.at_each(self, sizes: Sequence) -> Sequence {
  @sequences[sizes.first_remainder(@period())].at_each(sizes.floor_div(@period()))
}

// Returns the least multiple of the period with which the counts' remainders repeat.
fn Parts.remainder_period(self, divisor: Period, max_period: Limit) -> Period {
  @check_period(max_period)
  @spread_for(divisor, max_period).period()
}

// Refuses counts that can't all be used as sizes.
fn Parts.check_sizes(self) {
  if @first_negative() is some(size) {
    fail NegativeSize { size: size.magnitude, value: @at(size) }
  }
}

// Returns the smallest size whose count is negative, or none if there isn't one.
fn Parts.first_negative(self) -> Integer? {
  var first: Integer? = none

  // A count is negative just if one more than it isn't positive.
  for remainder, sequence in @sequences {
    position = search.first_dip(sequence.raise(Integer.from_int(1))) else continue
    size = position.mul_int(@period()).add_int(remainder)
    if first is some(earlier) and earlier.compare(size) < 0 { continue }
    first = size
  }

  first
}
