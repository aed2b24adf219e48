// Finds the first or the last size of some kind, across all the remainders.
//
// `find_size` goes through the remainders, and asks each only for a size that beats the best so
// far. position_search.stet searches within one part, and its positions are turned into sizes here.

part of parts

// The size that a search looks for.
type Target =
  // The first whose count is negative.
  | first_negative
  // The last whose count isn't positive. Every remainder has to end up positive.
  | last_not_positive
  // The last that's unsettled. It leaves out the sizes where these other counts are 0.
  | last_unsettled(read Parts)

// The counts are positive at all the large sizes that have this one's remainder.
spec fn Parts.ends_positive(self, n: Int) -> Bool {
  @sequences[n.floor_mod(@sequences.size)].final_sign() > 0
}

// A size is *unsettled* if its count is positive but its remainder doesn't end up so, or the other
// way round. That only matters where `other` isn't 0.
spec fn Parts.is_unsettled_at(self, other: Parts, n: Int) -> Bool {
  (@count(n) > 0) != @ends_positive(n) and other.count(n) != 0
}

// The size is of the kind that's looked for.
spec fn Target.fits(self, counts: Parts, n: Int) -> Bool {
  n >= 0 and match self {
    :first_negative => counts.count(n) < 0
    :last_not_positive => counts.count(n) <= 0
    :last_unsettled(other) => counts.is_unsettled_at(other, n)
  }
}

// It's of that kind, and would be a better answer than the best so far.
spec fn Target.improves(self, counts: Parts, n: Int, best: Integer?) -> Bool {
  @fits(counts, n) and if self is :first_negative { is_below(n, best) } else { is_above(n, best) }
}

// Returns the first size from which every count is positive.
pub fn Parts.positive_from(self) -> Integer {
  proved require every sequence in @sequences { sequence.final_sign() > 0 }
  claim result.value() == 0 or (result.value() > 0 and @count(result.value() - 1) <= 0)
  claim every n: Natural {
    if n.value >= result.value() { @count(n.value) > 0 }
  }

  @find_size(:last_not_positive)?.add_int(1) else Integer.from_int(0)
}

// Returns the first size from which none is unsettled, apart from those where `other` is 0.
fn Parts.settled_from(self, other: Parts) -> Integer {
  proved require divides(@period(), other.period())
  claim result.value() == 0 or (result.value() > 0 and @is_unsettled_at(other, result.value() - 1))
  claim every n: Natural {
    if n.value >= result.value() { not @is_unsettled_at(other, n.value) }
  }

  @find_size(:last_unsettled(other))?.add_int(1) else Integer.from_int(0)
}

// Returns none if there's no size of the target's kind.
fn Parts.find_size(self, target: Target) -> Integer? {
  proved require if target is :last_not_positive {
    every sequence in @sequences { sequence.final_sign() > 0 }
  }

  require if target is :last_unsettled(other) { other.period() % @period() == 0 }
  claim if result is some(size) { target.fits(self, size.value()) }
  claim every n: Natural { not target.improves(self, n.value, result) }

  var best: Integer? = none, hints = Hints.new()
  order = @search_order()
  for i, remainder in order {
    // `best` is of the right kind, and no remainder so far has a better size.
    invariant if best is some(size) { target.fits(self, size.value()) }
    invariant every n: Natural {
      if order[..i].has(n.value % @period()) { not target.improves(self, n.value, best) }
    }

    better = match target {
      :first_negative => @first_negative_size(remainder, best, edit hints)
      :last_not_positive => @last_size_not_positive(remainder, best, edit hints)
      :last_unsettled(other) => @last_unsettled_size(other, remainder, best, edit hints)
    }

    if better is not none { best = better }
  }

  best
}

// One remainder in this many is sampled. The sample's remainders are searched again with the rest,
// so it adds a sixteenth to the work. In return, if it falls at random, only about 16 of the rest
// beat its best, however long the period. The figure isn't critical, and changes no answer.
const remainders_per_sample = 16

// Returns every remainder, after a scattered sample of them. Searching a remainder is only slow if
// it beats the best size so far. Taken in order they might all do that, but few will beat the
// sample.
fn Parts.search_order(self) -> List<Size> {
  claim every remainder in result { remainder < @period() }
  claim every remainder in 0..@period() { result.has(remainder) }

  // Multiples of this fall into no pattern that a formula's remainders are likely to share.
  golden_ratio: u64 = 0x9e37_79b9_7f4a_7c15
  var order = List<Size>()
  for i in 0..@period() / remainders_per_sample {
    order.push(Int((u64(i) *% golden_ratio) % u64(@period())))
  }

  for remainder in 0..@period() { order.push(remainder) }
  order
}

// Returns the first size with this remainder, and below the limit, whose count is negative.
fn Parts.first_negative_size(
  self,
  remainder: Size,
  limit: Integer?,
  edit hints: Hints,
) -> Integer? {
  require remainder < @period()
  claim if result is some(size) {
    size.value() >= 0 and is_below(size.value(), limit) and @count(size.value()) < 0
  }

  claim every n: Natural {
    if n.value % @period() == remainder and is_below(n.value, limit) and @count(n.value) < 0 {
      result is some(size) and size.value() <= n.value
    }
  } by {
    q = Natural { value: n.value / @period() }
    prove n.value == @period() * q.value + n.value % @period()
    prove @count(n.value) == @sequences[n.value % @period()].value(q.value)
  }

  // A count is negative just if one more than it isn't positive.
  raised = @sequences[remainder].raise(Integer.from_int(1))
  end = limit.map(size => @position_from(size, remainder))
  position = try first_dip_start(raised, end, edit hints)
  proof count_at(self, position.value(), remainder)
  @size_at(position, remainder)
}

// Returns the last size with this remainder, and above the limit, whose count isn't positive.
fn Parts.last_size_not_positive(
  self,
  remainder: Size,
  limit: Integer?,
  edit hints: Hints,
) -> Integer? {
  proved require remainder < @period() and @sequences[remainder].final_sign() > 0
  claim if result is some(last) {
    last.value() >= 0 and is_above(last.value(), limit) and @count(last.value()) <= 0
  }

  claim every n: Natural {
    if n.value % @period() == remainder and is_above(n.value, limit) and @count(n.value) <= 0 {
      result is some(last) and n.value <= last.value()
    }
  } by {
    q = Natural { value: n.value / @period() }
    prove n.value == @period() * q.value + n.value % @period()
    prove @count(n.value) == @sequences[n.value % @period()].value(q.value)
  }

  var dips = Dips.from(@sequences[remainder], @position_after(limit, remainder))
  dip = try dips.next(edit hints)
  @size_at(dip.high, remainder)
}

// Returns the last size with this remainder, and above the limit, that's unsettled where `other`
// isn't 0.
//
// If this or its helpers had a `proved require`, a program that says `must terminate` couldn't
// prove that its loop ends.
fn Parts.last_unsettled_size(
  self,
  other: Parts,
  remainder: Size,
  limit: Integer?,
  edit hints: Hints,
) -> Integer? {
  spec period = @sequences.size
  require other.period() % @period() == 0 and remainder < @period()
  claim if result is some(last) {
    last.value() >= 0 and is_above(last.value(), limit) and @is_unsettled_at(other, last.value())
  }

  claim every n: Natural {
    if n.value % period == remainder
        and is_above(n.value, limit)
        and @is_unsettled_at(other, n.value) {
      result is some(last) and n.value <= last.value()
    }
  }

  margin = margin_of(@sequences[remainder])
  var dips = Dips.from(margin, @position_after(limit, remainder))
  while dips.next(edit hints) is some(dip) {
    invariant every n: Natural {
      if n.value % period == remainder
          and is_above(n.value, limit)
          and @is_unsettled_at(other, n.value) {
        dips.is_left(n.value / period) and dips.is_in_dip(n.value / period)
      }
    }

    decreases dips.end()

    sizes = SpacedSizes { period: @period(), remainder, rounds: dip }
    prove every n: Natural {
      if n.value % period == remainder
          and is_above(n.value, limit)
          and @is_unsettled_at(other, n.value) {
        dips.is_left(n.value / period) or sizes.covers(n.value)
      }
    }

    if other.last_nonzero_size(sizes) is some(last) { return last }
  }

  none
}

// Returns a sequence that dips just where this one is unsettled.
fn margin_of(sequence: Sequence) -> Sequence {
  claim result.final_sign() > 0
  claim every q: Natural {
    (result.value(q.value) <= 0) == ((sequence.value(q.value) > 0) != (sequence.final_sign() > 0))
  }

  if sequence.final_sign() > 0 { return sequence }

  // A value is positive just where `1 - value` isn't.
  shortfall = sequence.neg().raise(Integer.from_int(1))
  proof shortfall_ends_positive(sequence, shortfall)
  shortfall
}

// The sizes `period * q + remainder`, for each q in `rounds`.
data SpacedSizes { period: Period, remainder: Size, rounds: Interval }

spec fn SpacedSizes.covers(self, n: Int) -> Bool {
  n >= 0 and n % @period == @remainder and @rounds.covers(n / @period)
}

spec fn Parts.is_nonzero_in(self, sizes: SpacedSizes, n: Int) -> Bool {
  sizes.covers(n) and @count(n) != 0
}

// Returns the last of these sizes whose count isn't 0. Their period divides this one, so they take
// turns among several parts.
fn Parts.last_nonzero_size(self, sizes: SpacedSizes) -> Integer? {
  require @period() % sizes.period == 0 and sizes.remainder < sizes.period
  spec are_sizes = sizes.rounds.low.value() >= 0
  claim if result is some(last) and are_sizes { @is_nonzero_in(sizes, last.value()) }
  claim every n: Natural {
    if @is_nonzero_in(sizes, n.value) { result is some(last) and n.value <= last.value() }
  }

  stride = @period() / sizes.period
  var latest: Integer? = none
  for start in 0..stride {
    invariant if latest is some(last) and are_sizes { @is_nonzero_in(sizes, last.value()) }
    invariant every n: Natural {
      if @is_nonzero_in(sizes, n.value) and n.value / sizes.period % stride < start {
        latest is some(last) and n.value <= last.value()
      }
    }

    own = sizes.period * start + sizes.remainder
    position = last_nonzero_position(@sequences[own], sizes.rounds.section(start, stride))
    prove every n: Natural {
      if @is_nonzero_in(sizes, n.value) and n.value / sizes.period % stride == start {
        position is some(last) and n.value <= @period() * last.value() + own
      }
    } by {
      q = Natural { value: n.value / sizes.period / stride }
      prove n.value == @period() * q.value + own
      count_at(self, q.value, own)
      prove position is some(last) and q.value <= last.value()
    }

    size = @size_at(position else continue, own)
    if latest is some(last) and last.compare(size) > 0 { continue }
    latest = size
  }

  latest
}

// Returns the size that a position in one part stands for.
fn Parts.size_at(self, position: Integer, remainder: Size) -> Integer {
  claim result.value() == @period() * position.value() + remainder

  position.mul_int(@period()).add_int(remainder)
}

// Returns the first of a part's positions that's at this size or a larger one.
fn Parts.position_from(self, size: Integer, remainder: Size) -> Integer {
  require remainder < @period()
  claim if size.value() >= 0 { result.value() >= 0 }
  claim every n: Natural {
    if n.value % @period() == remainder {
      (n.value / @period() >= result.value()) == (n.value >= size.value())
    }
  }

  divide(size.add_int(@period() - 1 - remainder), Integer.from_int(@period())).quotient
}

// Returns the first of a part's positions that's at a size above the limit.
fn Parts.position_after(self, limit: Integer?, remainder: Size) -> Integer {
  require remainder < @period()
  claim result.value() >= 0
  claim every n: Natural {
    if n.value % @period() == remainder {
      (n.value / @period() >= result.value()) == is_above(n.value, limit)
    }
  }

  size = limit else return Integer.from_int(0)
  prove size.magnitude.is_zero() == (size.value() == 0)
  if size.negative { return Integer.from_int(0) }
  divide(size.add_int(@period() - remainder), Integer.from_int(@period())).quotient
}
