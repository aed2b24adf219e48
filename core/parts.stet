// A formula's *parts* are a sequence for each remainder, so their number is its period. The count
// at the size `period * q + r` is the value of part r at position q.
//
// This file has their arithmetic and running totals. Each other job has a file of its own.

part limits, merging, division, size_search, eventual, lookups, loops
part lemmas/parts
part lemmas/merging
part lemmas/division
part lemmas/size_search
part lemmas/eventual
part lemmas/loops

import big { Integer, Nat }
import ./factors { divides }
import ./leftovers
import ./newton { Natural }
import ./periods { fits_period, has_shortest_period, keeps_factor }
import ./position_search {
  Dips, Hints, Interval, first_dip_start, is_above, is_below, last_nonzero_position,
}
import ./sequence { Divisor, Sequence, divide }
import ./signs

pub type Period = Int where 1 <= it <= Size.max_items()

pub type Parts { pub readonly sequences: List<Sequence> } where sequences.size > 0

pub spec fn Parts.count(self, size: Int) -> Int {
  @sequences[size.floor_mod(@sequences.size)].value(size.floor_div(@sequences.size))
}

pub spec fn Parts.total_below(self, size: Int) -> Int {
  decreases size
  claim result == range_list(0, size).sum(i => @count(i))

  if size <= 0 { 0 } else { @total_below(size - 1) + @count(size - 1) }
}

// The sequence gives the counts at the sizes that leave this remainder.
spec fn Parts.has_part(self, sequence: Sequence, remainder: Int, period: Int) -> Bool {
  every q: Natural {
    sequence.value(q.value) == @count(period * q.value + remainder)
  }
}

// The sequence gives the totals below the sizes that leave this remainder.
spec fn Parts.has_totals(self, sequence: Sequence, remainder: Int) -> Bool {
  every q: Natural {
    sequence.value(q.value) == @total_below(@sequences.size * q.value + remainder)
  }
}

pub spec fn Parts.same_counts(self, other: Parts) -> Bool {
  every n: Natural { @count(n.value) == other.count(n.value) }
}

// They're in order, and none is repeated.
pub spec fn is_rising(remainders: [Size]) -> Bool {
  every i in 1..remainders.size { remainders[i - 1] < remainders[i] }
}

// The parts of a formula that's one polynomial.
pub fn Parts.single(take sequence: Sequence) -> Parts {
  claim every n: Natural { result.count(n.value) == (old sequence).value(n.value) }

  Parts { sequences: [sequence] }
}

pub fn Parts.period(self) -> Period { @sequences.size }

// Returns the count at a size, which isn't negative.
pub fn Parts.at(self, size: Integer) -> Integer {
  claim if size.value() >= 0 { result.value() == @count(size.value()) }

  division = divide(size, Integer.from_int(@period()))
  remainder = division.remainder.to_int() else never
  @sequences[remainder].at(division.quotient)
}

// Returns, in order, the remainders whose counts end up with this sign.
pub fn Parts.remainders_ending(self, sign: Int) -> List<Size> {
  claim is_rising(result)
  claim every remainder in result {
    remainder < @period() and @sequences[remainder].final_sign() == sign
  }

  claim every remainder in 0..@period() {
    if @sequences[remainder].final_sign() == sign { result.has(remainder) }
  }

  var remainders = List<Size>()
  for remainder, sequence in @sequences {
    if sequence.final_sign() == sign { remainders.push(remainder) }
  }

  remainders
}

pub fn Parts.add(self, other: Parts, max_period: Limit) -> Parts {
  claim succeeds == @combines_within(other, period_limit(max_period))
  claim if fails PeriodTooLong(refusal) {
    refusal.is_over(max_period) and not @combines_within(other, refusal.needed.value() - 1)
  }

  claim if succeeds { result.period() <= period_limit(max_period) }
  claim if succeeds {
    result.period() == factors.least_multiple(@period(), other.period())
  }

  claim if succeeds {
    every n: Natural {
      result.count(n.value) == @count(n.value) + other.count(n.value)
    }
  }

  period = @shared_period(other, max_period)
  Parts { sequences: List.filled_by(period, r => @part(r, period).add(other.part(r, period))) }
}

pub fn Parts.mul(self, other: Parts, max_period: Limit) -> Parts {
  claim succeeds == @combines_within(other, period_limit(max_period))
  claim if fails PeriodTooLong(refusal) {
    refusal.is_over(max_period) and not @combines_within(other, refusal.needed.value() - 1)
  }

  claim if succeeds { result.period() <= period_limit(max_period) }
  claim if succeeds {
    every n: Natural {
      result.count(n.value) == @count(n.value) * other.count(n.value)
    }
  }

  period = @shared_period(other, max_period)
  Parts { sequences: List.filled_by(period, r => @part(r, period).mul(other.part(r, period))) }
}

pub fn Parts.neg(self) -> Parts {
  claim result.period() == @period()
  claim every n: Natural { result.count(n.value) == -@count(n.value) }

  @scale(Integer.from_int(-1))
}

// Adds the same amount to every count.
pub fn Parts.raise(self, take amount: Integer) -> Parts {
  claim every n: Natural {
    result.count(n.value) == @count(n.value) + (old amount).value()
  }

  constant = Sequence.constant(amount)
  Parts { sequences: @sequences.map(sequence => sequence.add(constant)) }
}

pub fn Parts.scale(self, factor: Integer) -> Parts {
  claim result.period() == @period()
  claim every n: Natural { result.count(n.value) == factor.value() * @count(n.value) }

  Parts { sequences: @sequences.map(sequence => sequence.scale(factor)) }
}

pub fn Parts.pow(self, exponent: Size) -> Parts {
  claim every n: Natural {
    result.count(n.value) == big.power(@count(n.value), exponent)
  }

  Parts { sequences: @sequences.map(sequence => sequence.pow(exponent)) }
}

// The sizes below `period * q + r` are q whole rounds of the parts, and then r more sizes.
pub fn Parts.totals_below(self) -> Parts {
  claim result.period() == @period()
  claim every n: Natural { result.count(n.value) == @total_below(n.value) }

  var round = Sequence.new([])
  for remainder, sequence in @sequences {
    invariant every q: Natural {
      round.value(q.value)
        == @total_below(@period() * q.value + remainder) - @total_below(@period() * q.value)
    }

    proof own_part(self, remainder)
    round = round.add(sequence)
  }

  var sequences = List<Sequence>(), total = round.totals_below()
  prove every q: Natural { total.value(q.value) == @total_below(@period() * q.value) } by {
    whole_rounds(self, round, total, q.value)
  }

  for remainder, sequence in @sequences {
    invariant sequences.size == remainder
    invariant @has_totals(total, remainder)
    invariant every r in 0..remainder { @has_totals(sequences[r], r) }

    next = total.add(sequence)
    sequences.push(total)
    total = next
  }

  Parts { sequences }
}

pub fn Parts.totals_through(self) -> Parts {
  claim every n: Natural { result.count(n.value) == @total_below(n.value + 1) }

  below = @totals_below()
  Parts { sequences: List.filled_by(@period(), r => below.sequences[r].add(@sequences[r])) }
}

// Returns the part for one remainder of a longer period, which is a multiple of this one.
fn Parts.part(self, remainder: Size, period: Period) -> Sequence {
  proved require period % @period() == 0
  claim @has_part(result, remainder, period)

  @sequences[remainder % @period()].section(remainder / @period(), period / @period())
}
