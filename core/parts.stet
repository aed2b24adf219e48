// A formula's *parts* are a sequence for each remainder, so their number is its period. The count
// at the size `period * q + r` is the value of part r at position q.

import big { Integer }
import ./search
import ./sequence { Divisor, Sequence, divide }

pub type Period = Int where 1 <= it <= Size.max_items()

// The work would need a period of at least `needed`.
pub data PeriodTooLong { needed: Integer, max_period: Size }

pub PeriodTooLong is Shown {
  fn text(self) -> Text {
    "the formula needs a period of at least {@needed}, but max_period is {@max_period}"
  }
}

pub type Parts { pub readonly sequences: List<Sequence> } where sequences.size > 0

// The parts of a formula that's one polynomial.
pub fn Parts.single(take sequence: Sequence) -> Parts { Parts { sequences: [sequence] } }

pub fn Parts.period(self) -> Period { @sequences.size }

// Returns the count at a size, which isn't negative.
pub fn Parts.at(self, size: Integer) -> Integer {
  division = divide(size, Integer.from_int(@period()))
  remainder = division.remainder.to_int() else panic("a remainder is less than the period")
  @sequences[remainder].at(division.quotient)
}

// Returns, in order, the remainders whose counts end up with this sign.
pub fn Parts.remainders_ending(self, sign: Int) -> List<Size> {
  var remainders = List<Size>()
  for remainder, sequence in @sequences {
    if sequence.final_sign() == sign { remainders.push(remainder) }
  }

  remainders
}

// Returns the first size from which every count is positive. Each part has to end up positive.
pub fn Parts.positive_from(self) -> Integer {
  var first = Integer.from_int(0)
  for remainder, sequence in @sequences {
    position = search.last_dip(sequence) else continue
    after_dip = position.mul_int(@period()).add_int(remainder + 1)
    if after_dip.compare(first) > 0 { first = after_dip }
  }

  first
}

pub fn Parts.add(self, other: Parts, max_period: Size) -> Parts {
  period = common_multiple(@period(), other.period(), max_period)
  Parts { sequences: List.filled_by(period, r => @part(r, period).add(other.part(r, period))) }
}

pub fn Parts.mul(self, other: Parts, max_period: Size) -> Parts {
  period = common_multiple(@period(), other.period(), max_period)
  Parts { sequences: List.filled_by(period, r => @part(r, period).mul(other.part(r, period))) }
}

// Adds the same amount to every count.
pub fn Parts.raise(self, take amount: Integer) -> Parts {
  constant = Sequence.new([amount])
  Parts { sequences: @sequences.map(sequence => sequence.add(constant)) }
}

pub fn Parts.scale(self, factor: Integer) -> Parts {
  Parts { sequences: @sequences.map(sequence => sequence.scale(factor)) }
}

pub fn Parts.pow(self, exponent: Size) -> Parts {
  Parts { sequences: @sequences.map(sequence => sequence.pow(exponent)) }
}

// The sizes below `period * q + r` are q whole rounds of the parts, and then r more sizes.
pub fn Parts.totals_below(self) -> Parts {
  var round = Sequence.new([])
  for sequence in @sequences { round = round.add(sequence) }

  var sequences = List<Sequence>(), total = round.totals_below()
  for sequence in @sequences {
    next = total.add(sequence)
    sequences.push(total)
    total = next
  }

  Parts { sequences }
}

pub fn Parts.totals_through(self) -> Parts {
  below = @totals_below()
  Parts { sequences: List.filled_by(@period(), r => below.sequences[r].add(@sequences[r])) }
}

// Lengthens the period until each part leaves just one remainder, and then divides each. Every pass
// lengthens it only by what's unavoidable, and there are no more passes than the degree.
pub fn Parts.floor_div(take self, divisor: Divisor, max_period: Size) -> Parts {
  var parts = self
  while not parts.sequences.all(sequence => sequence.has_one_remainder(divisor)) {
    parts = parts.spread(parts.period_needed(divisor, max_period))
  }

  Parts { sequences: parts.sequences.map(sequence => sequence.floor_div(divisor)) }
}

fn Parts.period_needed(self, divisor: Divisor, max_period: Size) -> Period {
  var period = @period()
  for sequence in @sequences {
    needed = allowed(sequence.stride_needed(divisor).mul_int(@period()), max_period)
    period = common_multiple(period, needed, max_period)
  }

  period
}

// Returns the same counts with their shortest period. That divides every other period, so it's
// reached by taking out one prime factor at a time.
pub fn Parts.shortest(take self) -> Parts {
  var parts = self
  for prime in prime_factors(parts.period()) {
    while parts.period() % prime == 0 { parts = parts.merged(parts.period() / prime) else break }
  }

  parts
}

// Returns the same counts with a period that divides this one, or none if they don't have it.
fn Parts.merged(self, period: Period) -> Parts? {
  var sequences = List<Sequence>()
  for remainder in 0..period { sequences.push(try @merged_part(remainder, period)) }
  Parts { sequences }
}

// Only one sequence could stand for all the parts that share this remainder: the one that starts
// with the right counts. So this makes it, and sees whether it splits back into those parts.
fn Parts.merged_part(self, remainder: Size, period: Period) -> Sequence? {
  first_counts = List.filled_by(@sequences[remainder].size(), i => {
    @at(Integer.from_int(period).mul_int(i).add_int(remainder))
  })

  candidate = Sequence.starting_with(first_counts)
  stride = @period() / period
  for start in 0..stride {
    if candidate.section(start, stride) != @sequences[period * start + remainder] { return none }
  }

  candidate
}

// Returns the same counts with a longer period, which is a multiple of this one.
fn Parts.spread(self, period: Period) -> Parts {
  Parts { sequences: List.filled_by(period, remainder => @part(remainder, period)) }
}

// Returns the part for one remainder of a longer period, which is a multiple of this one.
fn Parts.part(self, remainder: Size, period: Period) -> Sequence {
  @sequences[remainder % @period()].section(remainder / @period(), period / @period())
}

// Returns the least one.
fn common_multiple(a: Period, b: Period, max_period: Size) -> Period {
  allowed(Integer.from_int(a / a.gcd(b)).mul_int(b), max_period)
}

// Returns each prime once.
fn prime_factors(number: Period) -> List<Period> {
  var primes = List<Period>(), rest = number, candidate = 2
  while candidate * candidate <= rest {
    if rest % candidate == 0 { primes.push(candidate) }
    while rest % candidate == 0 { rest /= candidate }
    candidate += 1
  }

  if rest > 1 { primes.push(rest) }
  primes
}

fn allowed(needed: Integer, max_period: Size) -> Period {
  limit = min(max_period, Size.max_items())
  if needed.to_int() is some(period) and period <= limit { return period }
  fail PeriodTooLong { needed, max_period: limit }
}
