// Which periods some counts can be given, however they're stored. Nothing here is compiled.

import ./closure
import ./newton { Natural, exact, value }
import ./parts { Parts }
import ./ratio { Ratio }
import ./sequence { Sequence }

// For each remainder, some polynomial in n gives the counts.
pub spec fn fits_period(counts: Parts, period: Int) -> Bool {
  every remainder in 0..period {
    any polynomial: Ratio { follows(counts, polynomial, remainder, period) }
  }
}

pub spec fn has_shortest_period(counts: Parts) -> Bool {
  every period in 1..counts.sequences.size { not fits_period(counts, period) }
}

// The polynomial gives the counts at the sizes `stride * q + start`.
pub spec fn follows(counts: Parts, polynomial: Ratio, start: Int, stride: Int) -> Bool {
  every q: Natural { gives(counts, polynomial, stride * q.value + start) }
}

pub spec fn gives(counts: Parts, polynomial: Ratio, n: Int) -> Bool {
  value(polynomial.numerator, n) == polynomial.denominator * counts.count(n)
}

// A part, as a polynomial in n.
spec fn own(counts: Parts, remainder: Int) -> Ratio {
  require 0 <= remainder < counts.sequences.size

  ratio.stretched(exact(counts.sequences[remainder].differences), remainder, counts.sequences.size)
}

proof fn follows_own(counts: Parts, remainder: Int) {
  spec period = counts.sequences.size

  require 0 <= remainder < period

  claim follows(counts, own(counts, remainder), remainder, period)

  prove every q: Natural {
    gives(counts, own(counts, remainder), period * q.value + remainder)
  } by {
    ratio.stretched_value(
      exact(counts.sequences[remainder].differences),
      remainder,
      period,
      q.value,
    )
  }
}

pub proof fn fits_own_period(counts: Parts) {
  claim fits_period(counts, counts.sequences.size)

  prove every remainder in 0..counts.sequences.size {
    any polynomial: Ratio {
      follows(counts, polynomial, remainder, counts.sequences.size)
    }
  } by {
    follows_own(counts, remainder)
  }
}

// A polynomial that gives the counts at some evenly spaced sizes gives them at any evenly spaced
// few of those.
proof fn thinned(
  counts: Parts,
  polynomial: Ratio,
  start: Int,
  stride: Int,
  skip: Int,
  factor: Int,
) {
  require follows(counts, polynomial, start, stride), skip >= 0, factor >= 0
  claim follows(counts, polynomial, stride * skip + start, stride * factor)
}

// Two polynomials that give the counts at the same sizes can stand in for each other.
proof fn stands_in(counts: Parts, a: Ratio, b: Ratio, start: Int, stride: Int, n: Int) {
  require start >= 0, stride > 0, n >= 0
  require follows(counts, a, start, stride), follows(counts, b, start, stride), gives(counts, b, n)
  claim gives(counts, a, n)

  ratio.agree_everywhere(a, b, start, stride, n)
}

// So one that gives the counts from `start` by any stride also gives those with the same remainder
// as `start`, for any period that fits.
proof fn spreads(counts: Parts, polynomial: Ratio, start: Int, stride: Int, period: Int) {
  require start >= 0, stride > 0, period > 0
  require follows(counts, polynomial, start, stride), fits_period(counts, period)
  claim follows(counts, polynomial, start % period, period)

  remainder = start % period
  prove every other: Ratio {
    if follows(counts, other, remainder, period) { follows(counts, polynomial, remainder, period) }
  } by {
    thinned(counts, other, remainder, period, start / period, stride)
    prove every q: Natural { gives(counts, polynomial, period * q.value + remainder) } by {
      stands_in(counts, polynomial, other, start, stride * period, period * q.value + remainder)
    }
  }
}

// With two periods that fit, a polynomial can step forward by the longer and back by the shorter.
proof fn steps(counts: Parts, polynomial: Ratio, start: Int, short: Int, long: Int, q: Int) {
  require 0 < short < long, start >= 0, q >= 0
  require fits_period(counts, short), fits_period(counts, long)
  require follows(counts, polynomial, start, short)
  decreases q
  claim follows(counts, polynomial, (long - short) * q + start, short)

  if q > 0 {
    from = (long - short) * (q - 1) + start
    to = from + long - short
    steps(counts, polynomial, start, short, long, q - 1)
    thinned(counts, polynomial, from % long, long, from / long + 1, 1)
    spreads(counts, polynomial, from + long, long, short)
    thinned(counts, polynomial, to % short, short, to / short, 1)
  }
}

proof fn difference_fits(counts: Parts, short: Int, long: Int) {
  require 0 < short < long, fits_period(counts, short), fits_period(counts, long)
  claim fits_period(counts, long - short)

  prove every start in 0..long - short {
    any polynomial: Ratio { follows(counts, polynomial, start, long - short) }
  } by {
    prove every polynomial: Ratio {
      if follows(counts, polynomial, start % short, short) {
        follows(counts, polynomial, start, long - short)
      }
    } by {
      thinned(counts, polynomial, start % short, short, start / short, 1)
      prove every q: Natural { gives(counts, polynomial, (long - short) * q.value + start) } by {
        steps(counts, polynomial, start, short, long, q.value)
      }
    }
  }
}

pub spec fn common_divisor(a: Int, b: Int) -> Int {
  require a > 0, b > 0
  decreases a + b
  claim 0 < result <= min(a, b) and a % result == 0 and b % result == 0

  if a == b { a } else if a < b { common_divisor(a, b - a) } else { common_divisor(a - b, b) }
}

// If two periods fit, then by Euclid's algorithm, so does their greatest common divisor.
pub proof fn divisor_fits(counts: Parts, a: Int, b: Int) {
  require a > 0, b > 0, fits_period(counts, a), fits_period(counts, b)
  decreases a + b
  claim fits_period(counts, common_divisor(a, b))

  if a < b {
    difference_fits(counts, a, b)
    divisor_fits(counts, a, b - a)
  } else if b < a {
    // This mirrors the case above.
    difference_fits(counts, b, a)
    divisor_fits(counts, a - b, b)
  }
}

pub proof fn multiple_fits(counts: Parts, period: Int, factor: Int) {
  require period > 0, factor > 0, fits_period(counts, period)
  claim fits_period(counts, period * factor)

  prove every start in 0..period * factor {
    any polynomial: Ratio { follows(counts, polynomial, start, period * factor) }
  } by {
    prove every polynomial: Ratio {
      if follows(counts, polynomial, start % period, period) {
        follows(counts, polynomial, start, period * factor)
      }
    } by {
      thinned(counts, polynomial, start % period, period, start / period, factor)
    }
  }
}

pub proof fn same_counts_fit(a: Parts, b: Parts, period: Int) {
  require a.same_counts(b), period > 0, fits_period(a, period)
  claim fits_period(b, period)
}

// If a shorter period fits, a sequence that starts with one remainder's counts goes on giving them.
pub proof fn goes_on(counts: Parts, fit: Sequence, remainder: Int, period: Int, q: Int) {
  require 0 <= remainder < period <= counts.sequences.size, q >= 0, fits_period(counts, period)

  spec size = counts.sequences[remainder].differences.size

  require fit.differences.size <= size
  require every i in 0..size { fit.value(i) == counts.count(period * i + remainder) }

  claim fit.value(q) == counts.count(period * q + remainder)

  polynomial = own(counts, remainder)
  follows_own(counts, remainder)
  spreads(counts, polynomial, remainder, counts.sequences.size, period)
  prove follows(counts, polynomial, remainder, period)
  numerator = ratio.scaled(polynomial.denominator, exact(fit.differences))
  prove every i in 0..size {
    value(numerator, i) == value(polynomial.numerator, period * i + remainder)
  }

  closure.fits_section(numerator, polynomial.numerator, remainder, period, q)
  ratio.scaled_value(polynomial.denominator, exact(fit.differences), q)
}

// This factor can't be taken out of the period.
pub spec fn keeps_factor(counts: Parts, period: Int, factor: Int) -> Bool {
  factor > 0 and (period % factor != 0 or not fits_period(counts, period / factor))
}

// Then nor can a multiple of it, from this period or from one that divides it.
pub proof fn still_keeps(counts: Parts, period: Int, factor: Int, shorter: Int, multiple: Int) {
  require keeps_factor(counts, period, factor), period > 0
  require shorter > 0, period % shorter == 0, multiple > 0, multiple % factor == 0
  claim keeps_factor(counts, shorter, multiple)

  if shorter % multiple == 0 and fits_period(counts, shorter / multiple) {
    fitting = shorter / multiple
    times = period / shorter * (multiple / factor)
    prove shorter == fitting * multiple and multiple == multiple / factor * factor
    prove period == fitting * times * factor
    multiple_fits(counts, fitting, times)
  }
}

// A shorter period would share a divisor with this one, and that would fit too.
pub proof fn is_shortest(counts: Parts, original: Parts) {
  spec period = counts.sequences.size

  require counts.same_counts(original)
  require every factor in 2..period + 1 { keeps_factor(original, period, factor) }

  claim has_shortest_period(counts)

  prove every shorter in 1..period { not fits_period(counts, shorter) } by {
    if fits_period(counts, shorter) {
      divisor = common_divisor(shorter, period)
      fits_own_period(counts)
      divisor_fits(counts, shorter, period)
      same_counts_fit(counts, original, divisor)
      factor = period / divisor
      prove keeps_factor(original, period, factor)
    }
  }
}

// There's only one way to store some counts with their shortest period.
pub proof fn shortest_is_unique(a: Parts, b: Parts) {
  require a.same_counts(b), has_shortest_period(a), has_shortest_period(b)
  claim a == b

  period = a.sequences.size
  fits_own_period(a)
  same_counts_fit(a, b, period)
  same_counts_fit(b, a, b.sequences.size)
  prove every r in 0..period { a.sequences[r] == b.sequences[r] } by {
    a.sequences[r].equals_by_values(b.sequences[r])
  }
}

// Counts that agree from some size on agree at every size.
pub proof fn agree_earlier(a: Parts, b: Parts, from: Int, n: Int) {
  require from >= 0, n >= 0
  require every size: Natural {
    size.value < from or a.count(size.value) == b.count(size.value)
  }

  claim a.count(n) == b.count(n)

  ours = own(a, n % a.sequences.size)
  theirs = own(b, n % b.sequences.size)
  stride = a.sequences.size * b.sequences.size
  follows_from(a, n, b.sequences.size)
  follows_from(b, n, a.sequences.size)
  prove every q: Natural {
    ratio.agree_at(ours, theirs, stride * q.value + (stride * from + n))
  } by {
    later = Natural { value: q.value + from }
    size = Natural { value: stride * later.value + n }
    prove gives(a, ours, size.value) and gives(b, theirs, size.value)
    prove a.count(size.value) == b.count(size.value)
  }

  ratio.agree_everywhere(ours, theirs, stride * from + n, stride, n)
  first = Natural { value: 0 }
  prove gives(a, ours, stride * first.value + n) and gives(b, theirs, stride * first.value + n)
}

proof fn follows_from(counts: Parts, n: Int, factor: Int) {
  spec period = counts.sequences.size

  require n >= 0, factor > 0

  claim follows(counts, own(counts, n % period), n, period * factor)

  follows_own(counts, n % period)
  thinned(counts, own(counts, n % period), n % period, period, n / period, factor)
}
