// Merges the parts that agree, to reach the shortest period.

part of parts

// Returns the same counts with their shortest period. That divides every other period, so it's
// reached by taking out one factor at a time. If a factor can't be taken out, nor can its
// multiples, so only primes are ever tried.
pub fn Parts.shortest(take self) -> Parts {
  claim result.same_counts(old self) and has_shortest_period(result)
  claim result.period() <= (old self).period() and divides(result.period(), (old self).period())

  var parts = self, period = parts.period(), factor = 2, refused = List<Int>()
  while factor <= period {
    invariant period == parts.period() and divides(period, (old self).period())

    // No smaller factor can be taken out.
    invariant every tried in 2..factor { keeps_factor(old self, period, tried) }
    invariant every tried in refused {
      2 <= tried < factor and keeps_factor(old self, period, tried)
    }

    decreases period - factor

    if period % factor != 0 or refused.any(smaller => factor % smaller == 0) {
      prove every tried in refused {
        if factor % tried == 0 { keeps_factor(old self, period, factor) }
      } by {
        periods.still_keeps(old self, period, tried, period, factor)
      }

      factor += 1
    } else if parts.merged(period / factor) is some(fewer) {
      parts = fewer
      period /= factor
    } else {
      prove not fits_period(old self, period / factor) by {
        if fits_period(old self, period / factor) {
          periods.same_counts_fit(old self, parts, period / factor)
        }
      }

      refused.push(factor)
      factor += 1
    }
  }

  proof periods.is_shortest(parts, old self)
  parts
}

// Returns the same counts with a period that divides this one, or none if they don't have it.
fn Parts.merged(self, period: Period) -> Parts? {
  proved require @period() % period == 0
  claim if result is some(fewer) {
    fewer.same_counts(self) and fewer.period() == period
  } else {
    not fits_period(self, period)
  }

  var sequences = List<Sequence>()
  for remainder in 0..period { sequences.push(try @merged_part(remainder, period)) }
  Parts { sequences }
}

// Only one sequence could stand for all the parts that share this remainder: the one that starts
// with the right counts. So this makes it, and sees whether it splits back into those parts.
fn Parts.merged_part(self, remainder: Size, period: Period) -> Sequence? {
  proved require @period() % period == 0 and remainder < period
  claim if result is some(sequence) {
    @has_part(sequence, remainder, period)
  } else {
    not fits_period(self, period)
  }

  first_counts = List.filled_by(@sequences[remainder].size(), i => {
    @at(Integer.from_int(period).mul_int(i).add_int(remainder))
  })

  candidate = Sequence.starting_with(first_counts)
  prove if fits_period(self, period) { @has_part(candidate, remainder, period) } by {
    prove every q: Natural {
      candidate.value(q.value) == @count(period * q.value + remainder)
    } by {
      periods.goes_on(self, candidate, remainder, period, q.value)
    }
  }

  stride = @period() / period
  for start in 0..stride {
    section = candidate.section(start, stride)
    prove if fits_period(self, period) { section == @sequences[period * start + remainder] } by {
      splits_back(self, candidate, section, remainder, period, start)
    }

    if section != @sequences[period * start + remainder] { return none }
  }

  prove every q: Natural {
    candidate.value(q.value) == @count(period * q.value + remainder)
  } by {
    interleaved(self, candidate, remainder, period, q.value)
  }

  candidate
}
