// Totals a body's counts over a loop whose bounds are parts too.
//
// Wherever the loop runs, its total is the difference between two running totals of the body, which
// is one polynomial for each remainder. Wherever it doesn't, the total is 0. Each remainder ends up
// doing one or the other, and that settles the formula. It's wrong just where the loop does the
// opposite and that polynomial isn't 0.
//
// A *lap* is the least common multiple of the body's period and the step.

part of parts

pub type Step = Int where it >= 1

// What running the loop would give.
pub spec fn Parts.total_over(self, start: Int, stop: Int, step: Int) -> Int {
  require step >= 1
  decreases max(stop - start, 0)

  if start >= stop { 0 } else { @count(start) + @total_over(start + step, stop, step) }
}

pub spec fn Parts.loop_total(self, start: Parts, stop: Parts, step: Int, n: Int) -> Int {
  require step >= 1

  @total_over(start.count(n), stop.count(n), step)
}

// A lap, and a period with which both bounds repeat their leftovers by it, are within the limit.
pub spec fn Parts.loops_within(self, start: Parts, stop: Parts, step: Int, limit: Int) -> Bool {
  require step >= 1

  lap = factors.least_multiple(@sequences.size, step)
  lap <= limit and any period in 1..limit + 1 {
    start.divides_with(lap, period) and stop.divides_with(lap, period)
  }
}

// The parts that give a loop's totals at all large sizes, and the first size from which they do.
pub data LoopTotals { parts: Parts, right_from: Integer }

pub spec fn LoopTotals.are_for(self, body: Parts, start: Parts, stop: Parts, step: Int) -> Bool {
  require step >= 1

  first = @right_from.value()
  first >= 0
    and (first == 0 or @parts.count(first - 1) != body.loop_total(start, stop, step, first - 1))
    and every n: Natural {
      n.value < first or @parts.count(n.value) == body.loop_total(start, stop, step, n.value)
    }
}

pub fn Parts.loop_totals(
  self,
  start: Parts,
  stop: Parts,
  step: Step,
  max_period: Limit,
) -> LoopTotals {
  claim (fails PeriodTooLong) == not @loops_within(start, stop, step, period_limit(max_period))
  claim if fails PeriodTooLong(refusal) {
    refusal.is_over(max_period) and not @loops_within(start, stop, step, refusal.needed.value() - 1)
  }

  claim if fails NegativeSize(refusal) { start.is_first_negative(refusal) }
  claim if succeeds {
    start.is_never_negative() and result.are_for(self, start, stop, step)
  }

  claim if succeeds { result.parts.period() <= period_limit(max_period) }

  lap = common_multiple(@period(), step, max_period)
  BoundPeriods { shared, whole } = bound_periods(start, stop, lap, max_period)
  start.check_sizes()

  totals = @totals_if_running(start, stop, step, lap, whole)
  lengths = Parts {
    sequences: List.filled_by(shared, r => stop.part(r, shared).sub(start.part(r, shared))),
  }

  prove every n: Natural {
    lengths.count(n.value) == stop.count(n.value) - start.count(n.value)
  }

  LoopTotals { parts: totals.in_the_end(lengths), right_from: totals.right_from(lengths) }
}

pub spec fn LoopTotals.are_passes_of(self, lengths: Parts) -> Bool {
  first = @right_from.value()
  first >= 0
    and (first == 0 or @parts.count(first - 1) != max(lengths.count(first - 1), 0))
    and every n: Natural {
      n.value < first or @parts.count(n.value) == max(lengths.count(n.value), 0)
    }
}

// Returns the passes of a loop whose lengths are these counts, so a negative one gives 0.
pub fn Parts.passes(self) -> LoopTotals {
  claim result.parts.period() == @period() and result.are_passes_of(self)

  LoopTotals { parts: @in_the_end(self), right_from: @right_from(self) }
}

// The least period that two bounds share, and the least multiple of it with which they both repeat
// their leftovers by a lap.
data BoundPeriods { shared: Period, whole: Period }

spec fn BoundPeriods.suit(self, start: Parts, stop: Parts, lap: Int) -> Bool {
  divides(start.sequences.size, @shared)
    and divides(stop.sequences.size, @shared)
    and divides(@shared, @whole)
    and start.divides_with(lap, @whole)
    and stop.divides_with(lap, @whole)
}

fn bound_periods(start: Parts, stop: Parts, lap: Period, max_period: Limit) -> BoundPeriods {
  claim if succeeds {
    result.suit(start, stop, lap) and result.whole <= period_limit(max_period)
  }

  claim if fails PeriodTooLong(refusal) {
    refusal.is_over(max_period) and every period in 1..refusal.needed.value() {
      not (start.divides_with(lap, period) and stop.divides_with(lap, period))
    }
  }

  proof factors.is_least_multiple(start.period(), stop.period())
  shared = common_multiple(start.period(), stop.period(), max_period)
  for_start = start.leftover_period(lap, max_period)
  for_stop = stop.leftover_period(lap, max_period)
  proof factors.is_least_multiple(for_start, for_stop)
  whole = common_multiple(for_start, for_stop, max_period)
  proof divides_with_multiple(start, lap, for_start, whole)

  // This mirrors the line above.
  proof divides_with_multiple(stop, lap, for_stop, whole)
  proof factors.least_divides(start.period(), stop.period(), whole)
  BoundPeriods { shared, whole }
}

// From each size to the one a step later, these counts grow by the body's count.
spec fn Parts.are_totals_of(self, body: Parts, step: Int) -> Bool {
  every n: Natural {
    @count(n.value + step) == @count(n.value) + body.count(n.value)
  }
}

// Returns the totals of the counts that are a whole number of steps below each size.
fn Parts.totals_by(self, step: Step, lap: Period) -> Parts {
  proved require divides(@period(), lap) and divides(step, lap)
  claim result.period() == lap and result.are_totals_of(self, step)

  proof factors.no_larger(step, lap)

  // These totals only reach back to the start of one lap. The last `step` of them are past its end,
  // so they cover all of it.
  var partial = List.filled(step, Sequence.new([]))
  for remainder in 0..lap {
    invariant partial.size == step + remainder
    invariant every r in 0..step { partial[r].size() == 0 }
    invariant every r in 0..remainder { grows_by_part(self, partial[r], partial[r + step], r, lap) }

    partial.push(partial[remainder].add(@part(remainder, lap)))
  }

  earlier_laps = List.filled_by(step, r => partial[lap + r].totals_below())
  totals = Parts { sequences: List.filled_by(lap, r => partial[r].add(earlier_laps[r % step])) }
  prove every n: Natural {
    totals.count(n.value + step) == totals.count(n.value) + @count(n.value)
  } by {
    laps_join(self, totals, partial, earlier_laps, n.value)
  }

  totals
}

// Returns parts that give the loop's total at each size where it runs.
fn Parts.totals_if_running(
  self,
  start: Parts,
  stop: Parts,
  step: Step,
  lap: Period,
  period: Period,
) -> Parts {
  proved require divides(@period(), lap) and divides(step, lap)
  proved require start.divides_with(lap, period) and stop.divides_with(lap, period)
  claim result.period() == period
  claim every n: Natural {
    if 0 <= start.count(n.value) < stop.count(n.value) {
      result.count(n.value) == @loop_total(start, stop, step, n.value)
    }
  }

  running = @totals_by(step, lap)
  prove every n: Natural {
    from = start.count(n.value)
    to = stop.count(n.value)
    if 0 <= from < to {
      @total_over(from, to, step) == running.count(exit_index(from, to, step)) - running.count(from)
    }
  } by {
    if 0 <= start.count(n.value) < stop.count(n.value) {
      telescopes(running, self, start.count(n.value), stop.count(n.value), step)
    }
  }

  // Stet can't prove that `List.filled_by` would end here, given what `growth` requires.
  var sequences = List<Sequence>()
  for r in 0..period { sequences.push(running.growth(start, stop, step, r, period)) }
  Parts { sequences }
}

// The first index that a loop reaches and doesn't run.
spec fn exit_index(start: Int, stop: Int, step: Int) -> Int {
  require step >= 1

  stop + (start - stop).floor_mod(step)
}

// Returns, for one remainder, how much these running totals grow from the loop's first index to
// the one where it exits. Each bound has one leftover by the step, so that index is always the
// same distance past `stop`.
fn Parts.growth(
  self,
  start: Parts,
  stop: Parts,
  step: Step,
  remainder: Size,
  period: Period,
) -> Sequence {
  proved require divides(step, @period())
  proved require start.divides_with(@period(), period) and stop.divides_with(@period(), period)
  claim every q: Natural {
    from = start.count(period * q.value + remainder)
    to = stop.count(period * q.value + remainder)
    if 0 <= from < to {
      result.value(q.value) == @count(exit_index(from, to, step)) - @count(from)
    }
  }

  starts = start.part(remainder, period)
  stops = stop.part(remainder, period)

  // The period is long enough that each bound has one leftover by a lap.
  proof part_has_one_leftover(start, starts, remainder, period, @period())
  proof part_has_one_leftover(stop, stops, remainder, period, @period())
  overshoot = (starts.first_leftover(step) - stops.first_leftover(step)).floor_mod(step)
  ends = stops.raise(Integer.from_int(overshoot))
  prove every q: Natural {
    ends.value(q.value) == exit_index(starts.value(q.value), stops.value(q.value), step)
  } by {
    same_overshoot(starts, stops, step, @period(), q.value)
  }

  @at_each(ends).sub(@at_each(starts))
}

// These are a loop's lengths, which are its stop less its start. It runs at all the large sizes
// that have this one's remainder.
spec fn Parts.ends_running(self, n: Int) -> Bool {
  @sequences[n.floor_mod(@sequences.size)].final_sign() > 0
}

// Keeps the totals for the remainders where the loop ends up running, and makes the others 0.
fn Parts.in_the_end(self, lengths: Parts) -> Parts {
  proved require divides(lengths.period(), @period())
  claim result.period() == @period()
  claim every n: Natural {
    result.count(n.value) == if lengths.ends_running(n.value) { @count(n.value) } else { 0 }
  } by {
    splits_evenly(n.value % @period(), lengths.period(), @period(), n.value / @period())
  }

  sequences = List.filled_by(@period(), r => {
    if lengths.sequences[r % lengths.period()].final_sign() > 0 {
      @sequences[r]
    } else {
      Sequence.new([])
    }
  })

  Parts { sequences }
}

// At this size the loop doesn't do what it ends up doing, and that changes its total.
spec fn Parts.is_wrong_at(self, lengths: Parts, n: Int) -> Bool {
  (lengths.count(n) > 0) != lengths.ends_running(n) and @count(n) != 0
}

// Returns the first size from which `in_the_end` is right.
fn Parts.right_from(self, lengths: Parts) -> Integer {
  proved require divides(lengths.period(), @period())
  claim result.value() == 0 or (result.value() > 0 and @is_wrong_at(lengths, result.value() - 1))
  claim every n: Natural {
    if n.value >= result.value() { not @is_wrong_at(lengths, n.value) }
  }

  // Searching is the slow work, so it's done with the bounds' own period, which may be far shorter.
  var first = Integer.from_int(0), hints = Hints.new()
  order = lengths.search_order()
  for i, remainder in order {
    // `first` is just past a wrong size, and no remainder so far is wrong after it.
    invariant first.value() == 0 or (first.value() > 0 and @is_wrong_at(lengths, first.value() - 1))
    invariant every n: Natural {
      if n.value >= first.value() and order[..i].has(n.value % lengths.period()) {
        not @is_wrong_at(lengths, n.value)
      }
    }

    if @last_wrong(lengths, remainder, first, edit hints) is some(wrong) {
      first = wrong.add_int(1)
    }
  }

  first
}

// Returns a sequence that dips just where a loop of this length doesn't do what it ends up doing.
fn margin_of(length: Sequence) -> Sequence {
  claim result.final_sign() > 0
  claim every q: Natural {
    (result.value(q.value) <= 0) == ((length.value(q.value) > 0) != (length.final_sign() > 0))
  }

  if length.final_sign() > 0 { return length }

  // A length is positive just where `1 - length` isn't.
  shortfall = length.neg().raise(Integer.from_int(1))
  proof shortfall_ends_positive(length, shortfall)
  shortfall
}

// Returns the last size from `first` on, with this remainder by the lengths' period, where
// `in_the_end` is wrong.
//
// If this or its helpers had a `proved require`, a program that says `must terminate` couldn't
// prove that its loop ends.
fn Parts.last_wrong(
  self,
  lengths: Parts,
  remainder: Size,
  first: Integer,
  edit hints: Hints,
) -> Integer? {
  spec period = lengths.sequences.size
  require @period() % lengths.period() == 0 and remainder < lengths.period() and first.sign() >= 0
  claim if result is some(last) {
    last.value() >= first.value() and @is_wrong_at(lengths, last.value())
  }

  claim every n: Natural {
    if n.value >= first.value()
        and n.value % period == remainder
        and @is_wrong_at(lengths, n.value) {
      result is some(last) and n.value <= last.value()
    }
  }

  margin = margin_of(lengths.sequences[remainder])
  var dips = Dips.from(margin, lengths.position_from(first, remainder))
  while dips.next(edit hints) is some(dip) {
    invariant every n: Natural {
      if n.value >= first.value()
          and n.value % period == remainder
          and @is_wrong_at(lengths, n.value) {
        dips.is_left(n.value / period) and dips.is_in_dip(n.value / period)
      }
    }

    decreases dips.end()

    sizes = lengths.sizes_at(dip, remainder)
    prove every n: Natural {
      if n.value >= first.value()
          and n.value % period == remainder
          and @is_wrong_at(lengths, n.value) {
        dips.is_left(n.value / period) or sizes.covers(n.value)
      }
    }

    if @last_nonzero_size(sizes, remainder, lengths.period()) is some(last) { return last }
  }

  none
}

// The size is in the interval, it has this remainder by the period, and its count isn't 0.
spec fn Parts.is_nonzero_in(self, sizes: Interval, remainder: Int, period: Int, n: Int) -> Bool {
  period > 0 and n >= 0 and n % period == remainder and sizes.covers(n) and @count(n) != 0
}

// Returns the last of these sizes whose count isn't 0, and that has this remainder by the period.
// That period divides this one, so several parts may share the remainder.
fn Parts.last_nonzero_size(self, sizes: Interval, remainder: Size, period: Period) -> Integer? {
  require @period() % period == 0 and remainder < period
  claim if result is some(last) and sizes.low.value() >= 0 {
    @is_nonzero_in(sizes, remainder, period, last.value())
  }

  claim every n: Natural {
    if @is_nonzero_in(sizes, remainder, period, n.value) {
      result is some(last) and n.value <= last.value()
    }
  }

  var latest: Integer? = none
  for round in 0..@period() / period {
    invariant if latest is some(last) and sizes.low.value() >= 0 {
      @is_nonzero_in(sizes, remainder, period, last.value())
    }

    invariant every n: Natural {
      if @is_nonzero_in(sizes, remainder, period, n.value)
          and n.value % @period() / period < round {
        latest is some(last) and n.value <= last.value()
      }
    }

    own = period * round + remainder
    position = last_nonzero_position(@sequences[own], sizes.section(own, @period()))
    prove every n: Natural {
      if @is_nonzero_in(sizes, remainder, period, n.value)
          and n.value % @period() / period == round {
        position is some(last) and n.value <= @period() * last.value() + own
      }
    } by {
      q = Natural { value: n.value / @period() }
      prove n.value == @period() * q.value + own
      prove position is some(last) and q.value <= last.value()
    }

    size = @size_at(position else continue, own)
    if latest is some(last) and last.compare(size) > 0 { continue }
    latest = size
  }

  latest
}
