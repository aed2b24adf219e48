// Totals a body's counts over a loop whose bounds are parts too.
//
// Wherever the loop runs, its total is the difference between two running totals of the body, which
// is one polynomial for each remainder. It runs where its length, `stop - start`, is positive, and
// elsewhere the total is 0. eventual.stet joins the two.
//
// A *lap* is the least common multiple of the body's period and the step.

part of parts

pub type Step = Int where it >= 1

// What running the loop would give.
pub spec fn Parts.total_over(self, start: Int, stop: Int, step: Int) -> Int {
  require step >= 1
  decreases max(stop - start, 0)

  if start >= stop { 0 } else { @count(start) + @total_over(start + step, stop, step) }
}

pub spec fn Parts.loop_total(self, start: Parts, stop: Parts, step: Int, n: Int) -> Int {
  require step >= 1

  @total_over(start.count(n), stop.count(n), step)
}

// A lap, and a period with which both bounds repeat their leftovers by it, are within the limit.
pub spec fn Parts.loops_within(self, start: Parts, stop: Parts, step: Int, limit: Int) -> Bool {
  require step >= 1

  lap = factors.least_multiple(@sequences.size, step)
  lap <= limit and any period in 1..limit + 1 {
    start.divides_with(lap, period) and stop.divides_with(lap, period)
  }
}

pub spec fn Eventual.is_loop_total(
  self,
  body: Parts,
  start: Parts,
  stop: Parts,
  step: Int,
) -> Bool {
  require step >= 1

  first = @right_from.value()
  first >= 0
    and (first == 0 or @parts.count(first - 1) != body.loop_total(start, stop, step, first - 1))
    and every n: Natural {
      n.value < first or @parts.count(n.value) == body.loop_total(start, stop, step, n.value)
    }
}

pub fn Parts.loop_totals(
  self,
  start: Parts,
  stop: Parts,
  step: Step,
  max_period: Limit,
) -> Eventual {
  claim (fails PeriodTooLong) == not @loops_within(start, stop, step, period_limit(max_period))
  claim if fails PeriodTooLong(refusal) {
    refusal.is_over(max_period) and not @loops_within(start, stop, step, refusal.needed.value() - 1)
  }

  claim if fails NegativeSize(refusal) { start.is_first_negative(refusal) }
  claim if succeeds {
    start.is_never_negative() and result.is_loop_total(self, start, stop, step)
  }

  claim if succeeds { result.parts.period() <= period_limit(max_period) }

  lap = common_multiple(@period(), step, max_period)
  BoundPeriods { shared, whole } = bound_periods(start, stop, lap, max_period)
  start.check_sizes()

  totals = @totals_if_running(start, stop, step, lap, whole)
  lengths = Parts {
    sequences: List.filled_by(shared, r => stop.part(r, shared).sub(start.part(r, shared))),
  }

  prove every n: Natural {
    lengths.count(n.value) == stop.count(n.value) - start.count(n.value)
  }

  totals.where_positive(lengths)
}

// The least period that two bounds share, and the least multiple of it with which they both repeat
// their leftovers by a lap.
data BoundPeriods { shared: Period, whole: Period }

spec fn BoundPeriods.suit(self, start: Parts, stop: Parts, lap: Int) -> Bool {
  divides(start.sequences.size, @shared)
    and divides(stop.sequences.size, @shared)
    and divides(@shared, @whole)
    and start.divides_with(lap, @whole)
    and stop.divides_with(lap, @whole)
}

fn bound_periods(start: Parts, stop: Parts, lap: Period, max_period: Limit) -> BoundPeriods {
  claim if succeeds {
    result.suit(start, stop, lap) and result.whole <= period_limit(max_period)
  }

  claim if fails PeriodTooLong(refusal) {
    refusal.is_over(max_period) and every period in 1..refusal.needed.value() {
      not (start.divides_with(lap, period) and stop.divides_with(lap, period))
    }
  }

  proof factors.is_least_multiple(start.period(), stop.period())
  shared = common_multiple(start.period(), stop.period(), max_period)
  for_start = start.leftover_period(lap, max_period)
  for_stop = stop.leftover_period(lap, max_period)
  proof factors.is_least_multiple(for_start, for_stop)
  whole = common_multiple(for_start, for_stop, max_period)
  proof divides_with_multiple(start, lap, for_start, whole)

  // This mirrors the line above.
  proof divides_with_multiple(stop, lap, for_stop, whole)
  proof factors.least_divides(start.period(), stop.period(), whole)
  BoundPeriods { shared, whole }
}

// From each size to the one a step later, these counts grow by the body's count.
spec fn Parts.are_totals_of(self, body: Parts, step: Int) -> Bool {
  every n: Natural {
    @count(n.value + step) == @count(n.value) + body.count(n.value)
  }
}

// Returns the totals of the counts that are a whole number of steps below each size.
fn Parts.totals_by(self, step: Step, lap: Period) -> Parts {
  proved require divides(@period(), lap) and divides(step, lap)
  claim result.period() == lap and result.are_totals_of(self, step)

  // These totals only reach back to the start of one lap. The last `step` of them are past its end,
  // so they cover all of it.
  var partial = List.filled(step, Sequence.new([]))
  for remainder in 0..lap {
    invariant partial.size == step + remainder
    invariant every r in 0..step { partial[r].size() == 0 }
    invariant every r in 0..remainder { grows_by_part(self, partial[r], partial[r + step], r, lap) }

    partial.push(partial[remainder].add(@part(remainder, lap)))
  }

  earlier_laps = List.filled_by(step, r => partial[lap + r].totals_below())
  totals = Parts { sequences: List.filled_by(lap, r => partial[r].add(earlier_laps[r % step])) }
  prove every n: Natural {
    totals.count(n.value + step) == totals.count(n.value) + @count(n.value)
  } by {
    laps_join(self, totals, partial, earlier_laps, n.value)
  }

  totals
}

// Returns parts that give the loop's total at each size where it runs.
fn Parts.totals_if_running(
  self,
  start: Parts,
  stop: Parts,
  step: Step,
  lap: Period,
  period: Period,
) -> Parts {
  proved require divides(@period(), lap) and divides(step, lap)
  proved require start.divides_with(lap, period) and stop.divides_with(lap, period)
  claim result.period() == period
  claim every n: Natural {
    if 0 <= start.count(n.value) < stop.count(n.value) {
      result.count(n.value) == @loop_total(start, stop, step, n.value)
    }
  }

  running = @totals_by(step, lap)
  prove every n: Natural {
    from = start.count(n.value)
    to = stop.count(n.value)
    if 0 <= from < to {
      @total_over(from, to, step) == running.count(exit_index(from, to, step)) - running.count(from)
    }
  } by {
    if 0 <= start.count(n.value) < stop.count(n.value) {
      telescopes(running, self, start.count(n.value), stop.count(n.value), step)
    }
  }

  // Stet can't prove that `List.filled_by` would end here, given what `growth` requires.
  var sequences = List<Sequence>()
  for r in 0..period { sequences.push(running.growth(start, stop, step, r, period)) }
  Parts { sequences }
}

// The first index that a loop reaches and doesn't run.
spec fn exit_index(start: Int, stop: Int, step: Int) -> Int {
  require step >= 1

  stop + (start - stop).floor_mod(step)
}

// Returns, for one remainder, how much these running totals grow from the loop's first index to
// the one where it exits. Each bound has one leftover by the step, so that index is always the
// same distance past `stop`.
fn Parts.growth(
  self,
  start: Parts,
  stop: Parts,
  step: Step,
  remainder: Size,
  period: Period,
) -> Sequence {
  proved require divides(step, @period())
  proved require start.divides_with(@period(), period) and stop.divides_with(@period(), period)
  claim every q: Natural {
    from = start.count(period * q.value + remainder)
    to = stop.count(period * q.value + remainder)
    if 0 <= from < to {
      result.value(q.value) == @count(exit_index(from, to, step)) - @count(from)
    }
  }

  starts = start.part(remainder, period)
  stops = stop.part(remainder, period)

  // The period is long enough that each bound has one leftover by a lap.
  proof part_has_one_leftover(start, starts, remainder, period, @period())
  proof part_has_one_leftover(stop, stops, remainder, period, @period())
  overshoot = (starts.first_leftover(step) - stops.first_leftover(step)).floor_mod(step)
  ends = stops.raise(Integer.from_int(overshoot))
  prove every q: Natural {
    ends.value(q.value) == exit_index(starts.value(q.value), stops.value(q.value), step)
  } by {
    same_overshoot(starts, stops, step, @period(), q.value)
  }

  @at_each(ends).sub(@at_each(starts))
}
