// Totals a body's counts over a loop whose bounds are parts too.
//
// Wherever the loop runs, its total is the difference between two running totals of the body, which
// is one polynomial for each remainder. Wherever it doesn't, the total is 0. Each remainder ends up
// doing one or the other, and that settles the formula. It's wrong just where the loop does the
// opposite and that polynomial isn't 0.

part of parts

pub type Step = Int where it >= 1

// The parts that give a loop's totals at all large sizes, and the first size from which they do.
pub data LoopTotals { parts: Parts, right_from: Integer }

// Whether a loop runs at all large positions, and the positions where it does the opposite.
data Outlook { ends_running: Bool, exceptions: List<Dip> }

// The loop runs where `length`, which is its stop less its start, is positive.
fn Outlook.of(length: Sequence) -> Outlook {
  if length.final_sign() > 0 {
    return Outlook { ends_running: true, exceptions: search.dips(length) }
  }

  shortfall = length.neg().raise(Integer.from_int(1))
  Outlook { ends_running: false, exceptions: search.dips(shortfall) }
}

pub fn Parts.loop_totals(
  self,
  start: Parts,
  stop: Parts,
  step: Step,
  max_period: Limit,
) -> LoopTotals {
  lap = common_multiple(@period(), step, max_period)
  shared = start.shared_period(stop, max_period)
  period = common_multiple(
    start.remainder_period(lap, max_period),
    stop.remainder_period(lap, max_period),
    max_period,
  )

  start.check_sizes()

  // Searching is the slow work, so it's done with the bounds' own period, which may be far shorter.
  outlooks =
    List.filled_by(shared, r => Outlook.of(stop.part(r, shared).sub(start.part(r, shared))))
  running = @totals_by(step, lap)
  var sequences = List<Sequence>(), right_from = Integer.from_int(0)
  for remainder in 0..period {
    outlook = outlooks[remainder % shared]
    total = running.between(start.part(remainder, period), stop.part(remainder, period), step)
    for exception in outlook.exceptions {
      positions = exception.section(remainder / shared, period / shared)
      wrong = search.last_nonzero(total, positions) else continue
      after_wrong = wrong.mul_int(period).add_int(remainder + 1)
      if after_wrong.compare(right_from) > 0 { right_from = after_wrong }
    }

    sequences.push(if outlook.ends_running { total } else { Sequence.new([]) })
  }

  LoopTotals { parts: Parts { sequences }, right_from }
}

// Returns the totals of the counts that are a whole number of steps below each size. `lap` is a
// multiple of both the period and the step.
fn Parts.totals_by(self, step: Step, lap: Period) -> Parts {
  // These only reach back to the start of the size's own lap. Those past its end cover all of it.
  var partial = List.filled(step, Sequence.new([]))
  for remainder in 0..lap { partial.push(partial[remainder].add(@part(remainder, lap))) }

  earlier_laps = List.filled_by(step, r => partial[lap + r].totals_below())
  Parts { sequences: List.filled_by(lap, r => partial[r].add(earlier_laps[r % step])) }
}

// Returns how much these running totals grow from `start` to the index at which a loop ends. Each
// bound leaves one remainder by the period, so that index is always the same way past `stop`.
fn Parts.between(self, start: Sequence, stop: Sequence, step: Step) -> Sequence {
  overshoot = (start.first_remainder(step) - stop.first_remainder(step)).floor_mod(step)
  @at_each(stop.raise(Integer.from_int(overshoot))).sub(@at_each(start))
}
