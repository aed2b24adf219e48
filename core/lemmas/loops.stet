// Steps for the proofs in loops.stet.

part of parts

// The gaps from one sequence to the other are the counts that leave this remainder.
spec fn grows_by_part(body: Parts, from: Sequence, to: Sequence, remainder: Int, lap: Int) -> Bool {
  every q: Natural {
    to.value(q.value) == from.value(q.value) + body.count(lap * q.value + remainder)
  }
}

// A step adds the body's count to the total, even one that goes on into the next lap.
proof fn laps_join(body: Parts, totals: Parts, partial: [Sequence], earlier: [Sequence], n: Int) {
  spec lap = totals.sequences.size
  spec step = earlier.size

  require n >= 0, 0 < step <= lap, divides(step, lap), partial.size == lap + step
  require every r in 0..step { partial[r].differences.size == 0 }
  require every r in 0..lap { grows_by_part(body, partial[r], partial[r + step], r, lap) }
  require every r in 0..step {
    every q: Natural {
      earlier[r].value(q.value + 1) == earlier[r].value(q.value) + partial[lap + r].value(q.value)
    }
  }

  require every r in 0..lap {
    every q: Natural {
      totals.sequences[r].value(q.value)
        == partial[r].value(q.value) + earlier[r % step].value(q.value)
    }
  }

  claim totals.count(n + step) == totals.count(n) + body.count(n)

  r = n % lap
  q = Natural { value: n / lap }
  prove totals.count(n) == partial[r].value(q.value) + earlier[r % step].value(q.value)
  prove partial[r + step].value(q.value) == partial[r].value(q.value) + body.count(n)
  if r + step >= lap {
    next = Natural { value: q.value + 1 }
    wrapped = r + step - lap
    newton.quotient_is_unique(r, step, lap / step - 1, wrapped)
    count_at(totals, next.value, wrapped)
    prove wrapped % step == wrapped
    prove totals.count(n + step) == earlier[wrapped].value(next.value)
  }
}

// A loop's passes add up to what the running totals grow by.
proof fn telescopes(running: Parts, body: Parts, start: Int, stop: Int, step: Int) {
  require step >= 1, running.are_totals_of(body, step), 0 <= start < stop + step
  decreases stop + step - start
  claim body.total_over(start, stop, step)
    == running.count(exit_index(start, stop, step)) - running.count(start)

  if start < stop {
    telescopes(running, body, start + step, stop, step)
    prove exit_index(start + step, stop, step) == exit_index(start, stop, step)
  }
}

proof fn same_overshoot(starts: Sequence, stops: Sequence, step: Int, lap: Int, q: Int) {
  require step >= 1, q >= 0, divides(step, lap)
  require starts.has_one_leftover(lap), stops.has_one_leftover(lap)
  claim (starts.value(q) - stops.value(q)).floor_mod(step)
    == (starts.value(0).floor_mod(step) - stops.value(0).floor_mod(step)).floor_mod(step)

  // Neither bound's leftover by the step ever changes.
  keeps_first_leftover(starts, step, q)

  // This mirrors the line above.
  keeps_first_leftover(stops, step, q)
}
