// How the signs of a sequence's values follow from those of its gaps. Nothing here is compiled.

import ./newton { Natural, rest, value }

pub spec fn sign(number: Int) -> Int {
  if number > 0 { 1 } else if number < 0 { -1 } else { 0 }
}

// The values at `low..=high` are all positive, or none is.
pub spec fn keeps_sign(differences: [Int], low: Int, high: Int) -> Bool {
  every q in low..high + 1 {
    (value(differences, q) > 0) == (value(differences, high) > 0)
  }
}

pub spec fn is_positive_from(differences: [Int], start: Int) -> Bool {
  every q: Natural {
    if q.value >= start { value(differences, q.value) > 0 }
  }
}

// Over `low..=high`, once the values have the sign that they end with, they keep it.
pub spec fn turns_once(differences: [Int], low: Int, high: Int) -> Bool {
  every q in low..high + 1 {
    (value(differences, q) > 0) != (value(differences, high) > 0)
      or keeps_sign(differences, q, high)
  }
}

// Whether the value at `high` is positive, or none if the one at `low` has the same sign.
pub spec fn turn(differences: [Int], low: Int, high: Int) -> Bool? {
  ends_positive = value(differences, high) > 0
  if (value(differences, low) > 0) == ends_positive { none } else { ends_positive }
}

// If the gaps turn at most once, the values make a slope, a valley or a hill. So they turn at most
// once too, unless it's a valley between positive ends or a hill between ends that aren't.
pub proof fn still_turns_once(differences: [Int], low: Int, high: Int) {
  require 0 <= low <= high, turns_once(rest(differences), low, high)
  require turn(differences, low, high) is not none
    or turn(rest(differences), low, high) != (value(differences, high) > 0)

  claim turns_once(differences, low, high)
}

// A positive value stays positive if no gap after it is negative.
pub proof fn stays_positive(differences: [Int], start: Int) {
  require start >= 0, value(differences, start) > 0
  require differences.size == 1 or is_positive_from(rest(differences), start)
  claim is_positive_from(differences, start)

  prove every q: Natural {
    if q.value >= start { value(differences, q.value) > 0 }
  } by {
    climbs(differences, start, q.value)
  }
}

proof fn climbs(differences: [Int], start: Int, q: Int) {
  require 0 <= start <= q
  require differences.size == 1 or is_positive_from(rest(differences), start)
  decreases q
  claim value(differences, q) >= value(differences, start)

  if q > start { climbs(differences, start, q - 1) }
}

// A position from which the values have the sign of the last difference. Once the gaps have it,
// each takes the values at least 1 that way.
pub spec fn settling_point(differences: [Int]) -> Int {
  decreases differences.size
  claim result >= 0

  if differences.size <= 1 { return 0 }
  start = settling_point(rest(differences))
  start + max(value(differences, start), -value(differences, start)) + 1
}

pub proof fn final_sign(differences: [Int], q: Int) {
  require differences.size > 0, q >= settling_point(differences)

  spec last = differences[differences.size - 1]

  decreases differences.size

  claim if last > 0 { value(differences, q) > 0 }
  claim if last < 0 { value(differences, q) < 0 }

  if differences.size == 1 {
    newton.constant_value(differences, q)
  } else {
    start = settling_point(rest(differences))
    prove every i in start..q {
      (last <= 0 or value(rest(differences), i) > 0)
        and (last >= 0 or value(rest(differences), i) < 0)
    } by {
      final_sign(rest(differences), i)
    }

    drifts(differences, start, q)
  }
}

proof fn drifts(differences: [Int], start: Int, q: Int) {
  require 0 <= start <= q
  decreases q
  claim if every i in start..q { value(rest(differences), i) > 0 } {
    value(differences, q) >= value(differences, start) + (q - start)
  }

  claim if every i in start..q { value(rest(differences), i) < 0 } {
    value(differences, q) <= value(differences, start) - (q - start)
  }

  if q > start { drifts(differences, start, q - 1) }
}
