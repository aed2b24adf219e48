// How soon a sequence's *leftovers* can repeat. Those are what its values leave over when they're
// divided. Nothing here is compiled.

import ./closure
import ./factors { divides }
import ./newton { Natural, rest, value }

// Values that are `stride` positions apart have the same leftover.
pub spec fn repeats(differences: [Int], divisor: Int, stride: Int) -> Bool {
  every q: Natural {
    divides(divisor, value(differences, q.value + stride) - value(differences, q.value))
  }
}

// The divisor divides every difference after this one.
pub spec fn divides_after(divisor: Int, differences: [Int], k: Int) -> Bool {
  every later in max(k + 1, 0)..differences.size { divides(divisor, differences[later]) }
}

pub proof fn divides_values(differences: [Int], divisor: Int, q: Int) {
  require divisor != 0, divides_after(divisor, differences, -1)
  decreases q
  claim divides(divisor, value(differences, q))

  if q > 0 and differences.size > 0 {
    divides_values(differences, divisor, q - 1)
    divides_values(rest(differences), divisor, q - 1)
  }
}

// It works the other way too: a divisor of the first values divides as many differences.
pub proof fn divides_entry(differences: [Int], divisor: Int, k: Int) {
  require k >= 0, every i in 0..k + 1 { divides(divisor, value(differences, i)) }
  decreases k
  claim divides(divisor, newton.entry(differences, k))

  if k > 0 {
    prove every i in 0..k { divides(divisor, value(rest(differences), i)) } by {
      newton.one_step(differences, i)
    }

    divides_entry(rest(differences), divisor, k - 1)
  }
}

// If it divides all the gaps, it divides the distance from the first value to any other.
proof fn gaps_total_a_multiple(differences: [Int], divisor: Int, q: Int) {
  require divisor != 0, divides_after(divisor, differences, 0), q >= 0
  decreases q
  claim divides(divisor, value(differences, q) - value(differences, 0))

  if q > 0 { gaps_total_a_multiple(differences, divisor, q - 1) }
}

// If all the gaps have one leftover, each position moves the value's leftover on by that.
proof fn moves_evenly(differences: [Int], divisor: Int, q: Int) {
  require divisor != 0, differences.size > 1, divides_after(divisor, differences, 1), q >= 0
  decreases q
  claim divides(divisor, value(differences, q) - differences[0] - q * differences[1])

  if q > 0 {
    moves_evenly(differences, divisor, q - 1)
    gaps_total_a_multiple(rest(differences), divisor, q - 1)
  }
}

proof fn gaps_repeat(differences: [Int], divisor: Int, stride: Int) {
  require stride >= 0, repeats(differences, divisor, stride)
  claim repeats(rest(differences), divisor, stride)

  prove every q: Natural {
    divides(divisor, value(rest(differences), q.value + stride) - value(rest(differences), q.value))
  } by {
    newton.one_step(differences, q.value)
  }
}

// The leftovers can't repeat until the last difference that leaves anything has come full circle.
pub proof fn comes_round(differences: [Int], divisor: Int, k: Int, stride: Int) {
  require divisor != 0, 1 <= k < differences.size, divides_after(divisor, differences, k)
  require stride >= 0, repeats(differences, divisor, stride)
  decreases k
  claim divides(divisor, differences[k] * stride)

  if k > 1 {
    gaps_repeat(differences, divisor, stride)
    comes_round(rest(differences), divisor, k - 1, stride)
  } else {
    moves_evenly(differences, divisor, stride)
  }
}

// The row has what each level leaves over at position q.
pub spec fn are_leftovers_at(row: [Int], differences: [Int], divisor: Int, q: Int) -> Bool {
  divisor != 0
    and row.size == differences.size
    and every k in 0..row.size { row[k] == value(differences[k..], q).floor_mod(divisor) }
}

// Adding to each the one after it moves the row on by one position.
pub proof fn steps_leftovers(row: [Int], next: [Int], differences: [Int], divisor: Int, q: Int) {
  require q >= 0, are_leftovers_at(row, differences, divisor, q)
  require next.size == row.size, next.last() == row.last()
  require every k in 0..row.size - 1 { next[k] == (row[k] + row[k + 1]).floor_mod(divisor) }
  claim are_leftovers_at(next, differences, divisor, q + 1)

  prove every k in 0..row.size { next[k] == value(differences[k..], q + 1).floor_mod(divisor) } by {
    newton.one_step(differences[k..], q)
  }
}

// Differences that have the same leftovers give values that do.
pub proof fn same_leftovers(a: [Int], b: [Int], divisor: Int, q: Int) {
  require divisor != 0, a.size == b.size
  require every k in 0..a.size { divides(divisor, a[k] - b[k]) }
  decreases q
  claim divides(divisor, value(a, q) - value(b, q))

  if q > 0 and a.size > 0 {
    same_leftovers(a, b, divisor, q - 1)
    same_leftovers(rest(a), rest(b), divisor, q - 1)
  }
}

pub proof fn repeats_alike(a: [Int], b: [Int], divisor: Int, stride: Int) {
  require stride >= 0, every q: Natural { divides(divisor, value(a, q.value) - value(b, q.value)) }
  claim repeats(a, divisor, stride) == repeats(b, divisor, stride)
}

pub proof fn repeats_with_multiple(differences: [Int], divisor: Int, stride: Int, times: Int) {
  require stride >= 0, times >= 1, repeats(differences, divisor, stride)
  decreases times
  claim repeats(differences, divisor, stride * times)

  if times > 1 {
    repeats_with_multiple(differences, divisor, stride, times - 1)
  }
}

// If the first few leftovers repeat, they all do.
pub proof fn repeats_from_first(differences: [Int], divisor: Int, stride: Int) {
  require divisor != 0, stride >= 0
  require every q in 0..differences.size - 1 {
    divides(divisor, value(differences, q + stride) - value(differences, q))
  }

  claim repeats(differences, divisor, stride)

  changes = closure.leaps(differences, stride)
  prove every q: Natural {
    value(changes, q.value) == value(differences, q.value + stride) - value(differences, q.value)
  } by {
    closure.leaps_value(differences, stride, q.value)
  }

  prove every k in 0..changes.size { divides(divisor, changes[k]) } by {
    divides_entry(changes, divisor, k)
  }

  prove every q: Natural { divides(divisor, value(changes, q.value)) } by {
    divides_values(changes, divisor, q.value)
  }
}

// A section's leftovers repeat when the whole sequence's do.
pub proof fn section_repeats(whole: [Int], section: [Int], divisor: Int, start: Int, stride: Int) {
  require start >= 0, stride >= 0
  require every q: Natural {
    value(section, q.value) == value(whole, stride * q.value + start)
  }

  claim value(section, 1) - value(section, 0) == value(whole, start + stride) - value(whole, start)
  claim every times: Natural {
    if repeats(whole, divisor, stride * times.value) { repeats(section, divisor, times.value) }
  } by {
    prove every q: Natural {
      divides(divisor, value(section, q.value + times.value) - value(section, q.value))
    } by {
      later = Natural { value: q.value + times.value }
      position = Natural { value: stride * q.value + start }
      prove value(section, later.value) == value(whole, position.value + stride * times.value)
    }
  }
}
