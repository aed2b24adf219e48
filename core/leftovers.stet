// How soon the remainders that a sequence leaves on division can repeat. Nothing here is compiled.

import ./factors { divides }
import ./newton { Natural, rest, value }

// Values that are `stride` positions apart leave the same remainder.
pub spec fn repeats(differences: [Int], divisor: Int, stride: Int) -> Bool {
  every q: Natural {
    divides(divisor, value(differences, q.value + stride) - value(differences, q.value))
  }
}

// The divisor divides every difference after this one.
pub spec fn divides_after(divisor: Int, differences: [Int], k: Int) -> Bool {
  every later in max(k + 1, 0)..differences.size { divides(divisor, differences[later]) }
}

pub proof fn divides_values(differences: [Int], divisor: Int, q: Int) {
  require divisor != 0, divides_after(divisor, differences, -1)
  decreases q
  claim divides(divisor, value(differences, q))

  if q > 0 and differences.size > 0 {
    divides_values(differences, divisor, q - 1)
    divides_values(rest(differences), divisor, q - 1)
  }
}

// It works the other way too: a divisor of the first values divides as many differences.
pub proof fn divides_entry(differences: [Int], divisor: Int, k: Int) {
  require k >= 0, every i in 0..k + 1 { divides(divisor, value(differences, i)) }
  decreases k
  claim divides(divisor, newton.entry(differences, k))

  if k > 0 {
    prove every i in 0..k { divides(divisor, value(rest(differences), i)) } by {
      newton.one_step(differences, i)
    }

    divides_entry(rest(differences), divisor, k - 1)
  }
}

// If it divides all the gaps, every value leaves the first one's remainder.
proof fn keeps_remainder(differences: [Int], divisor: Int, q: Int) {
  require divisor != 0, divides_after(divisor, differences, 0), q >= 0
  decreases q
  claim divides(divisor, value(differences, q) - value(differences, 0))

  if q > 0 { keeps_remainder(differences, divisor, q - 1) }
}

// If all the gaps leave one remainder, each position moves the value's remainder on by that.
proof fn moves_evenly(differences: [Int], divisor: Int, q: Int) {
  require divisor != 0, differences.size > 1, divides_after(divisor, differences, 1), q >= 0
  decreases q
  claim divides(divisor, value(differences, q) - differences[0] - q * differences[1])

  if q > 0 {
    moves_evenly(differences, divisor, q - 1)
    keeps_remainder(rest(differences), divisor, q - 1)
  }
}

proof fn gaps_repeat(differences: [Int], divisor: Int, stride: Int) {
  require stride >= 0, repeats(differences, divisor, stride)
  claim repeats(rest(differences), divisor, stride)

  prove every q: Natural {
    divides(divisor, value(rest(differences), q.value + stride) - value(rest(differences), q.value))
  } by {
    newton.one_step(differences, q.value)
  }
}

// The remainders can't repeat until the last difference that leaves one has come full circle.
pub proof fn comes_round(differences: [Int], divisor: Int, k: Int, stride: Int) {
  require divisor != 0, 1 <= k < differences.size, divides_after(divisor, differences, k)
  require stride >= 0, repeats(differences, divisor, stride)
  decreases k
  claim divides(divisor, differences[k] * stride)

  if k > 1 {
    gaps_repeat(differences, divisor, stride)
    comes_round(rest(differences), divisor, k - 1, stride)
  } else {
    moves_evenly(differences, divisor, stride)
  }
}
