// Checks `max` and `min` with a million remainders against direct counting.

import big { Nat }
import quasipoly { OnlyFrom, constant, n }
import ./helpers/wrong { Wrong }

fn check_own_winners() {
  a = n().floor_mod(1000).mul(n())
  b = n().floor_mod(1001).mul(n())
  greater = a.max(b)
  lesser = a.min(b)
  for size in 0..3_000_000 {
    ours = size % 1000 * size
    theirs = size % 1001 * size
    if greater.at(size).to_int() != max(ours, theirs) { fail Wrong { what: "max at {size}" } }
    if lesser.at(size).to_int() != min(ours, theirs) { fail Wrong { what: "min at {size}" } }
  }
}

// Each of the million remainders reaches the cap at a size of its own.
fn check_far_crossing() {
  cap = constant(1_000_000_000_000)
  _ = n().floor_div(1_000_000).min(cap) catch OnlyFrom(only) {
    if only == OnlyFrom { size: Nat.from_u64(10).pow(18), formula: cap } { return }
  }

  fail Wrong { what: "the far crossing" }
}

fn main() {
  check_own_winners()
  check_far_crossing()
}
