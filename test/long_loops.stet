// Checks a lookup and loops that work with a million remainders against direct counting.

import big { Nat }
import quasipoly { OnlyFrom, constant, n }
import ./helpers/wrong { Wrong }

fn check_long_lookup() {
  pages = n().ceil_div(1_000_000).at_formula(n().pow(2).add(n().mul_int(2)).floor_div(2))
  for size in 0..3_000_000 by 7 {
    if pages.at(size).to_int() != ((size * size + 2 * size) / 2).ceil_div(1_000_000) {
      fail Wrong { what: "the lookup at {size}" }
    }
  }
}

fn check_long_loop() {
  total = n().floor_div(64).sum_range(n(), n().mul_int(3), step: 15_625)
  if total.period() != 1_000_000 { fail Wrong { what: "the loop's period" } }

  for size in 0..3_000_000 by 7 {
    var counted = 0
    for index in size..3 * size by 15_625 { counted += index / 64 }
    if total.at(size).to_int() != counted { fail Wrong { what: "the loop at {size}" } }
  }
}

// Each of the million remainders stops running at a size of its own.
fn check_long_loop_that_stops() {
  far = 1_000_000_000_000_000_000
  _ = constant(1).sum_range(n(), constant(far), step: 1_000_000) catch OnlyFrom(only) {
    if only == OnlyFrom { size: Nat.from_u64(u64(far)), formula: constant(0) } { return }
  }

  fail Wrong { what: "the loop that stops" }
}

fn main() {
  check_long_lookup()
  check_long_loop()
  check_long_loop_that_stops()
}
