// Checks a running total of degree 1,001 against direct counting.

import big { Integer }
import quasipoly { n }
import ./helpers/wrong { Wrong }

fn main() {
  var counted = Integer.from_int(0)
  for size in 0..=2000 { counted = counted.add(Integer.from_int(size).pow(1000)) }
  if n().pow(1000).sum_through().at(2000) != counted { fail Wrong { what: "the sum of powers" } }
}
