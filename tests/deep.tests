// A formula's degree doesn't decide how much stack a call needs. A native test has plenty to spare,
// so test/wasm.sh runs this again with the small stack that a web page gets.

import big { Nat }
import quasipoly { constant }

test "a formula of degree 3,000 can be compared" {
  set_time_limit(120s)

  // The ways to choose at most 3,000 things out of n, which is 2^n for a small n.
  var ways = constant(1)
  for _ in 0..3000 { ways = ways.sum_below().add_int(1) }
  expect ways.overtakes(constant(1000)) == :from(Nat.from_u64(10))
}
