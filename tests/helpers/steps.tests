// Measures work in a test's steps, which don't depend on the machine.

import runtime

fn steps_so_far() -> Int {
  runtime.read(:test_steps) else panic("a test counts its steps")
}

pub fn steps_of<E>(call: fn() fails E) -> Int fails E {
  before = steps_so_far()
  call()
  steps_so_far() - before
}
