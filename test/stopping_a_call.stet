// Checks that a native caller can stop a call that takes too much time or memory, and carry on.

import quasipoly { n }
import tasks
import ./helpers/wrong { Wrong }

fn is_stopped(exponent: Size) -> Bool {
  limits = tasks.Limits { cpu: :total(1s), memory: 100_000_000 }
  _ = tasks.isolated(limits, () => n().pow(exponent)) catch tasks.StopReport(report) {
    return report.reason is :cpu | :memory
  }

  false
}

fn main() {
  if not is_stopped(100_000) { fail Wrong { what: "a power that's too large" } }
  if is_stopped(2) { fail Wrong { what: "the call after it" } }
}
