// Checks what a high power leaves over, for each of a million remainders, and what that costs.

import quasipoly { Formula, n }
import tasks
import ./helpers/wrong { Wrong }

const prime = 1_000_003

fn counted(size: Int) -> Int {
  var power = 1
  for _ in 0..20 { power = power * (size % prime) % prime }
  power
}

fn check(what: Str, leftovers: Formula) {
  if leftovers.period() != prime { fail Wrong { what: "the period of {what}" } }
  for (size, count) in [(2, 48_573), (10, 997_303), (1_000_002, 1), (1_000_000_000_000, 970_294)] {
    if leftovers.at(size).to_int() != count { fail Wrong { what: "{what} at {size}" } }
  }

  for size in 0..2 * prime {
    if leftovers.at(size).to_int() != counted(size) { fail Wrong { what: "{what} at {size}" } }
  }
}

fn main() {
  limits = tasks.Limits { cpu: :total(15s), memory: 500_000_000 }
  power = n().pow(20)
  check("the leftovers", tasks.isolated(limits, () => power.floor_mod(prime)))

  leftover = n().floor_mod(prime)
  check("the lookup", tasks.isolated(limits, () => leftover.at_formula(power)))
}
