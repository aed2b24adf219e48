// Calls cost about what their answers warrant. Work is counted in a test's steps, which don't
// depend on the machine, and is compared with that of a plainer call on the same formulas.

import quasipoly { Formula, big_constant, constant, n }
import runtime
import ./lookups { ten_to }

fn steps_so_far() -> Int {
  runtime.read(:test_steps) else panic("a test counts its steps")
}

fn steps_of<E>(call: fn() fails E) -> Int fails E {
  before = steps_so_far()
  call()
  steps_so_far() - before
}

const period = 2000

type Degree = Int where 1 <= it <= 4
type Digits = Int where 0 <= it <= 30

// How the place where two counts cross moves from one remainder to the next.
type Drift = level | later | earlier | later_if_odd

fn Drift.factor(self) -> Formula {
  match self {
    :level => constant(1)
    :later => n().floor_mod(period)
    :earlier => n().neg().floor_mod(period)
    :later_if_odd => n().floor_mod(period).mul(n().floor_mod(2))
  }
}

// What the count that starts out ahead grows like.
type Rival = constant | lower_power

// A power of a number of tiles, and a count that it overtakes far off.
data Race { degree: Degree, digits: Digits, drift: Drift, rival: Rival }

fn Race.winner(self) -> Formula { n().ceil_div(period).pow(@degree) }

fn Race.loser(self) -> Formula {
  far = big_constant(ten_to(@digits)).mul(@drift.factor())
  match @rival {
    :constant => far.pow(@degree)
    :lower_power => far.mul(n().pow(@degree - 1))
  }
}

// Multiplying takes a few values of each remainder's polynomial.
fn Race.usual_steps(self) -> Int {
  lead = @winner().sub(@loser())
  steps_of(() => { _ = lead.mul(n()) })
}

test "finding a crossing costs little more than arithmetic, however far off it is" (race: Race) {
  set_time_limit(120s)
  winner = race.winner()
  loser = race.loser()
  expect steps_of(() => { _ = winner.overtakes(loser) }) <= 5 * race.usual_steps()
}
