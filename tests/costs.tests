// Calls cost about what their answers warrant. Work is counted in a test's steps, which don't
// depend on the machine, and is compared with that of a plainer call on the same formulas.

import quasipoly { Formula, NegativeSize, OnlyFrom, big_constant, constant, n }
import ./helpers/steps { steps_of }
import ./helpers/values { ten_to }

const period = 2000

type Degree = Int where 1 <= it <= 4
type Digits = Int where 0 <= it <= 30

// How the place where two counts cross moves from one remainder to the next.
type Drift = level | later | earlier | later_if_odd

fn Drift.factor(self) -> Formula {
  match self {
    :level => constant(1)
    :later => n().floor_mod(period)
    :earlier => n().neg().floor_mod(period)
    :later_if_odd => n().floor_mod(period).mul(n().floor_mod(2))
  }
}

// What the count that starts out ahead grows like.
type Rival = constant | lower_power

// A power of a number of tiles, and a count that it overtakes far off.
data Race { degree: Degree, digits: Digits, drift: Drift, rival: Rival }

fn Race.winner(self) -> Formula { n().ceil_div(period).pow(@degree) }

fn Race.loser(self) -> Formula {
  far = big_constant(ten_to(@digits)).mul(@drift.factor())
  match @rival {
    :constant => far.pow(@degree)
    :lower_power => far.mul(n().pow(@degree - 1))
  }
}

// Multiplying takes a few values of each remainder's polynomial.
fn Race.usual_steps(self) -> Int {
  lead = @winner().sub(@loser())
  steps_of(() => { _ = lead.mul(n()) })
}

test "finding a crossing costs little more than arithmetic, however far off it is" (race: Race) {
  set_time_limit(120s)
  winner = race.winner()
  loser = race.loser()
  expect steps_of(() => { _ = winner.overtakes(loser) }) <= 5 * race.usual_steps()
}

type Crossings = Int where 1 <= it <= 8
type Exponent = Int where 0 <= it <= 12
type Tile = Int where 1 <= it <= 20

// A count that crosses 0 at evenly spaced numbers of tiles, times a power of n.
data Wave { crossings: Crossings, exponent: Exponent, tile: Tile, is_flipped: Bool }

fn Wave.formula(self) -> Formula {
  var product = n().pow(@exponent)
  for k in 1..=@crossings {
    product = product.mul(n().floor_div(@tile).sub_int(1000 * k))
  }

  if @is_flipped { product.neg() } else { product }
}

type Comparison = overtakes | max | min | at_formula | sum_range

// A refusal takes as much finding as an answer does.
fn Comparison.steps_with_zero(self, count: Formula) -> Int {
  zero = constant(0)
  steps_of(() => {
    match self {
      :overtakes => _ = count.overtakes(zero)
      :max => _ = count.max(zero) catch OnlyFrom(_) { return }
      :min => _ = count.min(zero) catch OnlyFrom(_) { return }
      :at_formula => _ = n().at_formula(count) catch NegativeSize(_) { return }
      :sum_range => _ = constant(1).sum_range(zero, count) catch OnlyFrom(_) { return }
    }
  })
}

test "every call that compares costs about what overtakes and arithmetic do" (
  wave: Wave,
  comparison: Comparison,
) {
  set_time_limit(120s)
  count = wave.formula()
  rising = Wave { ..wave, is_flipped: false }.formula()
  usual_steps = steps_of(() => {
    _ = rising.overtakes(constant(0))
    _ = rising.mul(n())
  })

  expect comparison.steps_with_zero(count) <= 4 * usual_steps
}

type Lift = Int where -1 <= it <= 1

// A power that levels off near 0, where it crosses, touches or just misses.
fn brush(degree: Degree, digits: Digits, lift: Lift) -> Formula {
  n().ceil_div(period).sub(big_constant(ten_to(digits))).pow(degree).add_int(lift)
}

test "counts that brush each other far off cost little more than ones that do so at once" (
  degree: Degree,
  digits: Digits,
  lift: Lift,
  comparison: Comparison,
) {
  set_time_limit(120s)
  usual_steps = comparison.steps_with_zero(brush(degree, 1, lift))
  expect comparison.steps_with_zero(brush(degree, digits, lift)) <= 4 * usual_steps
}

type HighDegree = Int where 1 <= it <= 40

test "a power's leftovers cost little more than dividing n" (degree: HighDegree, is_lookup: Bool) {
  set_time_limit(120s)
  prime = 10_007
  leftover = n().floor_mod(prime)
  power = n().pow(degree)
  steps = steps_of(() => {
    _ = if is_lookup { leftover.at_formula(power) } else { power.floor_mod(prime) }
  })

  expect steps <= 3 * steps_of(() => { _ = n().floor_div(prime) })
}
