// Checks the answers and the times of some large comparisons. tests/costs.tests counts the steps of
// smaller ones, which doesn't depend on the machine.

import big { Integer }
import quasipoly { OnlyFrom, n }
import tasks

data Wrong { what: Text }

Wrong is Shown {
  fn text(self) -> Text { "wrong answer for {@what}" }
}

fn check(
  what: Str,
  limit: Duration,
  is_right: concurrent fn() -> Bool fails quasipoly.PeriodTooLong,
) {
  Console.print(what)
  if not tasks.isolated(limits: tasks.Limits { cpu: :total(limit) }, is_right) {
    fail Wrong { what }
  }
}

fn power(base: Int, exponent: Size) -> Integer { Integer.from_int(base).pow(exponent) }

fn check_far_crossings() {
  tiles = n().ceil_div(1_000_000)
  cube = tiles.pow(3)
  check(
    "a cube",
    20s,
    () => cube.overtakes(n().pow(2)) == :from(power(10, 18).add_int(1).magnitude),
  )

  fourth = tiles.pow(4)
  check("a fourth power", 20s, () => {
    fourth.overtakes(n().pow(3)) == :from(power(10, 24).add_int(1).magnitude)
  })
}

fn check_at_the_limit() {
  fourth = n().ceil_div(4_194_304).pow(4)
  check("a fourth power at the default limit", 80s, () => {
    fourth.overtakes(n().pow(3)) == :from(power(2, 88).add_int(1).magnitude)
  })
}

fn main() {
  check_far_crossings()
  check_at_the_limit()
}
