// Checks a formula with a million remainders, and one of degree 1,001, against direct counting.

import big { Integer, Nat }
import quasipoly { n }

data Wrong { what: Text }

Wrong is Shown {
  fn text(self) -> Text { "wrong answer for {@what}" }
}

fn check_long_period() {
  tiles = n().ceil_div(1000).mul(n().floor_div(1001))
  total = tiles.sum_through()
  if total.period() != 1_001_000 { fail Wrong { what: "the period" } }

  var counted = 0, last_not_ahead = 0
  for size in 0..3_000_000 {
    tile_count = size.ceil_div(1000) * (size / 1001)
    counted += tile_count
    if total.at(size).to_int() != counted { fail Wrong { what: "the total at {size}" } }
    if tile_count <= 2 * size { last_not_ahead = size }
  }

  if tiles.overtakes(n().mul_int(2)) != :from(Nat.from_u64(u64(last_not_ahead + 1))) {
    fail Wrong { what: "overtaking" }
  }
}

fn check_high_degree() {
  var counted = Integer.from_int(0)
  for size in 0..=2000 { counted = counted.add(Integer.from_int(size).pow(1000)) }
  if n().pow(1000).sum_through().at(2000) != counted { fail Wrong { what: "the sum of powers" } }
}

fn main() {
  check_long_period()
  check_high_degree()
}
