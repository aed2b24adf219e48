// Checks a product with a million remainders against direct counting: its running total, and where
// it overtakes a line.

import big { Nat }
import quasipoly { n }
import ./helpers/wrong { Wrong }

fn main() {
  tiles = n().ceil_div(1000).mul(n().floor_div(1001))
  total = tiles.sum_through()
  if total.period() != 1_001_000 { fail Wrong { what: "the period" } }

  var counted = 0, last_not_ahead = 0
  for size in 0..3_000_000 {
    tile_count = size.ceil_div(1000) * (size / 1001)
    counted += tile_count
    if total.at(size).to_int() != counted { fail Wrong { what: "the total at {size}" } }
    if tile_count <= 2 * size { last_not_ahead = size }
  }

  if tiles.overtakes(n().mul_int(2)) != :from(Nat.from_u64(u64(last_not_ahead + 1))) {
    fail Wrong { what: "overtaking" }
  }
}
