// Checks formulas whose periods are near the default limit, on both sides of it.

import big { Integer }
import quasipoly { Formula, PeriodTooLong, n }
import ./helpers/wrong { Wrong }

fn check_count(what: Str, formula: Formula, size: Size, count: Int) {
  if formula.at(size).to_int() != count { fail Wrong { what } }
}

fn check_page_table() {
  second_level = n().ceil_div(4096).ceil_div(512)
  if second_level.period() != 2_097_152 { fail Wrong { what: "the second level's period" } }
  check_count("the second level", second_level, 1_000_000_000, 477)

  _ = second_level.ceil_div(512) catch PeriodTooLong(refusal) {
    text = "the formula needs a period of at least 1073741824, but max_period is 4194304"
    if "{refusal}" == text { return }
  }

  fail Wrong { what: "the third level" }
}

fn check_at_the_limit() {
  if n().floor_div(4_194_304).period() != 4_194_304 { fail Wrong { what: "the longest period" } }
  if n().floor_div(3_000_000).period() != 3_000_000 {
    fail Wrong { what: "a period too long for JavaScript" }
  }
}

// A higher limit is for one call, and the calls that take none don't need it.
fn check_past_the_limit() {
  long = n().floor_div(4_194_305, max_period: 5_000_000)
  check_count("a long formula", long, 8_388_610, 2)
  check_count("adding 1 to a long formula", long.add_int(1), 8_388_610, 3)
  check_count("a long formula's total", long.sum_through(), 8_388_610, 4_194_307)

  _ = long.add(n()) catch refusal {
    if refusal == PeriodTooLong { needed: Integer.from_int(4_194_305), max_period: 4_194_304 } {
      return
    }
  }

  fail Wrong { what: "adding n to a long formula" }
}

fn main() {
  check_page_table()
  check_at_the_limit()
  check_past_the_limit()
}
