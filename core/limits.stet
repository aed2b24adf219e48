// Holds a call's periods to its `max_period`, before anything that long is built.

part of parts

// What a caller may ask for. One that no list could hold acts as the longest that one could.
type Limit = Int where it >= 0

// The work would need a period of at least `needed`.
pub data PeriodTooLong { needed: Integer, max_period: Size }

pub PeriodTooLong is Shown {
  fn text(self) -> Text {
    "the formula needs a period of at least {@needed}, but max_period is {@max_period}"
  }
}

// The longest period that a call may work with.
pub spec fn period_limit(max_period: Int) -> Int { min(max_period, Size.max_items()) }

// The failure names the limit, and a period that's over it.
pub spec fn PeriodTooLong.is_over(self, max_period: Int) -> Bool {
  @max_period == period_limit(max_period) and @needed.value() > @max_period
}

// Some period up to the limit is a multiple of both of theirs.
pub spec fn Parts.combines_within(self, other: Parts, limit: Int) -> Bool {
  any period in 1..limit + 1 {
    divides(@sequences.size, period) and divides(other.sequences.size, period)
  }
}

pub fn Parts.shared_period(self, other: Parts, max_period: Limit) -> Period {
  claim succeeds == @combines_within(other, period_limit(max_period))
  claim if succeeds { result % @period() == 0 and result % other.period() == 0 }
  claim if succeeds { result == factors.least_multiple(@period(), other.period()) }
  claim if fails PeriodTooLong(refusal) {
    refusal.is_over(max_period) and not @combines_within(other, refusal.needed.value() - 1)
  }

  proof factors.is_least_multiple(@period(), other.period())
  common_multiple(@period(), other.period(), max_period)
}

// Refuses parts whose period is too long already.
fn Parts.check_period(self, max_period: Limit) {
  claim succeeds == (@period() <= period_limit(max_period))
  claim if fails PeriodTooLong(refusal) {
    refusal.is_over(max_period) and refusal.needed.value() == @period()
  }

  _ = allowed(Integer.from_int(@period()), max_period)
}

// Returns the least one.
fn common_multiple(a: Period, b: Step, max_period: Limit) -> Period {
  spec least = factors.least_multiple(a, b)
  claim succeeds == (least <= period_limit(max_period))
  claim if succeeds {
    result == least and divides(a, result) and divides(b, result)
  }

  claim if fails PeriodTooLong(refusal) {
    refusal.is_over(max_period) and refusal.needed.value() == least
  }

  proof factors.is_euclid(a, b)
  allowed(Integer.from_int(a / a.gcd(b)).mul_int(b), max_period)
}

fn allowed(needed: Integer, max_period: Limit) -> Period {
  proved require needed.value() >= 1
  claim succeeds == (needed.value() <= period_limit(max_period))
  claim if succeeds { result == needed.value() }
  claim if fails PeriodTooLong(refusal) { refusal.is_over(max_period) and refusal.needed == needed }

  limit = min(max_period, Size.max_items())
  if needed.to_int() is some(period) and period <= limit { return period }
  fail PeriodTooLong { needed, max_period: limit }
}
