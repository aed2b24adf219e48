// Rules about two calls. Nothing calls these functions, which are only here to be proved.

import ./quasipoly { Formula, NonNegative }

// If `max` gives a formula, it gives the same one with the counts swapped.
pub fn max_ignores_order(a: Formula, b: Formula, max_period: NonNegative) -> Bool {
  claim result

  formula = a.max(b, max_period) catch _ { return true }
  swapped = b.max(a, max_period) catch _ { return false }
  proof formula.equals_by_counts(swapped)
  formula == swapped
}

// If `min` gives a formula, it gives the same one with the counts swapped.
pub fn min_ignores_order(a: Formula, b: Formula, max_period: NonNegative) -> Bool {
  claim result

  formula = a.min(b, max_period) catch _ { return true }
  swapped = b.min(a, max_period) catch _ { return false }
  proof formula.equals_by_counts(swapped)
  formula == swapped
}
