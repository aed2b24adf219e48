// Steps for the proofs in quasipoly.stet.

part of quasipoly

// Each part of the difference between two counts says how they end up for its remainder.
proof fn lead_decides(a: Formula, b: Formula, lead: Parts, remainder: Int) {
  require every size: Natural {
    lead.count(size.value) == a.count(size.value) - b.count(size.value)
  }

  require 0 <= remainder < lead.sequences.size

  spec period = lead.sequences.size
  spec sequence = lead.sequences[remainder]
  claim if sequence.final_sign() > 0 { a.ends_ahead(b, period, remainder) }
  claim if sequence.final_sign() < 0 { b.ends_ahead(a, period, remainder) }
  claim if sequence.final_sign() == 0 { a.stays_level(b, period, remainder) }

  start = Natural { value: signs.settling_point(newton.exact(sequence.differences)) }
  prove every q: Natural {
    q.value < start.value or signs.sign(sequence.value(q.value)) == sequence.final_sign()
  }
}

proof fn follows_just_one(formula: Formula, a: Polynomial, b: Polynomial, remainder: Int) {
  require remainder >= 0, a.is_in_lowest_terms(), b.is_in_lowest_terms()
  require formula.follows(a, remainder), formula.follows(b, remainder)
  claim a == b

  polynomial.lowest_terms_are_unique(a, b, remainder, formula.period())
}

// A formula that was right at every size would agree with this one at all large sizes, and so at
// the size where this one is wrong.
proof fn has_no_formula(
  body: Formula,
  totals: Formula,
  start: Formula,
  stop: Formula,
  step: Int,
  first: Int,
) {
  require step >= 1, first > 0, body.has_totals_from(totals, start, stop, step, first)
  require totals.count(first - 1) != body.loop_total(start, stop, step, first - 1)
  claim every other: Formula { not body.has_totals_from(other, start, stop, step, 0) } by {
    if body.has_totals_from(other, start, stop, step, 0) {
      before = Natural { value: first - 1 }
      periods.agree_earlier(totals.parts, other.parts, first, before.value)
    }
  }
}

// Any formula that gives these counts from `first` on gives the one before it too.
proof fn settled_by_later(counts: Parts, first: Int) {
  claim every other: Formula {
    if first > 0 and every size: Natural {
      size.value < first or counts.count(size.value) == other.count(size.value)
    } {
      counts.count(first - 1) == other.count(first - 1)
    }
  } by {
    periods.agree_earlier(counts, other.parts, first, first - 1)
  }
}
