// Steps for the proofs in quasipoly.stet.

part of quasipoly

// Each part of the difference between two counts says how they end up for its remainder.
proof fn lead_decides(a: Formula, b: Formula, lead: Parts, remainder: Int) {
  require every size: Natural {
    lead.count(size.value) == a.count(size.value) - b.count(size.value)
  }

  require 0 <= remainder < lead.sequences.size

  spec period = lead.sequences.size
  spec sequence = lead.sequences[remainder]
  claim if sequence.final_sign() > 0 { a.ends_ahead(b, period, remainder) }
  claim if sequence.final_sign() < 0 { b.ends_ahead(a, period, remainder) }
  claim if sequence.final_sign() == 0 { a.stays_level(b, period, remainder) }

  start = Natural { value: signs.settling_point(newton.exact(sequence.differences)) }
  prove every q: Natural {
    q.value < start.value or signs.sign(sequence.value(q.value)) == sequence.final_sign()
  }
}

proof fn follows_just_one(formula: Formula, a: Polynomial, b: Polynomial, remainder: Int) {
  require remainder >= 0, a.is_in_lowest_terms(), b.is_in_lowest_terms()
  require formula.follows(a, remainder), formula.follows(b, remainder)
  claim a == b

  polynomial.lowest_terms_are_unique(a, b, remainder, formula.period())
}

// No formula can mend an answer that's right only from some size on. One that gives the same counts
// from there also gives the same wrong count at the size before.
proof fn settled_by_later(answer: Eventual) {
  spec counts = answer.parts
  spec first = answer.right_from.value()
  claim every other: Formula {
    if first > 0 and every size: Natural {
      size.value < first or counts.count(size.value) == other.count(size.value)
    } {
      counts.count(first - 1) == other.count(first - 1)
    }
  } by {
    periods.agree_earlier(counts, other.parts, first, first - 1)
  }
}
