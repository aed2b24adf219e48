// Steps for the proofs in parts.stet, and facts about parts that its other files use.

part of parts

pub proof fn count_at(parts: Parts, q: Int, remainder: Int) {
  require 0 <= remainder < parts.sequences.size
  claim parts.count(parts.sequences.size * q + remainder) == parts.sequences[remainder].value(q)
}

proof fn own_part(parts: Parts, remainder: Int) {
  require 0 <= remainder < parts.sequences.size
  claim parts.has_part(parts.sequences[remainder], remainder, parts.sequences.size)
}

// Adding up the totals of q rounds gives the total of all their sizes.
proof fn whole_rounds(parts: Parts, round: Sequence, total: Sequence, q: Int) {
  require q >= 0, total.value(0) == 0
  require every i: Natural {
    total.value(i.value + 1) == total.value(i.value) + round.value(i.value)
  }

  require every i: Natural {
    round.value(i.value)
      == parts.total_below(parts.sequences.size * i.value + parts.sequences.size)
        - parts.total_below(parts.sequences.size * i.value)
  }

  decreases q
  claim total.value(q) == parts.total_below(parts.sequences.size * q)

  if q > 0 { whole_rounds(parts, round, total, q - 1) }
}
