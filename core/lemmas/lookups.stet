// Steps for the proofs in lookups.stet.

part of parts

proof fn part_has_one_remainder(
  parts: Parts,
  sequence: Sequence,
  remainder: Int,
  period: Int,
  divisor: Int,
) {
  require remainder >= 0, period > 0
  require parts.divides_with(divisor, period), parts.has_part(sequence, remainder, period)
  claim sequence.has_one_remainder(divisor)
}

proof fn keeps_first_remainder(sequence: Sequence, divisor: Int, q: Int) {
  require divisor > 0, sequence.has_one_remainder(divisor), q >= 0
  decreases q
  claim sequence.value(q).floor_mod(divisor) == sequence.value(0).floor_mod(divisor)

  if q > 0 { keeps_first_remainder(sequence, divisor, q - 1) }
}

proof fn gaps_are_multiples(sequence: Sequence, divisor: Int) {
  spec differences = newton.exact(sequence.differences)

  require divisor != 0, sequence.has_one_remainder(divisor)

  claim newton.divides_gaps(divisor, differences)

  prove every k in 1..differences.size { divides(divisor, differences[k]) } by {
    prove every i in 0..k { divides(divisor, newton.value(newton.rest(differences), i)) }

    leftovers.divides_entry(newton.rest(differences), divisor, k - 1)
  }
}
