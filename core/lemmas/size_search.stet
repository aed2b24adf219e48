// Steps for the proofs in size_search.stet.

part of parts

proof fn shortfall_ends_positive(sequence: Sequence, shortfall: Sequence) {
  require sequence.final_sign() <= 0
  require every q: Natural { shortfall.value(q.value) == 1 - sequence.value(q.value) }
  claim shortfall.final_sign() > 0

  far = Natural {
    value: signs.settling_point(newton.exact(sequence.differences))
      + signs.settling_point(newton.exact(shortfall.differences)),
  }

  prove sequence.value(far.value) <= 0
}
