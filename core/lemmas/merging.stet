// Steps for the proofs in merging.stet.

part of parts

spec fn is_section(section: Sequence, whole: Sequence, start: Int, stride: Int) -> Bool {
  every q: Natural {
    section.value(q.value) == whole.value(stride * q.value + start)
  }
}

// A sequence that splits into the parts with one remainder gives their counts.
proof fn interleaved(parts: Parts, whole: Sequence, remainder: Int, period: Int, q: Int) {
  spec stride = parts.sequences.size / period

  require 0 <= remainder < period, parts.sequences.size % period == 0, q >= 0
  require every start in 0..stride {
    is_section(parts.sequences[period * start + remainder], whole, start, stride)
  }

  claim whole.value(q) == parts.count(period * q + remainder)

  start = q % stride
  round = Natural { value: q / stride }
  prove parts.sequences[period * start + remainder].value(round.value) == whole.value(q)
}

// If a shorter period fits, the sequence that starts with one remainder's counts splits back into
// the parts with that remainder.
proof fn splits_back(
  parts: Parts,
  whole: Sequence,
  section: Sequence,
  remainder: Int,
  period: Int,
  start: Int,
) {
  spec stride = parts.sequences.size / period

  require 0 <= remainder < period, parts.sequences.size % period == 0, 0 <= start < stride
  require parts.has_part(whole, remainder, period), is_section(section, whole, start, stride)

  claim period * start + remainder < parts.sequences.size
  claim section == parts.sequences[period * start + remainder]

  index = period * start + remainder
  prove every q: Natural {
    section.value(q.value) == parts.sequences[index].value(q.value)
  } by {
    count_at(parts, q.value, index)
  }

  section.equals_by_values(parts.sequences[index])
}
