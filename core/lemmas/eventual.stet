// Steps for the proofs in eventual.stet.

part of parts

// Where a size falls in a period that divides another.
proof fn splits_evenly(remainder: Int, short: Int, long: Int, q: Int) {
  require short > 0, divides(short, long), 0 <= remainder < long, q >= 0
  claim remainder / short < long / short
  claim (long * q + remainder).floor_mod(short) == remainder % short
  claim (long * q + remainder).floor_div(short) == long / short * q + remainder / short
}
