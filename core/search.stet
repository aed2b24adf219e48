// Finds exactly where a sequence stops dipping to 0 or below, without visiting each position.
//
// `differences[1..]` are the differences of the sequence's gaps, and `differences[level..]` those
// of its gaps taken `level` times over. Wherever one level keeps its sign, the level before it
// moves only one way, so it changes sign at most once, and a binary search finds where. Here 0
// counts as negative.

import big { Integer }
import ./sequence { Sequence, evaluate }

// Returns the last position whose value isn't positive, or none if they all are.
pub fn last_dip(sequence: Sequence) -> Integer? {
  require sequence.final_sign() > 0

  differences = sequence.differences
  last_dip_between(differences, differences.size - 1, Integer.from_int(0), past_dips(differences))
}

// Returns a position from which every value is positive. The last level is a positive constant, and
// once a level stays positive, the one before it climbs until it does too.
fn past_dips(differences: [Integer]) -> Integer {
  var position = Integer.from_int(1)
  for level in reverse 0..differences.size {
    while not is_positive(differences[level..], position) { position = position.mul_int(2) }
  }

  position
}

// Searches `low..=high`, over which this level keeps its sign.
fn last_dip_between(differences: [Integer], level: Size, low: Integer, high: Integer) -> Integer? {
  if level == 0 {
    return if is_positive(differences, high) { none } else { copy high }
  }

  one_way = differences[level - 1..]
  if is_positive(one_way, low) == is_positive(one_way, high) {
    return last_dip_between(differences, level - 1, low, high)
  }

  turn = last_before_turn(one_way, low, high)
  last_dip_between(differences, level - 1, turn.add_int(1), high)
    else last_dip_between(differences, level - 1, low, turn)
}

// The values change sign just once in `low..=high`. Returns the last position with the first sign.
fn last_before_turn(differences: [Integer], low: Integer, high: Integer) -> Integer {
  starts_positive = is_positive(differences, low)
  var before = low, after = high
  while before.add_int(1).compare(after) < 0 {
    middle = before.add(after).shr(1)
    if is_positive(differences, middle) == starts_positive {
      before = middle
    } else {
      after = middle
    }
  }

  before
}

fn is_positive(differences: [Integer], position: Integer) -> Bool {
  evaluate(differences, position).sign() > 0
}
