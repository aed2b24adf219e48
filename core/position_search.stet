// Finds exactly where one sequence dips to 0 or below, without visiting each position. A *dip* is
// an interval of positions, none of whose values is positive.
//
// `differences[1..]` are the differences of the sequence's gaps, and `differences[level..]` those
// of its gaps taken `level` times over. Wherever one level keeps its sign, the level before it
// moves only one way, so it changes sign at most once, and a binary search finds where. That's a
// *turn*, and here 0 counts as negative.

import big { Integer }
import ./newton { Natural, exact, value }
import ./sequence { Sequence, divide, evaluate }
import ./signs { is_positive_from, keeps_sign, turns_once }

// The positions `low..=high`, and a level that keeps its sign over them.
data Span { level: Size, low: Integer, high: Integer }

// For each level, the positions on both sides of its latest turns. A formula's parts mostly turn at
// the same few places, so those are tried first. They never change an answer.
pub type Hints { by_level: Map<Size, List<Integer>> }

pub fn Hints.new() -> Hints { Hints { by_level: Map() } }

// Any more would slow down the searches that they don't help.
const max_guesses = 32

// The numbers `low..=high`. It's empty if `low` is over `high`.
pub data Interval { low: Integer, high: Integer }

pub spec fn Interval.covers(self, q: Int) -> Bool { @low.value() <= q <= @high.value() }

// Returns the positions q for which `stride * q + start` is in this interval.
pub fn Interval.section(self, start: Size, stride: Size) -> Interval {
  require start < stride
  claim every q: Natural { result.covers(q.value) == @covers(stride * q.value + start) }
  claim if @low.value() >= 0 { result.low.value() >= 0 }

  divisor = Integer.from_int(stride)
  Interval {
    low: divide(@low.add_int(stride - 1 - start), divisor).quotient,
    high: divide(@high.sub_int(start), divisor).quotient,
  }
}

// The spans follow one another from `start`, with no gaps, and each is as it says.
spec fn are_in_order(spans: [Span], differences: [Integer], start: Int) -> Bool {
  every i in 0..spans.size {
    spans[i].level <= differences.size
      and spans[i].low.value() == end_of(spans[..i], start)
      and start <= spans[i].low.value() <= spans[i].high.value()
      and keeps_sign(
        exact(differences[spans[i].level..]),
        spans[i].low.value(),
        spans[i].high.value(),
      )
  }
}

// The first position after the spans.
spec fn end_of(spans: [Span], start: Int) -> Int {
  if spans.size == 0 { start } else { spans[spans.size - 1].high.value() + 1 }
}

// A search that gives a sequence's dips from the last to the first, and does no more work than the
// ones that it's asked for need. With recursion, a high degree would use up a small stack.
pub type Dips { differences: [Integer], start: Integer, waiting: List<Span> }
  claim @start.value() >= 0 and are_in_order(@waiting, @differences, @start.value())

// The search hasn't reached this position yet.
pub spec fn Dips.is_left(self, q: Int) -> Bool { @start.value() <= q < @end() }

pub spec fn Dips.end(self) -> Int { end_of(@waiting, @start.value()) }

pub spec fn Dips.is_in_dip(self, q: Int) -> Bool { value(exact(@differences), q) <= 0 }

// Starts a search of all the positions from `start` on.
pub fn Dips.from(sequence: Sequence, take start: Integer) -> Dips {
  require sequence.final_sign() > 0 and start.sign() >= 0
  claim result.differences == sequence.differences and result.start == old start
  claim every q: Natural {
    if q.value >= (old start).value() and result.is_in_dip(q.value) { result.is_left(q.value) }
  }

  Dips.between(sequence, start, past_dips(sequence.differences))
}

// Starts a search of the positions `start..end`.
fn Dips.between(sequence: Sequence, take start: Integer, take end: Integer) -> Dips {
  require start.sign() >= 0
  claim result.differences == sequence.differences and result.start == old start
  claim result.end() == max((old end).value(), (old start).value())

  differences = sequence.differences
  var waiting = List<Span>()
  if start.compare(end) < 0 {
    top = max(differences.size - 1, 0)
    prove every q in 0..end.value() {
      value(exact(differences[top..]), q) == newton.entry(exact(differences[top..]), 0)
    }

    waiting.push(Span { level: top, low: start, high: end.sub_int(1) })
  }

  Dips { differences, start, waiting }
}

// Returns the last dip that's left. It may start right after the next one.
pub fn Dips.next(edit self, edit hints: Hints) -> Interval? {
  claim @differences == old @differences and @start == old @start
  claim if result is some(dip) {
    @start.value() <= dip.low.value() <= dip.high.value() < (old self).end()
      and @end() == dip.low.value()
      and every q in dip.low.value()..dip.high.value() + 1 { @is_in_dip(q) }
  }

  claim every q: Natural {
    if (old self).is_left(q.value) and @is_in_dip(q.value) {
      result is some(dip) and q.value <= dip.high.value()
    }
  }

  while @waiting.pop() is some(span) {
    invariant are_in_order(@waiting, @differences, @start.value())
    invariant @end() <= (old self).end()
    invariant every q in @end()..(old self).end() { not @is_in_dip(q) }
    decreases @end()

    split_at_turns(@differences, span, edit @waiting, edit hints)
    if is_positive(@differences, span.high) { continue }
    low = @waiting.last()?.high.add_int(1) else @start
    return Interval { low, high: span.high }
  }

  none
}

// Returns the position where the first dip starts. If there's a limit, it's below that.
pub fn first_dip_start(sequence: Sequence, limit: Integer?, edit hints: Hints) -> Integer? {
  claim if result is some(low) {
    low.value() >= 0 and is_below(low.value(), limit) and sequence.value(low.value()) <= 0
  }

  claim every q: Natural {
    if is_below(q.value, limit) and sequence.value(q.value) <= 0 {
      result is some(low) and low.value() <= q.value
    }
  }

  // From here on the values keep their final sign, so the first dip can't be any later.
  settled = match sequence.final_sign() {
    1 => past_dips(sequence.differences)
    -1 => past_dips(sequence.neg().differences)
    else => Integer.from_int(0)
  }

  var end = settled.add_int(1)
  if limit is some(earlier) and earlier.compare(end) < 0 { end = earlier }

  spec whole = end.value()

  // Each pass finds an earlier dip, and then halves the positions that could have one earlier
  // still.
  var start = Integer.from_int(0), first: Integer? = none
  while last_dip_start(sequence, start, end, edit hints) is some(low) {
    invariant start.value() >= 0 and every q in 0..start.value() { sequence.value(q) > 0 }
    invariant if first is some(found) {
      found == end
        and end.value() >= 0
        and is_below(end.value(), limit)
        and sequence.value(end.value()) <= 0
    } else {
      end.value() == whole
    }

    decreases end.value()

    middle = start.add(low).shr(1)
    if last_dip_start(sequence, start, middle, edit hints) is some(earlier) {
      end = earlier
    } else {
      (start, end) = (middle, low)
    }

    first = end
  }

  first
}

// Returns the position where the last dip in `start..end` starts.
fn last_dip_start(sequence: Sequence, start: Integer, end: Integer, edit hints: Hints) -> Integer? {
  require start.sign() >= 0
  claim if result is some(low) {
    start.value() <= low.value() < end.value() and sequence.value(low.value()) <= 0
  } else {
    every q in start.value()..end.value() { sequence.value(q) > 0 }
  }

  var dips = Dips.between(sequence, start, end)
  dips.next(edit hints)?.low
}

pub spec fn is_below(position: Int, limit: Integer?) -> Bool {
  limit is none or (limit is some(end) and position < end.value())
}

pub spec fn is_above(position: Int, limit: Integer?) -> Bool {
  limit is none or (limit is some(start) and position > start.value())
}

// Returns the last of these positions whose value isn't 0. That takes no more tries than the
// sequence has differences, since a polynomial has no more roots than its degree.
pub fn last_nonzero_position(sequence: Sequence, positions: Interval) -> Integer? {
  claim if result is some(last) { positions.covers(last.value()) }
  claim if result is some(last) and last.value() >= 0 { sequence.value(last.value()) != 0 }

  claim every q: Natural {
    if positions.covers(q.value) and sequence.value(q.value) != 0 {
      result is some(last) and q.value <= last.value()
    }
  }

  if sequence.size() == 0 { return none }
  var position = copy positions.high
  while position.compare(positions.low) >= 0 {
    decreases position.value() - positions.low.value() + 1

    if not sequence.at(position).is_zero() { return position }
    position = position.sub_int(1)
  }

  none
}

// Returns a position from which every value is positive. The last level is a positive constant, and
// once a level stays positive, the one before it climbs until it does too.
fn past_dips(differences: [Integer]) -> Integer {
  proved require differences.size > 0 and differences[differences.size - 1].value() > 0
  claim result.value() > 0
  claim is_positive_from(exact(differences), result.value())

  var position = Integer.from_int(1)
  for level in reverse 0..differences.size {
    invariant level == differences.size
      or is_positive_from(exact(differences[level..]), position.value())

    while not is_positive(differences[level..], position) {
      invariant position.value() > 0
      decreases signs.settling_point(exact(differences[level..])) - position.value()

      prove position.value() < signs.settling_point(exact(differences[level..])) by {
        if position.value() >= signs.settling_point(exact(differences[level..])) {
          signs.final_sign(exact(differences[level..]), position.value())
        }
      }

      doubled = position.mul_int(2)
      guess = earliest_rise(differences[level..])
      position = if guess.compare(doubled) > 0 { guess } else { doubled }
    }

    proof signs.stays_positive(exact(differences[level..]), position.value())
  }

  position
}

// Guesses how far out the values could first be positive, from the digits of the differences.
// Difference k counts about q^k times at position q, and one of them has to outweigh the first.
fn earliest_rise(differences: [Integer]) -> Integer {
  require differences.size > 0

  first_bits = differences[0].magnitude.bit_length()
  var bits: Size = first_bits
  for k in 1..differences.size {
    if differences[k].sign() > 0 {
      bits = min(bits, max(first_bits - differences[k].magnitude.bit_length(), 0) / k)
    }
  }

  Integer.from_int(1).shl(bits)
}

// Cuts the span where earlier levels turn, and leaves every piece but the last one waiting. Over
// that last piece, the values themselves keep their sign.
//
// Finding a turn is the slow work, so it's put off until the level before might turn twice.
fn split_at_turns(differences: [Integer], span: Span, edit waiting: List<Span>, edit hints: Hints) {
  spec start = (old waiting + [span])[0].low.value()
  proved require start >= 0 and are_in_order(waiting + [span], differences, start)
  claim are_in_order(waiting, differences, start)
  claim start <= end_of(waiting, start) <= span.high.value()
  claim keeps_sign(exact(differences), end_of(waiting, start), span.high.value())

  high = span.high
  var low = copy span.low

  // The sign that the latest level turns to, if it turns.
  var turns_positive: Bool? = none
  for level in reverse 0..span.level {
    invariant start <= low.value() <= high.value() and low.value() == end_of(waiting, start)
    invariant are_in_order(waiting, differences, start)
    invariant turns_once(exact(differences[level..]), low.value(), high.value())
    invariant turns_positive == signs.turn(exact(differences[level..]), low.value(), high.value())

    values = differences[level..]
    ends_positive = is_positive(values, high)
    var starts_positive = is_positive(values, low)

    // A valley between positive ends might dip, and a hill between the others might not.
    if starts_positive == ends_positive and turns_positive == ends_positive {
      low = cut_at_turn(differences, level + 1, low, high, edit waiting, edit hints)
      starts_positive = is_positive(values, low)
    }

    proof signs.still_turns_once(exact(values), low.value(), high.value())
    turns_positive = if starts_positive == ends_positive { none } else { ends_positive }
  }

  if turns_positive is not none {
    _ = cut_at_turn(differences, 0, low, high, edit waiting, edit hints)
  }
}

// Leaves waiting the positions before a level's only turn, and returns the first one after it.
fn cut_at_turn(
  differences: [Integer],
  level: Size,
  take low: Integer,
  high: Integer,
  edit waiting: List<Span>,
  edit hints: Hints,
) -> Integer {
  proved require level <= differences.size and 0 <= low.value() <= high.value()
  spec values = exact(differences[level..])
  proved require turns_once(values, low.value(), high.value())
  proved require signs.turn(values, low.value(), high.value()) is not none
  claim (old low).value() < result.value() <= high.value()
  claim keeps_sign(values, result.value(), high.value())
  claim keeps_sign(values, (old low).value(), result.value() - 1)
  claim waiting.size == (old waiting).size + 1 and waiting[..waiting.size - 1] == old waiting
  claim waiting.last() is some(before)
    and before.level == level
    and before.low == old low
    and before.high.value() == result.value() - 1

  edit guesses = hints.by_level.get_or_insert(level, [])
  turn = last_before_turn(differences[level..], low, high, edit guesses)
  waiting.push(Span { level, low, high: turn })
  turn.add_int(1)
}

// The values change sign just once in `low..=high`. Returns the last position with the first sign.
fn last_before_turn(
  differences: [Integer],
  low: Integer,
  high: Integer,
  edit guesses: List<Integer>,
) -> Integer {
  spec values = exact(differences)
  proved require 0 <= low.value() <= high.value()
  proved require (value(values, low.value()) > 0) != (value(values, high.value()) > 0)
  claim low.value() <= result.value() < high.value()
  claim (value(values, result.value()) > 0) == (value(values, low.value()) > 0)
  claim (value(values, result.value() + 1) > 0) == (value(values, high.value()) > 0)

  starts_positive = is_positive(differences, low)
  var before = low, after = high
  for guess in reverse guesses {
    if guess.compare(before) <= 0 or guess.compare(after) >= 0 { continue }
    if is_positive(differences, guess) == starts_positive { before = guess } else { after = guess }
  }

  // A turn that was guessed is among the guesses already.
  if before.add_int(1).compare(after) >= 0 { return before }
  while before.add_int(1).compare(after) < 0 {
    invariant low.value() <= before.value() < after.value() <= high.value()
    invariant (value(exact(differences), after.value()) > 0) != starts_positive
    decreases after.value() - before.value()

    middle = before.add(after).shr(1)
    if is_positive(differences, middle) == starts_positive {
      before = middle
    } else {
      after = middle
    }
  }

  if guesses.size >= max_guesses { guesses.remove_range(0, 2) }
  guesses.extend([before, after])
  before
}

fn is_positive(differences: [Integer], position: Integer) -> Bool {
  claim if position.value() >= 0 { result == (value(exact(differences), position.value()) > 0) }

  evaluate(differences, position).sign() > 0
}
