import big { Integer }
import ./sequence { Sequence }

type Root = Int where -5 <= it <= 40
type Roots = List<Root> where it.size <= 6
type Lift = Int where -50 <= it <= 50

// No root or lift can change a sign from here on.
const settled = 100

// The product of `position - root` for each root, plus the lift.
fn with_roots(roots: [Int], lift: Int) -> Sequence {
  Sequence.starting_with(List.filled_by(roots.size + 1, position => {
    var product = 1
    for root in roots { product *= position - root }
    Integer.from_int(product + lift)
  }))
}

fn visited_dips(sequence: Sequence) -> List<Int> {
  List.filled_by(settled, q => q).filter(q => sequence.at(Integer.from_int(q)).sign() <= 0)
}

test "the first dip is the one that visiting each position finds" (
  roots: Roots,
  lift: Lift,
  limit: Root,
) {
  sequence = with_roots(roots.map(root => Int(root)), lift).scale(Integer.from_int(each(-1, 0, 1)))
  visited = visited_dips(sequence)
  var hints = Hints.new()
  expect first_dip_start(sequence, none, edit hints)
    == visited.first().map(q => Integer.from_int(q))
  expect first_dip_start(sequence, Integer.from_int(limit), edit hints)
    == visited.first_where(q => q < limit).map(q => Integer.from_int(q))
}

test "the dips are those that visiting each position finds" (roots: Roots, lift: Lift, from: Root) {
  sequence = with_roots(roots.map(root => Int(root)), lift)
  if sequence.final_sign() <= 0 { return }

  start = each(0, max(from, 0))
  var dips = Dips.from(sequence, Integer.from_int(start))
  var positions = List<Int>()
  var hints = Hints.new()
  while dips.next(edit hints) is some(dip) {
    low = dip.low.to_int() else panic("it's small")
    high = dip.high.to_int() else panic("it's small")
    for position in reverse low..=high { positions.push(position) }
  }

  expect positions.reversed() == visited_dips(sequence).filter(q => q >= start)
}

test "hints from other sequences change no answer" (others: List<Roots>, lift: Lift) {
  var hints = Hints.new()
  for roots in others {
    sequence = with_roots(roots.map(root => Int(root)), lift)
    expect first_dip_start(sequence, none, edit hints)
      == visited_dips(sequence).first().map(q => Integer.from_int(q))
  }
}
