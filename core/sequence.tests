import big { Integer }

type Differences = List<Int> where it.size <= 7

fn integers(numbers: [Int]) -> List<Integer> { numbers.map(number => Integer.from_int(number)) }

// Works out the first values by adding each difference to the one before it, a position at a time.
fn stepped(differences: [Int], count: Size) -> List<Integer> {
  var row = integers(differences) + [Integer.from_int(0)], values = List<Integer>()
  for _ in 0..count {
    values.push(row[0])
    for k in 1..row.size { row[k - 1] = row[k - 1].add(row[k]) }
  }

  values
}

fn Sequence.first_values(self, count: Size) -> List<Integer> {
  List.filled_by(count, i => @at(Integer.from_int(i)))
}

test "the squares are stored as three differences" {
  squares = Sequence.starting_with(integers([0, 1, 4, 9, 16]))
  expect squares.differences == integers([0, 1, 2])
  expect squares.at(Integer.from_int(10).pow(40)) == Integer.from_int(10).pow(80)
}

test "a sequence of zeros has no differences" {
  zeros = Sequence.starting_with(integers([0, 0]))
  expect zeros.size() == 0 and zeros.at(Integer.from_int(5)).is_zero()
}

test "values and differences lead to each other" (differences: Differences) {
  sequence = Sequence.new(integers(differences))
  expect sequence.first_values(20) == stepped(differences, 20)
  expect Sequence.starting_with(stepped(differences, 7)) == sequence
}

test "arithmetic works a position at a time" (left: Differences, right: Differences, factor: Int) {
  a = Sequence.new(integers(left))
  b = Sequence.new(integers(right))
  xs = stepped(left, 20)
  ys = stepped(right, 20)
  expect a.add(b).first_values(20) == List.filled_by(20, i => xs[i].add(ys[i]))
  expect a.mul(b).first_values(20) == List.filled_by(20, i => xs[i].mul(ys[i]))
  expect a.scale(Integer.from_int(factor)).first_values(20) == xs.map(x => x.mul_int(factor))
}

test "a section picks evenly spaced values" (differences: Differences) {
  start = each(0, 1, 5)
  stride = each(1, 2, 7)
  values = stepped(differences, 80)
  section = Sequence.new(integers(differences)).section(start, stride)
  expect section.first_values(10) == List.filled_by(10, i => values[start + stride * i])
}

test "leftovers are those of the values, for any divisor" (
  differences: Differences,
  drawn: Divisor,
) {
  divisor = each(drawn, Int.min_value(), Int.max_value())
  exact_divisor = Integer.from_int(divisor)
  expected = stepped(differences, 20).map(value => divide(value, exact_divisor).remainder)
  expect integers(Sequence.new(integers(differences)).first_leftovers(divisor, 20)) == expected
}

test "a polynomial carries on to negative positions" {
  squares = Sequence.starting_with(integers([0, 1, 4]))
  countdown = Sequence.starting_with(integers([2, 1]))
  expect squares.at_each(countdown).first_values(6) == integers([4, 1, 0, 1, 4, 9])
}

test "one sequence can give another's positions" (outer: Differences, inner: Differences) {
  values = Sequence.new(integers(outer))
  positions = Sequence.new(integers(inner))
  expect values.at_each(positions).first_values(45) == stepped(inner, 45).map(at => values.at(at))
}
