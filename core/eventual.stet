// Answers that one formula may give only from some size on.
//
// `max`, `min` and a loop's total each need one count where a condition is positive, and 0 where it
// isn't. In each remainder the condition ends up one way or the other, and that settles the
// formula. It's wrong just where the condition goes the opposite way and the count isn't 0.

part of parts

// The parts that give an answer at all large sizes, and the first size from which they do.
pub data Eventual { parts: Parts, right_from: Integer }

// This count if the condition is positive, and otherwise 0.
pub spec fn Parts.count_if_positive(self, condition: Parts, n: Int) -> Int {
  if condition.count(n) > 0 { @count(n) } else { 0 }
}

pub spec fn Eventual.is_where_positive(self, counts: Parts, condition: Parts) -> Bool {
  first = @right_from.value()
  first >= 0
    and (first == 0 or @parts.count(first - 1) != counts.count_if_positive(condition, first - 1))
    and every n: Natural {
      n.value < first or @parts.count(n.value) == counts.count_if_positive(condition, n.value)
    }
}

// Keeps these counts where the condition is positive, and makes the others 0.
pub fn Parts.where_positive(self, condition: Parts) -> Eventual {
  proved require divides(condition.period(), @period())
  claim result.parts.period() == @period() and result.is_where_positive(self, condition)

  // Searching is the slow work, so it's done with the condition's period, which may be far shorter.
  Eventual { parts: @where_ending_positive(condition), right_from: condition.settled_from(self) }
}

// Keeps the parts for the remainders where the condition ends up positive, and makes the others 0.
fn Parts.where_ending_positive(self, condition: Parts) -> Parts {
  proved require divides(condition.period(), @period())
  claim result.period() == @period()
  claim every n: Natural {
    result.count(n.value) == if condition.ends_positive(n.value) { @count(n.value) } else { 0 }
  } by {
    splits_evenly(n.value % @period(), condition.period(), @period(), n.value / @period())
  }

  sequences = List.filled_by(@period(), r => {
    if condition.sequences[r % condition.period()].final_sign() > 0 {
      @sequences[r]
    } else {
      Sequence.new([])
    }
  })

  Parts { sequences }
}
