// Short ways to write the values that tests expect.

import big { Integer, Nat }
import quasipoly { Formula, NegativeSize, OnlyFrom }

pub fn ten_to(exponent: Size) -> Integer { Integer.from_int(10).pow(exponent) }

pub fn negative_size(size: Int, value: Int) -> NegativeSize {
  NegativeSize { size: Nat.from_u64(u64(size)), value: Integer.from_int(value) }
}

pub fn only_from(size: Integer, take formula: Formula) -> OnlyFrom {
  OnlyFrom { size: size.magnitude, formula }
}

// The counts from size 0 on, as in "0 1 4 9".
pub fn first_counts(formula: Formula, how_many: Size) -> Text {
  List.filled_by(how_many, size => "{formula.at(size)}").join(" ")
}
