// Formulas for counts that use a different polynomial for each remainder of their size, n.
//
// A size is a whole number from 0 up. All the arithmetic is exact, and nothing overflows.

pub module

import big { Integer, Nat }
import ./core/sequence { Sequence }

pub type NonNegative = Int where it >= 0

// A count that depends on a size. Each operation returns a new one.
pub type Formula { polynomial: Sequence }

pub Formula is Equal

// The size itself, which other formulas are built from.
pub fn n() -> Formula {
  Formula { polynomial: Sequence.new([Integer.from_int(0), Integer.from_int(1)]) }
}

// The same count at every size.
pub fn constant(count: Int) -> Formula { big_constant(Integer.from_int(count)) }

pub fn big_constant(take count: Integer) -> Formula {
  Formula { polynomial: Sequence.new([count]) }
}

// Returns the count at a size.
pub fn Formula.at(self, size: NonNegative) -> Integer { @at_big(Nat.from_u64(u64(size))) }

// Returns the count at a size with any number of digits.
pub fn Formula.at_big(self, size: Nat) -> Integer { @polynomial.at(size.to_integer()) }

pub fn Formula.add(self, other: Formula) -> Formula {
  Formula { polynomial: @polynomial.add(other.polynomial) }
}

pub fn Formula.sub(self, other: Formula) -> Formula { @add(other.neg()) }

pub fn Formula.mul(self, other: Formula) -> Formula {
  Formula { polynomial: @polynomial.mul(other.polynomial) }
}

pub fn Formula.neg(self) -> Formula { @mul_int(-1) }

pub fn Formula.add_int(self, amount: Int) -> Formula { @add(constant(amount)) }

pub fn Formula.sub_int(self, amount: Int) -> Formula { @sub(constant(amount)) }

pub fn Formula.mul_int(self, factor: Int) -> Formula {
  Formula { polynomial: @polynomial.scale(Integer.from_int(factor)) }
}

// Anything to the power 0 is 1.
pub fn Formula.pow(self, exponent: Size) -> Formula {
  Formula { polynomial: @polynomial.pow(exponent) }
}
