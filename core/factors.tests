import big { Nat }

test "gcd agrees with the library's, for small and long numbers" (a: u64, b: u64, shared: u64) {
  factor = Nat.from_u64(shared).pow(each(0, 1, 3))
  left = Nat.from_u64(a).mul(factor)
  right = Nat.from_u64(b).mul(factor)
  expect gcd(left, right) == left.gcd(right).to_integer()
}
