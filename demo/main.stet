// A program that uses the package. It works out what a loop costs without running it, and asks when
// another way of doing the job gets cheaper.

import big { Nat }
import quasipoly { Formula, n }

fn report(name: Str, count: Formula, other_name: Str, other: Formula) {
  match count.overtakes(other) {
    :from(size) => Console.print("{name} is more than {other_name} from n = {size} on.")
    :not_for(remainders) =>
      Console.print("{name} doesn't overtake {other_name}: it's {remainders}.")
  }
}

fn main() {
  // for i in 0..=n { for j in 0..i / 2 { pass() } }
  passes = n().floor_div(2).sum_through()
  Console.print("The loop's passes:\n{passes}\n")
  Console.print("At n = 10^30, that's {passes.at_big(Nat.from_u64(10).pow(30))}.\n")

  // Another way takes 5,000 steps to set up, and 300 for each page of 8 items.
  paged = n().ceil_div(8).mul_int(300).add_int(5000)
  report("The loop's cost", passes, "paging's", paged)

  // A checkerboard of side n has a dark corner, but that's only an advantage for an odd n.
  squares = n().pow(2)
  report("Dark", squares.ceil_div(2), "light", squares.floor_div(2))
}
