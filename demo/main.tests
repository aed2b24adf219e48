import system { FakeLog, FakeStdout }

test "the demo prints its formulas and both kinds of answer" {
  var stdout = FakeStdout.new()
  code = with Console = edit stdout, Log = FakeLog.new() { main() }
  expect code == 0
  expect stdout.out.utf8_lossy() == """
    The loop's passes:
    n^2/4 if n mod 2 is 0
    (n^2 - 1)/4 if n mod 2 is 1

    At n = 10^30, that's 250000000000000000000000000000000000000000000000000000000000.

    The loop's cost is more than paging's from n = 237 on.
    Dark doesn't overtake light: it's level if n mod 2 is 0.

    """
}
