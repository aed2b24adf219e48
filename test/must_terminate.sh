#!/bin/sh
# A program that adds the package and says `must terminate` has to prove its loops again. That has
# failed while the package's own proofs passed, when a search had a `proved require`.
set -e
package=$(pwd)
folder=$(mktemp -d)
trap 'rm -rf "$folder"' EXIT
stet new "$folder/user" tool empty
cd "$folder/user"
stet add "$package" local/quasipoly
rm -f src/main.tests
cat > src/main.stet <<'END'
must terminate

import local/quasipoly { constant, n }

fn main() {
  total = n().sum_range(constant(0), n(), step: 4).at_formula(n().ceil_div(2))
  Console.print("{total} {total.overtakes(n()) is :from(_)}")
  Console.print("{n().floor_mod(8).min(constant(3)).max(constant(1))}")
}
END
stet prove
