#!/bin/sh
# Holds README.md's max_period for JavaScript to node's default heap of 4 GB. To be quick, most calls
# get a 32nd of that period and of that heap. slow/javascript.sh passes 1 for the divisor.
set -e
divisor=${1:-32}
limit=$(sed -n 's/.*In JavaScript, pass a `max_period` of \([0-9,]*\).*/\1/p' README.md | tr -d ,)
: "${limit:?README.md gives no max_period for JavaScript}"

folder=$(mktemp -d)
trap 'rm -rf "$folder"' EXIT
stet build test/javascript/calls.stet --lib js -o "$folder"
cd "$folder"

# Takes the megabytes of heap, and a script.
run() {
  node --max-old-space-size="$1" --input-type=module -e "
    import { equal } from 'node:assert/strict';
    import * as calls from './index.js';
    $2"
}

run 4096 "
  equal(calls.periodOfQuotient(3_000_000, $limit), null);
  equal(calls.periodOfTotal($limit), $limit);"

period=$((limit / divisor))
run $((4096 / divisor)) "
  for (const name of calls.callNames()) {
    console.log(name);
    equal(calls.periodOfCall(name, $period), $period);
  }"
