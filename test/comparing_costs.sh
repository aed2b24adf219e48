#!/bin/sh
# The time limits are for optimized code, and a .stet script would be built without optimizing.
set -e
folder=$(mktemp -d)
trap 'rm -rf "$folder"' EXIT
stet build tests/timed/comparisons.stet -o "$folder/comparisons"
"$folder/comparisons"
