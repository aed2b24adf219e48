#!/bin/sh
# Runs each example in README.md in a program that has added the package, and compares what it
# prints with the block of text that follows it.
set -e
package=$(pwd)
folder=$(mktemp -d)
trap 'rm -rf "$folder"' EXIT

awk -v folder="$folder" '
  /^```stet$/ { file = folder "/" ++count ".stet"; next }
  /^```text$/ { file = folder "/" count ".txt"; next }
  /^```$/ { file = "" }
  file { print > file }
' README.md

stet new "$folder/user" tool empty
cd "$folder/user"
stet add "$package" local/quasipoly
rm -f src/main.tests
for example in "$folder"/*.stet; do
  cp "$example" src/main.stet
  stet run > "$folder/printed"
  diff "${example%.stet}.txt" "$folder/printed"
done
