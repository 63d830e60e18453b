#!/bin/sh
# Runs each example in README.md in a project of its own, and compares what it prints with the text
# that's shown below it. Run this from the top of the package. Its first run takes about a minute.
set -eu

package=$PWD
project=$(mktemp -d)
trap 'rm -rf "$project"' EXIT
cd "$project"
cp "$package/package.stet" .
stet add "$package" local/worksheets

awk '
  /^```stet$/ { file = "example_" ++count ".stet"; next }
  /^```text$/ { file = "example_" count ".txt"; next }
  /^```$/ { file = "" }
  file { print > file }
' "$package/README.md"

for example in example_*.stet; do
  stet run "$example" > printed.txt
  diff "${example%.stet}.txt" printed.txt
done
