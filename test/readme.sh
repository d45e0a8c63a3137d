#!/bin/sh
# README.md shows its first example's job, and what that prints, line for line.
set -eu
project="$(dirname "$0")/.."

cp "$project/examples/sofa.txt" job
"$PROGRAM" job out > plan
test "$(echo out/*)" = 'out/preview.svg out/sheet-01.svg out/sheet-02.svg out/sheet-03.svg'

tr '\n' '|' < "$project/README.md" > readme
for shown in job plan; do
  grep -qF "||$(sed '/./s/^/    /' "$shown" | tr '\n' '|')|" readme
done
