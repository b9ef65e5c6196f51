#!/bin/sh
# Runs a model of 110,000 records in an optimized build. The program fails on a wrong answer.
#
# It also times edits, previews and refusals against a model that's a hundredth of the size, which
# catches work that no count sees, such as a copy of the records. That would take about a hundred
# times as long. Caches alone make it up to five, and the limit leaves room for a busy machine.
set -e
folder=$(mktemp -d)
trap 'rm -rf "$folder"' EXIT
stet build benchmark/main.stet -o "$folder/benchmark"
"$folder/benchmark" 1000 > "$folder/small"
"$folder/benchmark" 100000 > "$folder/large"
cat "$folder/large"

milliseconds() { sed -n "s/^10,000 $1: \([0-9]*\) ms$/\1/p" "$folder/$2"; }

for part in edits previews refusals; do
  small=$(milliseconds "$part" small)
  large=$(milliseconds "$part" large)
  if ! [ "$large" -le $((25 * small)) ]; then
    echo "$part took $large ms in the large model, and $small ms in the small one"
    exit 1
  fi
done
