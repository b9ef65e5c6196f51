#!/bin/sh
# Adds a rule on pairs to a model of 33,000 records, in an optimized build. The program fails on a
# wrong answer.
#
# If each of the pair has its own join to the room, that takes about 1.4 times as long as if one has
# both. With a poor index it's hundreds of times, and the limit leaves room for a busy machine.
set -e
folder=$(mktemp -d)
trap 'rm -rf "$folder"' EXIT
stet build benchmark/pairs.stet -o "$folder/benchmark"
"$folder/benchmark" > "$folder/times"
cat "$folder/times"

milliseconds() { sed -n "s/^$1: \([0-9]*\) ms$/\1/p" "$folder/times"; }

for wording in day_of_b day_of_b_first; do
  if ! [ "$(milliseconds "$wording")" -le $((3 * $(milliseconds day_of_a))) ]; then
    echo "$wording took more than three times as long as day_of_a"
    exit 1
  fi
done
