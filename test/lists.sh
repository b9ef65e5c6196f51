#!/bin/sh
# Adds lists of 100 and 200 forbidden values to a model of 110,000 records, in an optimized build.
# The program fails on a wrong answer.
#
# "Isn't 0, and isn't 1, …" has to take about twice as long as "not (is 0, or is 1, …)" at most. It
# takes as long, so the limit already leaves room for a busy machine.
set -e
folder=$(mktemp -d)
trap 'rm -rf "$folder"' EXIT
stet build benchmark/lists.stet -o "$folder/benchmark"
"$folder/benchmark" > "$folder/times"
cat "$folder/times"

milliseconds() { sed -n "s/^$1: \([0-9]*\) ms$/\1/p" "$folder/times"; }

for size in 100 200; do
  limit=$((2 * $(milliseconds "$size values, not_any_of")))
  if ! [ "$(milliseconds "$size values, none_of")" -le "$limit" ]; then
    echo "a list of $size values took more than twice as long as its other wording"
    exit 1
  fi
done
