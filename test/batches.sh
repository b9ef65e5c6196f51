#!/bin/sh
# Makes edits that change two collections at once, in an optimized build. The program fails on a
# wrong answer, or if it checks a new room against a booking that's removed.
#
# Lowering 2,000 limits has to take about three times as long at most with two new shifts as with
# one. It takes as long. With a new shift on each of 365 days it takes about twice as long, and it
# would take hundreds of times if each day's count were foreseen from the start of the sum.
set -e
folder=$(mktemp -d)
trap 'rm -rf "$folder"' EXIT
stet build benchmark/batches.stet -o "$folder/benchmark"
"$folder/benchmark" 2000 > "$folder/times"
cat "$folder/times"

milliseconds() { sed -n "s/^$1: \([0-9]*\) ms$/\1/p" "$folder/times"; }

at_most_times() {
  if ! [ "$(milliseconds "$1 new")" -le $(($2 * $(milliseconds '1 new'))) ]; then
    echo "the edit took more than $2 times as long with $1 new shifts as with one"
    exit 1
  fi
}

at_most_times 2 3
at_most_times 365 10
