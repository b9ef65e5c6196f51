#!/bin/sh
# Removes 10,000 of 100,000 bookings in turn and undoes each, in an optimized build. The program
# fails on a wrong answer.
#
# That has to take about twice as long as previewing the removals at most. It takes about as long,
# so the limit already leaves room for a busy machine.
set -e
folder=$(mktemp -d)
trap 'rm -rf "$folder"' EXIT
stet build benchmark/undo.stet -o "$folder/benchmark"
"$folder/benchmark" 100000 > "$folder/times"
cat "$folder/times"

milliseconds() { sed -n "s/^$1: \([0-9]*\) ms$/\1/p" "$folder/times"; }

if ! [ "$(milliseconds 'edits and undos')" -le $((2 * $(milliseconds previews))) ]; then
  echo "edits and their undos took more than twice as long as previews"
  exit 1
fi
