#!/bin/sh
# Saves and reopens 100,000 violations in an optimized build. The program fails on a wrong answer.
#
# Saving has to take under a second, and reopening about twice as long as loading at most. It takes
# about as long as loading, so the limit already leaves room for a busy machine.
set -e
folder=$(mktemp -d)
trap 'rm -rf "$folder"' EXIT
stet build benchmark/saving.stet -o "$folder/benchmark"
"$folder/benchmark" 100000 > "$folder/times"
cat "$folder/times"

milliseconds() { sed -n "s/^$1: \([0-9]*\) ms$/\1/p" "$folder/times"; }

if ! [ "$(milliseconds save)" -lt 1000 ]; then
  echo "saving took a second or more"
  exit 1
fi

if ! [ "$(milliseconds reopen)" -le $((2 * $(milliseconds load))) ]; then
  echo "reopening took more than twice as long as loading"
  exit 1
fi
