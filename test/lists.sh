#!/bin/sh
# Adds lists of 100 and 200 forbidden values to a model of 110,000 records, in an optimized build.
# The program fails on a wrong answer.
#
# "Isn't 0, and isn't 1, …" has to take about twice as long as "not (is 0, or is 1, …)" at most. It
# takes as long, so the limit already leaves room for a busy machine.
. test/timing.sh
build lists
run

for size in 100 200; do
  at_most "$size values, none_of" 2 "$(milliseconds "$size values, not_any_of")"
done
