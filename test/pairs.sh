#!/bin/sh
# Adds a rule on pairs to a model of 33,000 records, in an optimized build. The program fails on a
# wrong answer.
#
# If each of the pair has its own join to the room, that takes about 1.4 times as long as if one has
# both. With a poor index it's hundreds of times, and the limit leaves room for a busy machine.
. test/timing.sh
build pairs
run

at_most day_of_b 3 "$(milliseconds day_of_a)"
at_most day_of_b_first 3 "$(milliseconds day_of_a)"
