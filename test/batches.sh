#!/bin/sh
# Makes edits that change two collections at once, in an optimized build. The program fails on a
# wrong answer, or if it checks a new room against a booking that's removed.
#
# Lowering 2,000 limits has to take about three times as long at most with two new shifts as with
# one. It takes as long. With a new shift on each of 365 days it takes about twice as long, and it
# would take hundreds of times if each day's count were foreseen from the start of the sum.
. test/timing.sh
build batches
run 2000

at_most '2 new' 3 "$(milliseconds '1 new')"
at_most '365 new' 10 "$(milliseconds '1 new')"
