#!/bin/sh
# Removes 10,000 of 100,000 bookings in turn and undoes each, in an optimized build. The program
# fails on a wrong answer.
#
# That has to take about twice as long as previewing the removals at most. It takes about as long,
# so the limit already leaves room for a busy machine.
. test/timing.sh
build undo
run 100000

at_most 'edits and undos' 2 "$(milliseconds previews)"
