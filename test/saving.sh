#!/bin/sh
# Saves and reopens 100,000 violations in an optimized build. The program fails on a wrong answer.
#
# Saving has to take under a second, and reopening about twice as long as loading at most. It takes
# about as long as loading, so the limit already leaves room for a busy machine.
. test/timing.sh
build saving
run 100000

at_most save 1 999
at_most reopen 2 "$(milliseconds load)"
