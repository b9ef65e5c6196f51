#!/bin/sh
# Runs a model of 110,000 records in an optimized build. The program fails on a wrong answer.
#
# It also times edits, previews and refusals against a model that's a hundredth of the size, which
# catches work that no count sees, such as a copy of the records. That would take about a hundred
# times as long. Caches alone make it up to five, and the limit leaves room for a busy machine.
. test/timing.sh
build main
run 1000
edits=$(milliseconds '10,000 edits')
previews=$(milliseconds '10,000 previews')
refusals=$(milliseconds '10,000 refusals')

run 100000
at_most '10,000 edits' 25 "$edits"
at_most '10,000 previews' 25 "$previews"
at_most '10,000 refusals' 25 "$refusals"
