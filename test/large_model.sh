#!/bin/sh
# Runs a model of 110,000 records in an optimized build. The program fails on a wrong answer.
set -e
folder=$(mktemp -d)
trap 'rm -rf "$folder"' EXIT
stet build benchmark/main.stet -o "$folder/benchmark"
"$folder/benchmark" 100000
