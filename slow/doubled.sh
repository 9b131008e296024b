#!/bin/sh
# A page with every value doubled takes about as long as it does without its repeats.
set -e
folder=$(mktemp -d)
trap 'rm -r "$folder"' EXIT
stet build bench/repeats.stet -o "$folder/bench"
"$folder/bench" 100000
