#!/bin/sh
# The rows of README.md's first table, and each again with every tie pinned.
set -e
folder=$(mktemp -d)
trap 'rm -r "$folder"' EXIT
stet build bench/main.stet -o "$folder/bench"
"$folder/bench" 100000
