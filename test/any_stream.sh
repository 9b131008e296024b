#!/bin/sh
# A stream of ordinary rows isn't refused for its length, whatever the order of their fields or the
# price of disorder, and even if it's a little damaged. The limit is low enough to show memory that
# grows with the length. slow/long_streams.sh has longer ones.
. bench/check.sh

for seed in $(seq 1 6); do
  check ".* records at cost .*" stream "$seed" 800000000
  check ".* records at cost .*" fiftieth-damaged-stream "$seed" 800000000
done
