#!/bin/sh
# A stream of ordinary records isn't refused for its length.
. bench/check.sh

# This is past the point where the allowance for each value is most of the budget.
check "2,500,000 records at cost 0" people 2500000

# So is this. It's shorter because the load's own pins count toward the 4 GB where a run is ended.
check "1,000,000 records at cost 0" pinned-people 1000000

# The states that are remembered from earlier rows would fill the limit, if they were all kept.
check "1 record at cost 0" 160-required 1
check "8 records at cost 0" 160-required 8
check "12 records at cost 0" 150-any-order 12

# Each of these would have a lattice of many gigabytes. In the last three, most boundaries are tied.
check "400,000 records at cost 0" 10-any-order 400000
check "101 records at cost 0" batches 100500
check ".* records at cost .*" fiftieth-damaged-10-any-order 200000
check "93 records at cost 6384" fiftieth-damaged-at-least-1440 100

for seed in $(seq 7 30); do
  check ".* records at cost .*" stream "$seed"
  check ".* records at cost .*" fiftieth-damaged-stream "$seed"
done
