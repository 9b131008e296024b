#!/bin/sh
# Skipping repeats stays within the limit's memory, even where there are none to skip.
. bench/check.sh

check "250,000 records at cost 0" doubled-people 250000
check "250,000 records at cost 0" skipping-nothing 250000

# A skipped repeat needs no more than its own allowance.
check "1 record at cost 0" one-long-run 250000 1

for seed in $(seq 1 100); do
  check ".* at cost .*|conflict at .*|refused" drawn-doubled "$seed" 30000000
done
