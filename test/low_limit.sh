#!/bin/sh
# The loads of slow/every_kind.sh, and many more, under a limit that's quick to reach.
. bench/check.sh
limit=30000000

check refused nested 40 $limit
check refused chain 2000 $limit
check refused kinds 10000 $limit
check refused ties 10000 $limit
check refused stubs 10000 $limit

for seed in $(seq 1 500); do check ".* at cost .*|refused" drawn "$seed" $limit; done

# The last seed once went past its limit, when pins made each state larger.
for seed in $(seq 1 300) 1299; do
  check ".* at cost .*|conflict at .*|refused" drawn-pins "$seed" $limit
done
