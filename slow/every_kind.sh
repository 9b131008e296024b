#!/bin/sh
# Whatever the schema and the penalties, a call stays within the default limit's memory.
. bench/check.sh

check "1 record at cost 0|refused" nested 40
check "1 record at cost 0|refused" chain 2000
check "1 record at cost 0|refused" kinds 10000
check "1 record at cost 0|refused" edges 200000
check "1 record at cost 0|refused" ties 100000
check "100,000 records at cost 0|refused" stubs 100000

for seed in $(seq 1 60); do check ".* at cost .*|refused" drawn "$seed"; done
for seed in $(seq 1 60); do check ".* at cost .*|conflict at .*|refused" drawn-pins "$seed"; done
