#!/bin/sh
# Perfect inputs whose searches take gigabytes, or would without a survey or a sieve.
. bench/check.sh

check "1 record at cost 0|refused" page 24
check "1 record at cost 0|refused" log 30000
check "11 records at cost 0|refused" batches 10500
check "1 record at cost 0|refused" 14-a-level-any-order 1
check "1 record at cost 0|refused" one-table 1000
