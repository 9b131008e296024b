#!/bin/sh
# Perfect inputs whose searches take gigabytes.
. bench/check.sh

check "1 record at cost 0|refused" page 24
check "1 record at cost 0|refused" log 30000
check "101 records at cost 0|refused" batches 100500
