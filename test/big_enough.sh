#!/bin/sh
# Large searches that the default limit has to allow. slow/tables.sh has more.
. bench/check.sh

check "1 record at cost 0" page 16
check "250,000 records at cost 0" people 250000
check "5 records at cost 0" tenth-damaged-30-free 240

# These would take gigabytes without a survey or a sieve.
check "1 record at cost 0" page 24
check "1 record at cost 0" log 30000
check "11 records at cost 0" batches 10500
