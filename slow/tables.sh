#!/bin/sh
# The rows of README.md's tables, apart from those in test/quick.sh and slow/long_streams.sh. The
# costs down to the first gap are those from before there was a limit.
. bench/check.sh

check "26,029 records at cost 17101" tenth-damaged-3-fields 100000
check "5,598 records at cost 21411" tenth-damaged-30-optional 100000
check "3,257 records at cost 31651" tenth-damaged-30-required 100000
check "6,538 records at cost 27522" tenth-damaged-orders 100000
check "6,391 records at cost 23601" tenth-damaged-firms 100000
check "1 record at cost 0" parts 16
check "1 record at cost 0" parts 20
check "50 records at cost 0" 100-required 50
check "60 records at cost 262" tenth-damaged-firms-missing 1000
check "61 records at cost 145" tenth-damaged-firms-any-order 1000
check "5 records at cost 0" tenth-damaged-30-free 240
check "1 record at cost 0" log 10000

check "100 records at cost 0" at-least-1440 100
check "100 records at cost 2048" fiftieth-damaged-exactly-288-dear 100
check "20 records at cost 0" up-to-288-any-order 20
check "2,000 records at cost 2604" fiftieth-damaged-30-any-order 2000
check "2,000 records at cost 113346" fiftieth-damaged-30-backward 2000
check "20 records at cost 0" 100-any-order 20
check "488 records at cost 5268" tenth-damaged-parties 18000
check "664 records at cost 10498" tenth-damaged-14-a-level 49000
check "1 record at cost 0" one-table 500

# README.md says that these are refused, so it has to change if one is answered.
check refused exactly-50000 1
check refused 200-backward 10
check refused one-table 1000
check refused 14-a-level-any-order 1
