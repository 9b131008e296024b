#!/bin/sh
# The rows of README.md's two tables. The costs are those from before there was a limit.
. bench/check.sh

check "26,029 records at cost 17101" 3-fields 100000
check "5,598 records at cost 21411" 30-optional 100000
check "3,257 records at cost 31651" 30-required 100000
check "6,538 records at cost 27522" orders 100000
check "6,391 records at cost 23601" firms 100000

check "1 record at cost 0" parts 16
check "50 records at cost 0" 100-required 50
check "60 records at cost 262" firms-missing 1000
check "5 records at cost 0" 30-free 240

# These take over 500 MB, and need a higher limit.
check "61 records at cost 145" firms-any-order 1000 2000000000
check "1 record at cost 0" log 10000 3000000000
check "1 record at cost 0" parts 20 4000000000
