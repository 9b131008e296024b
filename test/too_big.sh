#!/bin/sh
# Perfect inputs whose searches would take gigabytes. They have to stay within the limit.
. bench/check.sh

check "1 record at cost 0|refused" 14-a-level-any-order 1
check "1 record at cost 0|refused" one-table 1000
