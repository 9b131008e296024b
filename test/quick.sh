#!/bin/sh
# Everyday inputs that have to be answered in seconds, whether they're perfect or a little damaged.
# The costs that aren't 0 are from the search before it looked ahead, which took minutes or
# gigabytes for each.
. bench/check.sh

quickly "100 records at cost 0" at-least-288 100
quickly "100 records at cost 0" exactly-288 100
quickly "85 records at cost 1556" fiftieth-damaged-at-least-288 100
quickly "99 records at cost 1646" fiftieth-damaged-exactly-288 100

quickly "500 records at cost 0" parties 500
quickly "500 records at cost 1036" fiftieth-damaged-parties 500
quickly "500 records at cost 0" parties-any-order 500

quickly "500 records at cost 0" 14-a-level 500
quickly "500 records at cost 2170" fiftieth-damaged-14-a-level 500
quickly "90 records at cost 0" 16-a-level 90

quickly "2,000 records at cost 0" 30-any-order 2000
quickly "2,000 records at cost 112000" 30-backward 2000
quickly "50,000 records at cost 0" 10-any-order 50000
