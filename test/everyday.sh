#!/bin/sh
# Whatever its depth, width, minimums and shared labels, an everyday schema is answered in seconds
# and well under the default limit. That goes for a full input, and for one that's a little damaged.
. bench/check.sh

for seed in $(seq 1 20); do
  quickly "20 records at cost 0" everyday "$seed" 500000000
  quickly ".* records at cost .*" fiftieth-damaged-everyday "$seed" 500000000
done
