#!/bin/sh
# Long inputs with pins, under the default limit.
. bench/check.sh

check "250,000 records at cost 0" pinned-people 250000
check "1 record at cost 399998" stretched 100000
check "conflict at 270" hopeless 3
check "1 record at cost 293" tenth-damaged-firms-as-one 300 400000000

# Each search gives back what it held, so twenty of them need no more than one.
check "1 record at cost 399998" stretched 100000 1000000
