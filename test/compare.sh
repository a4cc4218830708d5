#!/bin/sh
# The limit on requests is on each run, so a workload at the limit can be compared.
set -eu

printf 'replicas 99\nat 0 ann add x 1 times 101010\nat 5000 modes majority\n' > full
"$PROGRAM" full --compare > out
rows=$(grep -cE '^[a-z ]+  101010  ' out)
[ "$rows" = 5 ] || { echo "expected five runs of 101010 requests, but got: $(cat out)"; exit 1; }
