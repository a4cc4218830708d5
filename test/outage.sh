#!/bin/sh
# After a million requests the majority is down for an hour, and a new client comes each second.
# That adds a quarter to the run's messages, and some 12,000 attempts that ship nothing.
set -eu

{
  echo 'at 0 ann add x 1 times 1000000'
  for second in $(seq 10000 13599); do echo "at ${second}000 c$second get x"; done
} > calm
printf 'at 10000000 crash r2\nat 10000000 crash r3\nat 13600000 restart r2\n' | cat calm - > outage

# The limit goes by the run without the outage, so that it suits a slow machine too.
began=$(date +%s)
"$PROGRAM" calm > out
limit=$((10 * ($(date +%s) - began + 1)))
timeout $limit "$PROGRAM" outage > out || { echo "the outage didn't end well in $limit s"; exit 1; }
grep -q 'over 12645 attempts' out || { echo "expected 12645 attempts: $(cat out)"; exit 1; }
