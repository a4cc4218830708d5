#!/bin/sh
# After a million requests the majority is down for an hour, and a new client comes each second.
# That adds a quarter to the run's messages, and some 12,000 attempts that ship nothing.
set -eu

{
  echo 'at 0 ann add x 1 times 1000000'
  printf 'at 10000000 crash r2\nat 10000000 crash r3\nat 13600000 restart r2\n'
  for second in $(seq 10000 13599); do echo "at ${second}000 c$second get x"; done
} > outage
grep -vE 'crash|restart' outage > calm

# The limit goes by the run without the outage, so that it suits a slow machine too.
began=$(date +%s)
"$PROGRAM" calm > out
limit=$((10 * ($(date +%s) - began + 1)))
timeout $limit "$PROGRAM" outage > out || { echo "the outage didn't end well in $limit s"; exit 1; }
grep -q 'over 12645 attempts' out || { echo "expected 12645 attempts: $(cat out)"; exit 1; }

# A replica that's cut off, and is told to lead over and over, ships nothing either.
{
  cat calm
  echo 'at 14000000 partition r2'
  seq -f 'at %.0f lead r2' 14000001 14010000
} > stranded
timeout $limit "$PROGRAM" stranded > out || { echo "leading didn't end well in $limit s"; exit 1; }
grep -q ' 0 entries shipped.* over 10000 attempts' out || { echo "got: $(cat out)"; exit 1; }

# A shorter outage, with its whole report.
{
  echo 'at 0 ann add x 1 times 200000'
  printf 'at 2000000 crash r2\nat 2000000 crash r3\nat 2900000 restart r2\n'
  for second in $(seq 2000 2899); do echo "at ${second}000 c$second get x"; done
} | "$PROGRAM" > out
diff - out <<'END'
Switch 1 at 2900015 ms: direct -> majority, led by r1
  cause    failure: c2899#1 timed out
  history  200,001 entries handed over
  cost     8 ms, 118,766 messages, 600,002 entries shipped, 900 requests retried, over 3160 attempts, the first at 2000127 ms

mode      requests  messages  median wait  longest wait
direct      200000   1202720         8 ms         10 ms
chain            0         0
majority       900    246980    451039 ms     900035 ms

record   value
x       200000

200,900 of 200,900 requests acknowledged, with 1 switch.
END
