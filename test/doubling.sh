#!/bin/sh
# A replica comes back under a large crowd. Doubling adds little to what the switches ship.
set -eu

shipped_at() {
  printf 'at 0 duplicate %s\nat 0 crash r3\nat 900 restart r3\n' "$1" > crowd
  seq -f 'at 0 c%g add x 1 times 100' 2000 >> crowd
  "$PROGRAM" crowd | tr -d , | awk '$1 == "cost" { total += $6 } END { print total }'
}

plain=$(shipped_at 0%)
for share in 10% 100%; do
  shipped=$(shipped_at $share)
  [ "$shipped" -le $((2 * plain)) ] || { echo "$share shipped $shipped, and 0% $plain"; exit 1; }
done
