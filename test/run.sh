#!/bin/sh
# Tests the output and exit codes of the built program, $PROGRAM. It runs in an empty folder.
set -eu

# Runs a command, saves what it prints in the files out and err, and checks its exit code.
expect_exit() {
  expected_code=$1
  shift
  code=0
  "$@" > out 2> err || code=$?
  if [ "$code" != "$expected_code" ]; then
    echo "$*: expected exit code $expected_code, but got $code: $(cat err)"
    exit 1
  fi
}

expect_text() {
  grep -qF -- "$2" "$1" || { echo "expected '$2' in $1, but got: $(cat "$1")"; exit 1; }
}

# A long run on a bad network counts each of its 60,000 deposits once.
cat > long <<'END'
replicas 5
at 0 lose 1%
at 0 duplicate 5%
at 0 ann add balance 1 times 20000 every 30
at 0 bob add balance 1 times 20000 every 40
at 0 cy add balance 1 times 20000 every 90
at 100000 crash r1
at 200000 restart r1
END
expect_exit 0 "$PROGRAM" long
expect_text out 'balance  60000'
expect_text out '60,000 of 60,000 requests acknowledged'

# The largest cluster answers with 49 replicas down, even if they're the next 49 in line to lead.
printf 'replicas 99\ndelay 1 60000\nat 1000000000 ann add x 1 times 50\n' > wide
for replica in $(seq 2 50); do echo "at 0 crash r$replica" >> wide; done
expect_exit 0 "$PROGRAM" wide
expect_text out 'direct -> majority, led by r51'

echo 'at 0 crash r99' >> wide
expect_exit 1 "$PROGRAM" < wide
expect_text out '0 of 50 requests acknowledged'

# The longest chain carries 2,000 requests with every message doubled.
printf 'replicas 99\nat 0 duplicate 100%%\n' > doubled
for client in ann bob; do echo "at 0 $client add balance 1 times 1000" >> doubled; done
expect_exit 0 "$PROGRAM" doubled
expect_text out 'direct -> chain'
expect_text out 'balance   2000'

# A workload at the limit runs to its end, and one more request has it refused.
for replicas in 1 3 99; do
  most=$((10000000 / replicas))
  printf 'replicas %s\nat 0 ann add balance 1 times %s\n' "$replicas" "$most" > full
  expect_exit 0 "$PROGRAM" full
  grep -qx "balance  *$most" out || { echo "expected a balance of $most: $(cat out)"; exit 1; }

  echo 'at 0 bob get balance' >> full
  expect_exit 2 "$PROGRAM" full
  expect_text err "line 3: too many requests: the most for $replicas replica"
done

# The lead moves in the largest cluster, halfway through a workload at the limit.
printf 'replicas 99\nat 0 ann add balance 1 times 101010\nat 500000 lead r99\n' > moved
expect_exit 0 "$PROGRAM" moved
expect_text out 'direct -> direct, led by r99'
expect_text out 'balance  101010'

expect_exit 2 "$PROGRAM" missing
expect_text err 'no such file or folder'

printf 'at 0 ann get \377\n' > garbled
expect_exit 2 "$PROGRAM" garbled
expect_text err "isn't UTF-8"

echo 'at 0 ann get x' > short
expect_exit 2 "$PROGRAM" short --seed many
expect_text err --seed

if [ -w /dev/full ]; then
  expect_exit 3 sh -c '"$PROGRAM" short > /dev/full'
  expect_text err 'the output is incomplete'
fi

expect_exit 0 "$PROGRAM" --help
expect_text out usage
