// How the report dates a finished switch, and what it says of its attempts.
import server/scenarios
import ../main { expect_report }

with scenarios

test "a switch that took one attempt doesn't mention attempts" {
  input = """
    delay 4 4
    at 0 ann put x 7
    at 50 crash r1
    at 100 ann get x
    """
  stdout = """
    Switch 1 at 154 ms: direct -> majority, led by r2
      cause    failure: ann#2 timed out
      history  2 entries handed over
      cost     8 ms, 6 messages, 6 entries shipped, 1 request retried

    mode      requests  messages  median wait  longest wait
    direct           1        22         8 ms          8 ms
    chain            0         0
    majority         1         5        70 ms         70 ms

    record  value
    x           7

    2 of 2 requests acknowledged, with 1 switch.

    """
  expect_report(input, stdout)
}

test "a crash under a crowd is followed by a recovery to the chain, and then by quiet" {
  input = """
    delay 3 3
    at 0 crash r3
    at 0 ann add x 1 times 12
    at 0 bob add x 2 times 12
    at 70 restart r3
    at 400 ann get x times 10 every 30
    """
  stdout = """
    Switch 1 at 41 ms: direct -> majority, led by r2
      cause    failure: ann#1 timed out
      history  2 entries handed over
      cost     6 ms, 9 messages, 14 entries shipped, 2 requests retried

    Switch 2 at 89 ms: majority -> chain, led by r2
      cause    recovery: every replica answers, but requests overlapped lately
      history  10 entries handed over
      cost     6 ms, 8 messages, 40 entries shipped, 2 requests retried

    Switch 3 at 613 ms: chain -> direct, led by r2
      cause    quiet: requests stopped overlapping
      history  32 entries handed over
      cost     6 ms, 7 messages, 127 entries shipped, 1 request retried

    mode      requests  messages  median wait  longest wait
    direct           3        49         6 ms         18 ms
    chain           21        87        12 ms         18 ms
    majority        10        61         9 ms         53 ms

    record  value
    x          36

    34 of 34 requests acknowledged, with 3 switches.

    """
  expect_report(input, stdout)
}

test "a switch that waited for a majority is timed from the attempt that found one" {
  input = """
    delay 3 3
    at 0 crash r1
    at 0 crash r2
    at 0 ann add x 1
    at 200 restart r1
    """
  stdout = """
    Switch 1 at 219 ms: direct -> majority, led by r1
      cause    failure: ann#1 timed out
      history  1 entry handed over
      cost     6 ms, 22 messages, 3 entries shipped, 1 request retried, over 3 attempts, the first at 60 ms

    mode      requests  messages  median wait  longest wait
    direct           0        18
    chain            0         0
    majority         1        35       231 ms        231 ms

    record  value
    x           1

    1 of 1 request acknowledged, with 1 switch.

    """
  expect_report(input, stdout)
}

test "a switch whose first leader crashed is timed from the next leader's freeze" {
  input = """
    replicas 5
    delay 3 3
    at 0 crash r5
    at 0 ann add x 1
    at 57 crash r2
    """
  stdout = """
    Switch 1 at 128 ms: direct -> majority, led by r3
      cause    failure: ann#1 timed out
      history  1 entry handed over
      cost     6 ms, 19 messages, 9 entries shipped, 1 request retried, over 2 attempts, the first at 53 ms

    position  request  operation  answer  mode      sent  acknowledged
           1  ann#1    add x 1         1  majority  0 ms        140 ms

    mode      requests  messages  median wait  longest wait
    direct           0        28
    chain            0         0
    majority         1        25       140 ms        140 ms

    record  value
    x           1

    1 of 1 request acknowledged, with 1 switch.

    """
  expect_report(input, stdout, "--requests")
}

test "a switch is dated by its own attempt, and not by a rival that was cut off earlier" {
  input = """
    delay 3 3
    at 0 partition bob r2
    at 0 bob get x
    at 500 ann add x 1 times 5 every 1000
    at 3400 heal
    """
  stdout = """
    Switch 1 at 560 ms: direct -> majority, led by r3
      cause    failure: ann#1 timed out
      history  1 entry handed over
      cost     6 ms, 9 messages, 3 entries shipped, 2 requests retried, over 2 attempts, the first at 41 ms

    Switch 2 at 3610 ms: majority -> majority, led by r3
      cause    failure: bob#1 timed out
      history  4 entries handed over
      cost     6 ms, 67 messages, 13 entries shipped, 2 requests retried, over 7 attempts, the first at 136 ms

    position  request  operation  answer  mode         sent  acknowledged
           1  ann#1    add x 1         1  majority   500 ms        572 ms
           2  ann#2    add x 1         2  majority  1500 ms       1509 ms
           3  ann#3    add x 1         3  majority  2500 ms       2509 ms
           4  ann#4    add x 1         4  majority  3500 ms       3509 ms
           5  bob#1    get x           4  majority     0 ms       3622 ms
           6  ann#5    add x 1         5  majority  4500 ms       4515 ms

    mode      requests  messages  median wait  longest wait
    direct           0        35
    chain            0         0
    majority         6       158        15 ms       3622 ms

    record  value
    x           5

    6 of 6 requests acknowledged, with 2 switches.

    """
  expect_report(input, stdout, "--requests")
}

test "a mode isn't left before it's entered, though a cut-off replica tried to leave it" {
  input = """
    delay 3 3
    at 0 partition bob r3
    at 0 bob get x
    at 500 ann add x 1 times 5 every 1000
    at 3000 heal
    """
  stdout = """
    Switch 1 at 541 ms: direct -> majority, led by r2
      cause    failure: ann#1 timed out
      history  1 entry handed over
      cost     6 ms, 6 messages, 3 entries shipped, 1 request retried

    Switch 2 at 4060 ms: majority -> majority, led by r1
      cause    failure: bob#1 timed out
      history  4 entries handed over
      cost     6 ms, 70 messages, 13 entries shipped, 2 requests retried, over 8 attempts, the first at 60 ms

    mode      requests  messages  median wait  longest wait
    direct           0        34
    chain            0         0
    majority         6       158        15 ms       4072 ms

    record  value
    x           5

    6 of 6 requests acknowledged, with 2 switches.

    """
  expect_report(input, stdout)
}

test "a switch's cost dates an attempt that was made long after it was over" {
  input = """
    delay 3 3
    at 0 partition r1 bob
    at 0 ann add x 1
    at 5000 bob get x
    at 5100 heal
    """
  stdout = """
    Switch 1 at 41 ms: direct -> majority, led by r2
      cause    failure: ann#1 timed out
      history  1 entry handed over
      cost     6 ms, 15 messages, 5 entries shipped, 2 requests retried, over 2 attempts, the first at 41 ms, the last at 5079 ms

    mode      requests  messages  median wait  longest wait
    direct           0        39
    chain            0         0
    majority         2        19       129 ms        129 ms

    record  value
    x           1

    2 of 2 requests acknowledged, with 1 switch.

    """
  expect_report(input, stdout)
}

test "an attempt in the millisecond that ends a switch isn't late" {
  input = """
    delay 3 3
    at 0 partition r1 bob
    at 0 bob get x
    at 32 ann add x 1
    at 90 heal
    """
  stdout = """
    Switch 1 at 73 ms: direct -> majority, led by r2
      cause    failure: ann#1 timed out
      history  1 entry handed over
      cost     6 ms, 14 messages, 5 entries shipped, 2 requests retried, over 2 attempts, the first at 73 ms

    mode      requests  messages  median wait  longest wait
    direct           0        39
    chain            0         0
    majority         2        16       110 ms        110 ms

    record  value
    x           1

    2 of 2 requests acknowledged, with 1 switch.

    """
  expect_report(input, stdout)
}

test "an attempt in the millisecond after a switch is late" {
  input = """
    delay 3 3
    at 0 partition r1 bob
    at 0 bob get x
    at 31 ann add x 1
    at 90 heal
    """
  stdout = """
    Switch 1 at 72 ms: direct -> majority, led by r2
      cause    failure: ann#1 timed out
      history  1 entry handed over
      cost     6 ms, 14 messages, 5 entries shipped, 2 requests retried, over 2 attempts, the first at 72 ms, the last at 79 ms

    mode      requests  messages  median wait  longest wait
    direct           0        39
    chain            0         0
    majority         2        16       110 ms        110 ms

    record  value
    x           1

    2 of 2 requests acknowledged, with 1 switch.

    """
  expect_report(input, stdout)
}
