// What the report says of a switch that never finished.
import server/scenarios
import ../main { expect_report }

with scenarios

test "a switch that never finished is dated by its last attempt" {
  input = """
    delay 3 3
    at 0 crash r2
    at 0 crash r3
    at 0 ann add x 1
    """
  stdout = """
    Switch 1 at 344492017 ms: direct -> majority, led by r1
      cause    failure: ann#1 timed out
      history  none agreed, for lack of a majority
      cost     never finished, 120 messages, 0 entries shipped, 1 request retried, over 40 attempts, the first at 79 ms

    mode      requests  messages  median wait  longest wait
    direct           0        23
    chain            0         0
    majority         0       742

    record  value
    x           1

    0 of 1 request acknowledged, with 0 switches.

    A request that wasn't acknowledged may still have changed the records.

    """
  expect_report(input, stdout, exit_code: 1)
}

test "an unfinished switch doesn't start from a mode that began after it" {
  input = """
    delay 3 3
    at 0 partition bob r3
    at 0 bob get x
    at 100 crash r3
    at 500 ann add x 1
    """
  stdout = """
    Switch 1 at 541 ms: direct -> majority, led by r2
      cause    failure: ann#1 timed out
      history  1 entry handed over
      cost     6 ms, 6 messages, 3 entries shipped, 1 request retried

    Switch 2 at 60 ms: direct -> majority, led by r3
      cause    failure: bob#1 timed out
      history  none agreed, for lack of a majority
      cost     never finished, 3 messages, 0 entries shipped, 1 request retried

    mode      requests  messages  median wait  longest wait
    direct           0        34
    chain            0         0
    majority         1       808        53 ms         53 ms

    record  value
    x           1

    1 of 2 requests acknowledged, with 1 switch.

    A request that wasn't acknowledged may still have changed the records.

    """
  expect_report(input, stdout, exit_code: 1)
}

test "an unfinished switch starts from the mode of one that was over, and counts its leader" {
  input = """
    delay 3 3
    at 0 crash r3
    at 0 ann put x 1
    at 100 lead r1
    at 101 crash r1
    """
  stdout = """
    Switch 1 at 41 ms: direct -> majority, led by r2
      cause    failure: ann#1 timed out
      history  1 entry handed over
      cost     6 ms, 6 messages, 3 entries shipped, 1 request retried

    Switch 2 at 100 ms: majority -> majority, led by r1
      cause    operator: r1 was told to lead
      history  none agreed, since too few replies reached r1
      cost     never finished, 3 messages, 1 entry shipped, 0 requests retried

    mode      requests  messages  median wait  longest wait
    direct           0        16
    chain            0         0
    majority         1         5        53 ms         53 ms

    record  value
    x           1

    1 of 1 request acknowledged, with 1 switch.

    """
  expect_report(input, stdout)
}

test "an unfinished switch says so if a majority froze, but its leader didn't hear" {
  input = """
    delay 3 3
    at 0 lead r2
    at 1 crash r2
    """
  stdout = """
    Switch 1 at 0 ms: direct -> direct, led by r2
      cause    operator: r2 was told to lead
      history  none agreed, since too few replies reached r2
      cost     never finished, 4 messages, 0 entries shipped, 0 requests retried

    mode      requests  messages  median wait  longest wait
    direct           0         0
    chain            0         0
    majority         0         0

    record  value

    0 of 0 requests acknowledged, with 0 switches.

    """
  expect_report(input, stdout)
}

test "an unfinished switch lacks a majority if only half of the replicas froze" {
  input = """
    delay 3 3
    replicas 4
    at 0 partition r2 r3
    at 0 lead r2
    """
  stdout = """
    Switch 1 at 0 ms: direct -> direct, led by r2
      cause    operator: r2 was told to lead
      history  none agreed, for lack of a majority
      cost     never finished, 4 messages, 0 entries shipped, 0 requests retried

    mode      requests  messages  median wait  longest wait
    direct           0         0
    chain            0         0
    majority         0         0

    record  value

    0 of 0 requests acknowledged, with 0 switches.

    """
  expect_report(input, stdout)
}
