// Reports of workloads that have `modes` lines.
import server/scenarios { CommandResult, run_command }
import ../main { expect_report, with_tool }

const maintenance: Str = embed "../../workloads/maintenance.txt"

with scenarios

test "the majority alone rides out a crowd and a crash" {
  input = """
    delay 3 3
    modes majority
    at 0 ann add x 1 times 10
    at 0 bob add x 2 times 10
    at 20 crash r3
    """
  stdout = """
    mode      requests  messages  median wait  longest wait
    direct           0         0
    chain            0         0
    majority        20       104         9 ms          9 ms

    record  value
    x          30

    20 of 20 requests acknowledged, with 0 switches.

    """
  expect_report(input, stdout)
}

test "without direct, the service starts in the chain and recovers to it" {
  input = """
    delay 3 3
    modes majority chain
    at 0 ann add x 1 times 10
    at 200 crash r3
    at 200 ann get x
    at 300 restart r3
    at 300 ann add x 1 times 10 every 30
    """
  stdout = """
    Switch 1 at 241 ms: chain -> majority, led by r2
      cause    failure: ann#11 timed out
      history  11 entries handed over
      cost     6 ms, 8 messages, 45 entries shipped, 1 request retried

    Switch 2 at 519 ms: majority -> chain, led by r2
      cause    recovery: every replica answers, and it's quiet
      history  19 entries handed over
      cost     6 ms, 7 messages, 76 entries shipped, 1 request retried

    mode      requests  messages  median wait  longest wait
    direct           0         0
    chain           12        61        12 ms         18 ms
    majority         9        59         9 ms         53 ms

    record  value
    x          20

    21 of 21 requests acknowledged, with 2 switches.

    """
  expect_report(input, stdout)
}

test "without the chain, contention brings the majority until it's quiet" {
  input = """
    delay 3 3
    modes direct majority
    at 0 partition r3 bob
    at 0 ann add x 1
    at 0 bob add x 2
    at 4 heal
    at 100 ann add x 1 times 10
    at 100 bob add x 2 times 10
    at 300 ann get x times 14 every 30
    """
  stdout = """
    Switch 1 at 28 ms: direct -> majority, led by r1
      cause    contention: the replicas disagreed about ann#1
      history  2 entries handed over
      cost     6 ms, 8 messages, 8 entries shipped, 2 requests retried

    Switch 2 at 639 ms: majority -> direct, led by r1
      cause    recovery: every replica answers, and it's quiet
      history  34 entries handed over
      cost     6 ms, 7 messages, 136 entries shipped, 1 request retried

    mode      requests  messages  median wait  longest wait
    direct           2        35        12 ms         12 ms
    chain            0         0
    majority        34       237         9 ms         40 ms

    record  value
    x          33

    36 of 36 requests acknowledged, with 2 switches.

    """
  expect_report(input, stdout)
}

test "an unlisted mode is left for the next sturdier one that's listed" {
  input = """
    delay 3 3
    at 0 modes chain majority
    at 0 ann add x 1
    at 50 modes direct majority
    at 50 ann add x 1
    at 100 ann get x
    at 200 modes chain majority
    """
  stdout = """
    Switch 1 at 3 ms: direct -> chain, led by r1
      cause    operator: direct is no longer allowed
      history  1 entry handed over
      cost     6 ms, 9 messages, 4 entries shipped, 1 request retried

    Switch 2 at 59 ms: chain -> majority, led by r1
      cause    operator: chain is no longer allowed
      history  2 entries handed over
      cost     6 ms, 7 messages, 7 entries shipped, 1 request retried

    position  request  operation  answer  mode        sent  acknowledged
           1  ann#1    add x 1         1  direct      0 ms          6 ms
           2  ann#2    add x 1         2  majority   50 ms         77 ms
           3  ann#3    get x           2  majority  100 ms        109 ms

    mode      requests  messages  median wait  longest wait
    direct           1         9         6 ms          6 ms
    chain            0         3
    majority         2        20        27 ms         27 ms

    record  value
    x           2

    3 of 3 requests acknowledged, with 2 switches.

    """
  expect_report(input, stdout, "--requests")
}

test "the operator moves to the majority before maintenance, and back after it" {
  input = """
    delay 3 3
    at 0 ann put x 5
    at 50 modes majority
    at 100 ann add x 1
    at 150 crash r3
    at 200 ann add x 1
    at 250 restart r3
    at 250 modes direct chain majority
    at 300 ann get x times 9 every 30
    """
  stdout = """
    Switch 1 at 103 ms: direct -> majority, led by r1
      cause    operator: direct is no longer allowed
      history  2 entries handed over
      cost     6 ms, 8 messages, 8 entries shipped, 1 request retried

    Switch 2 at 489 ms: majority -> direct, led by r1
      cause    recovery: every replica answers, and it's quiet
      history  10 entries handed over
      cost     6 ms, 7 messages, 40 entries shipped, 1 request retried

    position  request  operation  answer  mode        sent  acknowledged
           1  ann#1    put x 5         5  direct      0 ms          6 ms
           2  ann#2    add x 1         6  direct    100 ms        106 ms
           3  ann#3    add x 1         7  majority  200 ms        215 ms
           4  ann#4    get x           7  majority  300 ms        309 ms
           5  ann#5    get x           7  majority  330 ms        339 ms
           6  ann#6    get x           7  majority  360 ms        369 ms
           7  ann#7    get x           7  majority  390 ms        399 ms
           8  ann#8    get x           7  majority  420 ms        429 ms
           9  ann#9    get x           7  majority  450 ms        459 ms
          10  ann#10   get x           7  majority  480 ms        489 ms
          11  ann#11   get x           7  direct    510 ms        522 ms
          12  ann#12   get x           7  direct    540 ms        546 ms

    mode      requests  messages  median wait  longest wait
    direct           4        27         6 ms         12 ms
    chain            0         0
    majority         8        54         9 ms         15 ms

    record  value
    x           7

    12 of 12 requests acknowledged, with 2 switches.

    """
  expect_report(input, stdout, "--requests")
}

test "the sample maintenance brings no failure" {
  with_tool(() => {
    lines = run_command("--seed {each(1..6)}", input: maintenance).stdout.lines()
    expect lines.filter(line => line.starts_with("  cause")) == [
      "  cause    operator: direct is no longer allowed",
      "  cause    recovery: every replica answers, and it's quiet",
    ]
  })
}

test "a list without the majority exits with 2" {
  with_tool(() => {
    expect run_command("", input: "at 0 ann get x\nat 10 modes direct chain\n") == CommandResult {
      exit_code: 2,
      stderr: "midstream: line 2: the modes must include majority\n",
    }
  })
}
