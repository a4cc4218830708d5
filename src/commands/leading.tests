// Reports of workloads that have `lead` lines.
import server/scenarios { CommandResult, run_command }
import ../main { expect_report, with_tool }

const leader_maintenance: Str = embed "../../workloads/leader_maintenance.txt"

with scenarios

test "the lead moves in the direct mode, and a client learns of it by a redirect" {
  input = """
    delay 3 3
    at 0 ann put x 5
    at 50 lead r2
    at 100 ann add x 1
    """
  stdout = """
    Switch 1 at 50 ms: direct -> direct, led by r2
      cause    operator: r2 was told to lead
      history  1 entry handed over
      cost     6 ms, 9 messages, 4 entries shipped, 1 request retried

    position  request  operation  answer  mode      sent  acknowledged
           1  ann#1    put x 5         5  direct    0 ms          6 ms
           2  ann#2    add x 1         6  direct  100 ms        112 ms

    mode      requests  messages  median wait  longest wait
    direct           2        15        12 ms         12 ms
    chain            0         0
    majority         0         0

    record  value
    x           6

    2 of 2 requests acknowledged, with 1 switch.

    """
  expect_report(input, stdout, "--requests")
}

test "the lead moves in the chain while a request is on its way" {
  input = """
    delay 3 3
    modes chain majority
    at 0 ann add x 1 times 3 every 48
    at 49 lead r3
    """
  stdout = """
    Switch 1 at 49 ms: chain -> chain, led by r3
      cause    operator: r3 was told to lead
      history  2 entries handed over
      cost     6 ms, 7 messages, 7 entries shipped, 1 request retried

    position  request  operation  answer  mode    sent  acknowledged
           1  ann#1    add x 1         1  chain   0 ms         12 ms
           2  ann#2    add x 1         2  chain  48 ms         69 ms
           3  ann#3    add x 1         3  chain  96 ms        108 ms

    mode      requests  messages  median wait  longest wait
    direct           0         0
    chain            3        20        12 ms         21 ms
    majority         0         0

    record  value
    x           3

    3 of 3 requests acknowledged, with 1 switch.

    """
  expect_report(input, stdout, "--requests")
}

test "the lead moves back and forth on an idle service" {
  input = """
    replicas 5
    delay 3 3
    at 0 ann put x 5
    at 50 lead r2
    at 100 lead r2
    at 150 lead r1
    """
  stdout = """
    Switch 1 at 50 ms: direct -> direct, led by r2
      cause    operator: r2 was told to lead
      history  1 entry handed over
      cost     6 ms, 12 messages, 8 entries shipped, 0 requests retried

    Switch 2 at 150 ms: direct -> direct, led by r1
      cause    operator: r1 was told to lead
      history  1 entry handed over
      cost     6 ms, 12 messages, 8 entries shipped, 0 requests retried

    mode      requests  messages  median wait  longest wait
    direct           1        10         6 ms          6 ms
    chain            0         0
    majority         0         0

    record  value
    x           5

    1 of 1 request acknowledged, with 2 switches.

    """
  expect_report(input, stdout)
}

test "a replica that's told to lead an unlisted mode leads the next sturdier one that's listed" {
  input = """
    delay 3 3
    at 0 ann put x 5
    at 20 modes chain majority
    at 30 lead r2
    at 60 modes direct majority
    at 70 lead r3
    at 100 ann get x
    """
  stdout = """
    Switch 1 at 30 ms: direct -> chain, led by r2
      cause    operator: r2 was told to lead
      history  1 entry handed over
      cost     6 ms, 6 messages, 4 entries shipped, 0 requests retried

    Switch 2 at 70 ms: chain -> majority, led by r3
      cause    operator: r3 was told to lead
      history  1 entry handed over
      cost     6 ms, 9 messages, 4 entries shipped, 1 request retried

    mode      requests  messages  median wait  longest wait
    direct           1         9         6 ms          6 ms
    chain            0         0
    majority         1         6        15 ms         15 ms

    record  value
    x           5

    2 of 2 requests acknowledged, with 2 switches.

    """
  expect_report(input, stdout)
}

test "the old leader can go down once the lead has moved" {
  input = """
    delay 3 3
    modes majority
    at 0 ann add x 1 times 6 every 40
    at 60 lead r2
    at 100 crash r1
    """
  stdout = """
    Switch 1 at 60 ms: majority -> majority, led by r2
      cause    operator: r2 was told to lead
      history  2 entries handed over
      cost     6 ms, 7 messages, 8 entries shipped, 1 request retried

    mode      requests  messages  median wait  longest wait
    direct           0         0
    chain            0         0
    majority         6        34         9 ms         15 ms

    record  value
    x           6

    6 of 6 requests acknowledged, with 1 switch.

    """
  expect_report(input, stdout)
}

test "the sample maintenance of the leader brings no failure" {
  with_tool(() => {
    lines = run_command("--seed {each(1..6)}", input: leader_maintenance).stdout.lines()
    expect lines.filter(line => line.starts_with("  cause")) == [
      "  cause    operator: direct is no longer allowed",
      "  cause    operator: r2 was told to lead",
      "  cause    recovery: every replica answers, and it's quiet",
    ]
  })
}

test "nothing comes of telling the leader to lead, or a replica that's down" {
  input = """
    delay 3 3
    at 0 ann put x 5
    at 20 lead r1
    at 30 crash r3
    at 40 lead r3
    at 50 restart r3
    at 100 ann get x
    """
  stdout = """
    mode      requests  messages  median wait  longest wait
    direct           2        12         6 ms          6 ms
    chain            0         0
    majority         0         0

    record  value
    x           5

    2 of 2 requests acknowledged, with 0 switches.

    """
  expect_report(input, stdout)
}

test "a cut-off replica makes one attempt to lead, and a second line makes another" {
  input = """
    delay 3 3
    modes majority
    at 0 ann put x 5
    at 20 partition r2
    at 30 lead r2
    at 40 ann add x 1
    at 60 heal
    at 70 lead r2
    at 100 ann get x
    """
  stdout = """
    Switch 1 at 70 ms: majority -> majority, led by r2
      cause    operator: r2 was told to lead
      history  2 entries handed over
      cost     6 ms, 9 messages, 8 entries shipped, 1 request retried, over 2 attempts, the first at 30 ms

    mode      requests  messages  median wait  longest wait
    direct           0         0
    chain            0         0
    majority         3        18         9 ms         15 ms

    record  value
    x           6

    3 of 3 requests acknowledged, with 1 switch.

    """
  expect_report(input, stdout)
}

test "a restarted replica that is told to lead loses to the switch that it missed" {
  input = """
    delay 3 3
    modes majority
    at 0 ann get x
    at 100 crash r2
    at 150 lead r3
    at 200 restart r2
    at 250 lead r2
    at 300 crash r3
    at 400 ann get x
    """
  stdout = """
    Switch 1 at 150 ms: majority -> majority, led by r3
      cause    operator: r3 was told to lead
      history  1 entry handed over
      cost     6 ms, 8 messages, 3 entries shipped, 1 request retried, over 2 attempts, the first at 150 ms, the last at 250 ms

    Switch 2 at 460 ms: majority -> majority, led by r1
      cause    failure: ann#2 timed out
      history  1 entry handed over
      cost     6 ms, 6 messages, 3 entries shipped, 1 request retried

    mode      requests  messages  median wait  longest wait
    direct           0         0
    chain            0         0
    majority         2        23        72 ms         72 ms

    record  value

    2 of 2 requests acknowledged, with 2 switches.

    """
  expect_report(input, stdout)
}

test "a lead line for a replica that doesn't exist exits with 2" {
  with_tool(() => {
    expect run_command("", input: "at 0 ann get x\nat 5 lead r4\n") == CommandResult {
      exit_code: 2,
      stderr: "midstream: line 2: expected a replica from r1 to r3, but got r4\n",
    }
  })
}
