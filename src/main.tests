// These tests run the real main on a simulated machine, and so do those in commands/.
import server/scenarios { CommandResult, run_command }

pub const day: Str = embed "../workloads/day.txt"
const storm: Str = embed "../workloads/storm.txt"
const crash: Str = embed "../workloads/crash.txt"
const readme: Str = embed "../README.md"

with scenarios

// The machine has the sample workloads `day` and `storm`.
pub fn with_tool(scene: fn()) {
  scenarios.run(main, autostart: false, files: [("day", day), ("storm", storm)], scene)
}

// Given this workload on standard input, the tool prints just this, and no error.
pub fn expect_report(input: Str, stdout: Str, options: Str = "", exit_code: u8 = 0) {
  with_tool(() => {
    expect run_command(options, input: input) == CommandResult { exit_code, stdout }
  })
}

test "a report has the switches, the requests, the modes and the records" {
  input = "delay 3 3\nat 0 ann add x 1 times 2 every 100\nat 50 crash r3"
  stdout = """
    Switch 1 at 141 ms: direct -> majority, led by r2
      cause    failure: ann#2 timed out
      history  2 entries handed over
      cost     6 ms, 6 messages, 6 entries shipped, 1 request retried

    position  request  operation  answer  mode        sent  acknowledged
           1  ann#1    add x 1         1  direct      0 ms          6 ms
           2  ann#2    add x 1         2  majority  100 ms        153 ms

    mode      requests  messages  median wait  longest wait
    direct           1        22         6 ms          6 ms
    chain            0         0
    majority         1         5        53 ms         53 ms

    record  value
    x           2

    2 of 2 requests acknowledged, with 1 switch.

    """
  expect_report(input, stdout, "--requests")
}

test "a report shows a missing record and an overflow, and a comment may begin inside a word" {
  input = """
    replicas 1
    delay 3 3
    at 0 ann get top
    at 0 ann put top 9223372036854775807
    at 0 ann add top 1
    at 0 ann add low -4
    at 0 ann get top#2 times 3
    """
  stdout = """
    position  request  operation                                 answer  mode     sent  acknowledged
           1  ann#1    get top                                  missing  direct   0 ms          6 ms
           2  ann#2    put top 9223372036854775807  9223372036854775807  direct   6 ms         12 ms
           3  ann#3    add top 1                               overflow  direct  12 ms         18 ms
           4  ann#4    add low -4                                    -4  direct  18 ms         24 ms
           5  ann#5    get top                      9223372036854775807  direct  24 ms         30 ms

    mode      requests  messages  median wait  longest wait
    direct           5        10         6 ms          6 ms
    chain            0         0
    majority         0         0

    record                value
    low                      -4
    top     9223372036854775807

    5 of 5 requests acknowledged, with 0 switches.

    """
  expect_report(input, stdout, "--requests")
}

fn as_code_block(text: Str) -> Text {
  lines = text.lines().map(line => if line.is_empty() { "" } else { "    {line}" })
  "\n\n{lines.join("\n")}\n\n"
}

test "README.md's first workload prints the report that it shows" {
  with_tool(() => {
    outcome = run_command("--requests", input: crash)
    expect outcome.exit_code == 0 and readme.contains(as_code_block(crash))
    expect readme.contains("this report:{as_code_block(outcome.stdout)}#")
  })
}

test "the sample day goes through every mode and back" {
  with_tool(() => {
    lines = run_command("day").stdout.lines()
    expect lines.filter(line => line.starts_with("Switch") or line.starts_with("  cause")) == [
      "Switch 1 at 310 ms: direct -> chain, led by r1",
      "  cause    contention: the replicas disagreed about ann#7",
      "Switch 2 at 508 ms: chain -> majority, led by r2",
      "  cause    failure: cy#11 timed out",
      "Switch 3 at 1214 ms: majority -> chain, led by r2",
      "  cause    recovery: every replica answers, but requests overlapped lately",
      "Switch 4 at 1605 ms: chain -> direct, led by r2",
      "  cause    quiet: requests stopped overlapping",
    ]
  })
}

test "--seed takes the place of the workload's seed" {
  input = """
    seed 3
    at 0 stall 20%
    at 0 ann add x 1 times 3
    at 0 bob add x 10 times 3
    """
  stdout = """
    Switch 1 at 65 ms: direct -> majority, led by r2
      cause    failure: ann#1 timed out
      history  2 entries handed over
      cost     7 ms, 19 messages, 10 entries shipped, 2 requests retried, over 2 attempts, the first at 21 ms

    position  request  operation  answer  mode        sent  acknowledged
           1  bob#1    add x 10       10  majority    0 ms        103 ms
           2  ann#1    add x 1        11  majority    0 ms         79 ms
           3  ann#2    add x 1        12  majority   79 ms        122 ms
           4  ann#3    add x 1        13  majority  122 ms        132 ms
           5  bob#2    add x 10       23  majority  103 ms        143 ms
           6  bob#3    add x 10       33  majority  143 ms        183 ms

    mode      requests  messages  median wait  longest wait
    direct           0        17
    chain            0        12
    majority         6        69        43 ms        103 ms

    record  value
    x          33

    6 of 6 requests acknowledged, with 1 switch.

    """
  expect_report(input, stdout, "--requests --seed 7")
}

test "a seed repeats its run, and changes the storm but not the balance" {
  with_tool(() => {
    seeded = "storm --seed {each(2..6)}"
    outcome = run_command(seeded)
    expect outcome == run_command(seeded) and outcome != run_command("storm")
    expect outcome.exit_code == 0 and outcome.stdout.contains("balance    300\n")
  })
}

test "an empty workload is fine, and one that can't be read exits with 2" {
  with_tool(() => {
    expect run_command("", input: "").exit_code == 0
    expect run_command("x")
      == CommandResult { exit_code: 2, stderr: "midstream: \"x\": no such file or folder\n" }
    expect run_command("", input: "\nat 0 partition bob")
      == CommandResult { exit_code: 2, stderr: "midstream: line 2: no client is called bob\n" }
  })
}

test "a workload that's too large isn't run, and exits with 2" {
  with_tool(() => {
    expect run_command("", input: "at 0 ann add x 1 times 1000000000\n") == CommandResult {
      exit_code: 2,
      stderr: "midstream: line 1: too many requests: the most for 3 replicas is 3333333\n",
    }

    input = "replicas 99\nat 0 ann add x 1 times 101010\nat 0 bob get x\nat 0 cy get x\n"
    expect run_command("", input: input) == CommandResult {
      exit_code: 2,
      stderr: "midstream: line 3: too many requests: the most for 99 replicas is 101010\n",
    }
  })
}

test "a reader that goes away ends the tool with 141" {
  with_tool(() => {
    process = scenarios.start_command("day")
    process.close_output()
    expect process.wait_for_exit(1m) == 141
  })
}
