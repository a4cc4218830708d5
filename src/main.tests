// These tests run the real main on a simulated machine, and so do those in commands/.
import server/scenarios { CommandResult, run_command }

pub const day: Str = embed "../workloads/day.txt"
const storm: Str = embed "../workloads/storm.txt"

with scenarios

// The machine has the sample workloads `day` and `storm`.
pub fn with_tool(scene: fn()) {
  scenarios.run(main, autostart: false, files: [("day", day), ("storm", storm)], scene)
}

// Given this workload on standard input, the tool prints just this, and no error.
pub fn expect_report(input: Str, stdout: Str, options: Str = "", exit_code: u8 = 0) {
  with_tool(() => {
    expect run_command(options, input: input) == CommandResult { exit_code, stdout }
  })
}

test "a report has the switches, the requests, the modes and the records" {
  input = "delay 3 3\nat 0 ann add x 1 times 2 every 100\nat 50 crash r3"
  stdout = """
    Switch 1 at 141 ms: direct -> majority, led by r2
      cause    failure: ann#2 timed out
      history  2 entries handed over
      cost     6 ms, 6 messages, 6 entries shipped, 1 request retried

    position  request  operation  answer  mode        sent  acknowledged
           1  ann#1    add x 1         1  direct      0 ms          6 ms
           2  ann#2    add x 1         2  majority  100 ms        153 ms

    mode      requests  messages  median wait  longest wait
    direct           1        22         6 ms          6 ms
    chain            0         0
    majority         1         5        53 ms         53 ms

    record  value
    x           2

    2 of 2 requests acknowledged, with 1 switch.

    """
  expect_report(input, stdout, "--requests")
}

test "the sample day goes through every mode and back" {
  with_tool(() => {
    lines = run_command("day").stdout.lines()
    expect lines.filter(line => line.starts_with("Switch") or line.starts_with("  cause")) == [
      "Switch 1 at 310 ms: direct -> chain, led by r1",
      "  cause    contention: the replicas disagreed about ann#7",
      "Switch 2 at 508 ms: chain -> majority, led by r2",
      "  cause    failure: cy#11 timed out",
      "Switch 3 at 1214 ms: majority -> chain, led by r2",
      "  cause    recovery: every replica answers, but requests overlapped lately",
      "Switch 4 at 1605 ms: chain -> direct, led by r2",
      "  cause    quiet: requests stopped overlapping",
    ]
  })
}

test "a seed repeats its run, and changes the storm but not the balance" {
  with_tool(() => {
    seeded = "storm --seed {each(2..6)}"
    outcome = run_command(seeded)
    expect outcome == run_command(seeded) and outcome != run_command("storm")
    expect outcome.exit_code == 0 and outcome.stdout.contains("balance    300\n")
  })
}

test "an empty workload is fine, and one that can't be read exits with 2" {
  with_tool(() => {
    expect run_command("", input: "").exit_code == 0
    expect run_command("x")
      == CommandResult { exit_code: 2, stderr: "midstream: \"x\": no such file or folder\n" }
    expect run_command("", input: "\nat 0 partition bob")
      == CommandResult { exit_code: 2, stderr: "midstream: line 2: no client is called bob\n" }
  })
}

test "a workload that's too large isn't run, and exits with 2" {
  with_tool(() => {
    expect run_command("", input: "at 0 ann add x 1 times 1000000000\n") == CommandResult {
      exit_code: 2,
      stderr: "midstream: line 1: too many requests: the most for 3 replicas is 3333333\n",
    }

    input = "replicas 99\nat 0 ann add x 1 times 101010\nat 0 bob get x\nat 0 cy get x\n"
    expect run_command("", input: input) == CommandResult {
      exit_code: 2,
      stderr: "midstream: line 3: too many requests: the most for 99 replicas is 101010\n",
    }
  })
}

test "a reader that goes away ends the tool with 141" {
  with_tool(() => {
    process = scenarios.start_command("day")
    process.close_output()
    expect process.wait_for_exit(1m) == 141
  })
}
