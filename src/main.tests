// These tests run the real main on a simulated machine.
import server/scenarios { CommandResult, run_command }

const day: Str = embed "../workloads/day.txt"
const storm: Str = embed "../workloads/storm.txt"

fn with_tool(scene: fn()) {
  scenarios.run(main, autostart: false, files: [("day", day), ("storm", storm)], scene)
}

test "a report has the switches, the requests, the modes and the records" with scenarios {
  input = "delay 3 3\nat 0 ann add x 1 times 2 every 100\nat 50 crash r3"
  stdout = """
    Switch 1 at 141 ms: direct -> majority, led by r2
      cause    failure: ann#2 timed out
      history  2 entries handed over
      cost     6 ms, 6 messages, 6 entries shipped, 1 request retried

    position  request  operation  answer  mode        sent  acknowledged
           1  ann#1    add x 1         1  direct      0 ms          6 ms
           2  ann#2    add x 1         2  majority  100 ms        153 ms

    mode      requests  messages  median wait  longest wait
    direct           1        22         6 ms          6 ms
    chain            0         0
    majority         1         5        53 ms         53 ms

    record  value
    x           2

    2 of 2 requests acknowledged, with 1 switch.

    """
  with_tool(() => {
    expect run_command("--requests", input: input) == CommandResult { stdout }
  })
}

test "the sample day goes through every mode and back" with scenarios {
  with_tool(() => {
    lines = run_command("day").stdout.lines()
    expect lines.filter(line => line.starts_with("Switch") or line.starts_with("  cause")) == [
      "Switch 1 at 310 ms: direct -> chain, led by r1",
      "  cause    contention: the replicas disagreed about ann#7",
      "Switch 2 at 508 ms: chain -> majority, led by r2",
      "  cause    failure: cy#11 timed out",
      "Switch 3 at 1214 ms: majority -> chain, led by r2",
      "  cause    recovery: every replica answers, but requests overlapped lately",
      "Switch 4 at 1605 ms: chain -> direct, led by r2",
      "  cause    quiet: requests stopped overlapping",
    ]
  })
}

test "a seed repeats its run, and changes the storm but not the balance" with scenarios {
  with_tool(() => {
    seeded = "storm --seed {each(2..6)}"
    outcome = run_command(seeded)
    expect outcome == run_command(seeded) and outcome != run_command("storm")
    expect outcome.exit_code == 0 and outcome.stdout.contains("balance    300\n")
  })
}

test "a run that loses its majority says so, and exits with 1" with scenarios {
  with_tool(() => {
    outcome = run_command("", input: "at 0 crash r2\nat 0 crash r3\nat 0 ann add x 1")
    expect outcome.exit_code == 1 and outcome.stdout.contains("none agreed, for lack of a majority")
    expect outcome.stdout.contains("0 of 1 request acknowledged, with 0 switches.")
    expect outcome.stdout.ends_with("may still have changed the records.\n")
  })
}

test "an empty workload is fine, and one that can't be read exits with 2" with scenarios {
  with_tool(() => {
    expect run_command("", input: "").exit_code == 0
    expect run_command("x")
      == CommandResult { exit_code: 2, stderr: "midstream: \"x\": no such file or folder\n" }
    expect run_command("", input: "\nat 0 partition bob")
      == CommandResult { exit_code: 2, stderr: "midstream: line 2: no client is called bob\n" }
  })
}

test "a reader that goes away ends the tool with 141" with scenarios {
  with_tool(() => {
    process = scenarios.start_command("day")
    process.close_output()
    expect process.wait_for_exit(1m) == 141
  })
}
