// These tests run the real main on a simulated machine.
import server/scenarios { CommandResult, run_command }

const day: Str = embed "../workloads/day.txt"
const storm: Str = embed "../workloads/storm.txt"

with scenarios

// The machine has the sample workloads `day` and `storm`.
pub fn with_tool(scene: fn()) {
  scenarios.run(main, autostart: false, files: [("day", day), ("storm", storm)], scene)
}

// Given this workload on standard input, the tool prints just this, and no error.
pub fn expect_report(input: Str, stdout: Str, options: Str = "", exit_code: u8 = 0) {
  with_tool(() => {
    expect run_command(options, input: input) == CommandResult { exit_code, stdout }
  })
}

test "a report has the switches, the requests, the modes and the records" {
  input = "delay 3 3\nat 0 ann add x 1 times 2 every 100\nat 50 crash r3"
  stdout = """
    Switch 1 at 141 ms: direct -> majority, led by r2
      cause    failure: ann#2 timed out
      history  2 entries handed over
      cost     6 ms, 6 messages, 6 entries shipped, 1 request retried

    position  request  operation  answer  mode        sent  acknowledged
           1  ann#1    add x 1         1  direct      0 ms          6 ms
           2  ann#2    add x 1         2  majority  100 ms        153 ms

    mode      requests  messages  median wait  longest wait
    direct           1        22         6 ms          6 ms
    chain            0         0
    majority         1         5        53 ms         53 ms

    record  value
    x           2

    2 of 2 requests acknowledged, with 1 switch.

    """
  expect_report(input, stdout, "--requests")
}

test "a later line waits for an earlier line's repeats" {
  input = """
    delay 3 3
    at 0 ann add stock 1 times 5
    at 0 ann get stock
    """
  stdout = """
    position  request  operation    answer  mode     sent  acknowledged
           1  ann#1    add stock 1       1  direct   0 ms          6 ms
           2  ann#2    add stock 1       2  direct   6 ms         12 ms
           3  ann#3    add stock 1       3  direct  12 ms         18 ms
           4  ann#4    add stock 1       4  direct  18 ms         24 ms
           5  ann#5    add stock 1       5  direct  24 ms         30 ms
           6  ann#6    get stock         5  direct  30 ms         36 ms

    mode      requests  messages  median wait  longest wait
    direct           6        36         6 ms          6 ms
    chain            0         0
    majority         0         0

    record  value
    stock       5

    6 of 6 requests acknowledged, with 0 switches.

    """
  expect_report(input, stdout, "--requests")
}

test "repeats that fall in the same millisecond take their lines' turns" {
  input = """
    delay 3 3
    at 100 ann get x
    at 0 ann add x 1 times 5 every 50
    at 0 ann add x 10 times 2 every 100
    at 200 ann put x 0
    """
  stdout = """
    position  request  operation  answer  mode      sent  acknowledged
           1  ann#1    add x 1         1  direct    0 ms          6 ms
           2  ann#2    add x 10       11  direct    6 ms         12 ms
           3  ann#3    add x 1        12  direct   50 ms         56 ms
           4  ann#4    get x          12  direct  100 ms        106 ms
           5  ann#5    add x 1        13  direct  106 ms        112 ms
           6  ann#6    add x 10       23  direct  112 ms        118 ms
           7  ann#7    add x 1        24  direct  150 ms        156 ms
           8  ann#8    add x 1        25  direct  200 ms        206 ms
           9  ann#9    put x 0         0  direct  206 ms        212 ms

    mode      requests  messages  median wait  longest wait
    direct           9        54         6 ms          6 ms
    chain            0         0
    majority         0         0

    record  value
    x           0

    9 of 9 requests acknowledged, with 0 switches.

    """
  expect_report(input, stdout, "--requests")
}

test "a repeat comes before a fault that's below it in the file" {
  input = """
    delay 3 3
    at 0 ann add x 1 times 2 every 100
    at 100 lose 100%
    at 101 lose 0%
    """
  stdout = """
    position  request  operation  answer  mode      sent  acknowledged
           1  ann#1    add x 1         1  direct    0 ms          6 ms
           2  ann#2    add x 1         2  direct  100 ms        106 ms

    mode      requests  messages  median wait  longest wait
    direct           2        12         6 ms          6 ms
    chain            0         0
    majority         0         0

    record  value
    x           2

    2 of 2 requests acknowledged, with 0 switches.

    """
  expect_report(input, stdout, "--requests")
}

test "a comparison has a row for each list, and one for the workload as written" {
  input = """
    delay 3 3
    at 0 ann put x 5
    at 50 modes majority
    at 100 ann add x 1
    at 150 crash r3
    at 200 ann add x 1
    """
  stdout = """
    modes                  acknowledged  switches  entries  messages  busiest  median wait  longest wait
    direct chain majority             3         1        9        39       13         6 ms         53 ms
    direct majority                   3         1        9        39       13         6 ms         53 ms
    chain majority                    3         1        9        33       13        12 ms         53 ms
    majority                          3         0        0        17        9         9 ms          9 ms
    as written                        3         1        8        28       10         6 ms         15 ms

    """
  expect_report(input, stdout, "--compare")
}

test "a comparison of runs that acknowledge nothing has no waits, and exits with 1" {
  input = """
    delay 3 3
    at 0 partition ann
    at 0 ann get x
    """
  stdout = """
    modes                  acknowledged  switches  entries  messages  busiest  median wait  longest wait
    direct chain majority             0         0        0       798        0
    direct majority                   0         0        0       798        0
    chain majority                    0         0        0       796        0
    majority                          0         0        0       795        0

    """
  expect_report(input, stdout, "--compare", exit_code: 1)
}

test "a comparison exits with 1 if only some of its runs fall short" {
  // A direct request is acknowledged after 6 ms, and any other takes longer.
  input = "delay 3 3\n{each("", "modes direct majority")}\nat 0 ann get x\nat 7 partition ann"
  with_tool(() => {
    outcome = run_command("--compare", input: input)
    expect outcome.exit_code == 1 and outcome.stdout.lines()[1].ends_with("6 ms")
  })
}

test "a comparison takes its seed from --seed" {
  with_tool(() => {
    seeded = run_command("day --compare --seed 7")
    expect seeded == run_command("--compare", input: "seed 7\n{day}")
    expect seeded.exit_code == 0 and seeded != run_command("day --compare")
  })
}

test "a comparison is refused with --requests, or for a bad modes line" {
  with_tool(() => {
    both = run_command(each("day --compare --requests", "--requests --compare day"))
    expect both.exit_code == 2 and both.stdout == ""
    expect both.stderr.contains("--compare can't be used with --requests")
    expect run_command("--compare", input: "at 5 modes chain") == CommandResult {
      exit_code: 2,
      stderr: "midstream: line 1: the modes must include majority\n",
    }
  })
}

test "every run of a comparison keeps a lead line" {
  input = """
    delay 3 3
    at 0 ann add x 1 times 4 every 40
    at 60 lead r3
    """
  stdout = """
    modes                  acknowledged  switches  entries  messages  busiest  median wait  longest wait
    direct chain majority             4         1        8        36        9         6 ms         12 ms
    direct majority                   4         1        8        36        9         6 ms         12 ms
    chain majority                    4         1        8        24        8        12 ms         18 ms
    majority                          4         1        8        32       12         9 ms         15 ms

    """
  expect_report(input, stdout, "--compare")
}

test "a client with a majority in reach outlasts a service that keeps switching" {
  var input = "replicas 99\ndelay 17500 35000\n"
  for replica in 2..=50 { input += "at 0 crash r{replica}\n" }
  input += "at 0 ann put x 1\n"
  for pair in [140, 460] {
    input += "at {pair}000000 a{pair} get x\nat {pair}000000 b{pair} get x\n"
    for lone in pair + 110..=pair + 159 by 7 { input += "at {lone}000000 q{lone} get x\n" }
  }

  stdout = """
    Switch 1 at 140061663 ms: direct -> chain, led by r1
      cause    contention: the replicas disagreed about a140#1
      history  3 entries handed over
      cost     67501 ms, 697 messages, 441 entries shipped, 11 requests retried

    Switch 2 at 299061974 ms: chain -> direct, led by r1
      cause    quiet: requests stopped overlapping
      history  11 entries handed over
      cost     67022 ms, 895 messages, 1,225 entries shipped, 13 requests retried

    Switch 3 at 460100673 ms: direct -> chain, led by r1
      cause    contention: the replicas disagreed about b460#1
      history  13 entries handed over
      cost     66635 ms, 1,197 messages, 1,911 entries shipped, 21 requests retried

    Switch 4 at 619055754 ms: chain -> direct, led by r1
      cause    quiet: requests stopped overlapping
      history  21 entries handed over
      cost     67617 ms, 1,295 messages, 2,695 entries shipped, 21 requests retried

    Switch 5 at 802557576 ms: direct -> majority, led by r51
      cause    failure: q612#1 timed out
      history  21 entries handed over
      cost     69205 ms, 1,216 messages, 3,087 entries shipped, 21 requests retried

    mode      requests  messages   median wait  longest wait
    direct           0    245715
    chain            0     83426
    majority        21      3129  503863058 ms  802696269 ms

    record  value
    x           1

    21 of 21 requests acknowledged, with 5 switches.

    """
  expect_report(input, stdout)
}

test "a client that has given up isn't revived by a lead line" {
  input = "seed 296\nat 0 lose 60%\nat 0 ann add x 1 times 5\nat 999000000 lead r2"
  stdout = """
    Switch 1 at 219 ms: direct -> majority, led by r1
      cause    failure: ann#1 timed out
      history  1 entry handed over
      cost     9 ms, 14 messages, 4 entries shipped, 1 request retried, over 3 attempts, the first at 97 ms

    Switch 2 at 318 ms: majority -> majority, led by r2
      cause    failure: ann#1 timed out
      history  1 entry handed over
      cost     7 ms, 7 messages, 4 entries shipped, 1 request retried

    Switch 3 at 5245 ms: majority -> majority, led by r2
      cause    failure: ann#1 timed out
      history  1 entry handed over
      cost     4 ms, 38 messages, 7 entries shipped, 1 request retried, over 7 attempts, the first at 448 ms

    Switch 4 at 17016 ms: majority -> majority, led by r1
      cause    failure: ann#1 timed out
      history  1 entry handed over
      cost     4 ms, 13 messages, 5 entries shipped, 1 request retried, over 2 attempts, the first at 11955 ms

    Switch 5 at 27254 ms: majority -> majority, led by r2
      cause    failure: ann#1 timed out
      history  1 entry handed over
      cost     10 ms, 18 messages, 5 entries shipped, 1 request retried

    Switch 6 at 31475 ms: majority -> majority, led by r2
      cause    failure: ann#2 timed out
      history  2 entries handed over
      cost     8 ms, 25 messages, 8 entries shipped, 1 request retried, over 3 attempts, the first at 30799 ms

    Switch 7 at 109319 ms: majority -> majority, led by r3
      cause    failure: ann#2 timed out
      history  2 entries handed over
      cost     5 ms, 67 messages, 12 entries shipped, 1 request retried, over 10 attempts, the first at 31811 ms

    Switch 8 at 172392 ms: majority -> majority, led by r3
      cause    failure: ann#2 timed out
      history  2 entries handed over
      cost     8 ms, 13 messages, 10 entries shipped, 1 request retried

    Switch 9 at 394290 ms: majority -> majority, led by r2
      cause    failure: ann#2 timed out
      history  2 entries handed over
      cost     6 ms, 14 messages, 8 entries shipped, 1 request retried, over 2 attempts, the first at 286054 ms

    Switch 10 at 1359033 ms: majority -> majority, led by r3
      cause    failure: ann#2 timed out
      history  2 entries handed over
      cost     9 ms, 19 messages, 10 entries shipped, 1 request retried, over 3 attempts, the first at 548396 ms

    Switch 11 at 5490071 ms: majority -> majority, led by r2
      cause    failure: ann#2 timed out
      history  2 entries handed over
      cost     6 ms, 17 messages, 12 entries shipped, 1 request retried, over 2 attempts, the first at 2424419 ms

    Switch 12 at 9868681 ms: majority -> majority, led by r2
      cause    failure: ann#2 timed out
      history  2 entries handed over
      cost     10 ms, 12 messages, 6 entries shipped, 1 request retried

    Switch 13 at 60777835 ms: majority -> majority, led by r3
      cause    failure: ann#2 timed out
      history  2 entries handed over
      cost     7 ms, 31 messages, 10 entries shipped, 1 request retried, over 5 attempts, the first at 14038307 ms

    Switch 14 at 219177838 ms: majority -> majority, led by r2
      cause    failure: ann#2 timed out
      history  2 entries handed over
      cost     8 ms, 44 messages, 18 entries shipped, 1 request retried, over 7 attempts, the first at 75177836 ms

    Switch 15 at 237177836 ms: majority -> majority, led by r2
      cause    failure: ann#2 timed out
      history  2 entries handed over
      cost     5 ms, 16 messages, 8 entries shipped, 1 request retried

    Switch 16 at 999000000 ms: majority -> majority, led by r2
      cause    operator: r2 was told to lead
      history  2 entries handed over
      cost     8 ms, 41 messages, 12 entries shipped, 1 request retried, over 5 attempts, the first at 251577835 ms

    position  request  operation  answer  mode      sent  acknowledged
           1  ann#1    add x 1         1  majority  0 ms      30671 ms

    mode      requests  messages  median wait  longest wait
    direct           0        21
    chain            0         0
    majority         1      1076     30671 ms      30671 ms

    record  value
    x           2

    1 of 5 requests acknowledged, with 16 switches.

    A request that wasn't acknowledged may still have changed the records.

    """
  expect_report(input, stdout, "--requests", exit_code: 1)
}

test "nor is it revived in a comparison" {
  input = "seed 296\nat 0 lose 60%\nat 0 ann add x 1 times 5\nat 999000000 lead r2"
  stdout = """
    modes                  acknowledged  switches  entries  messages  busiest  median wait  longest wait
    direct chain majority             1        16      139      1486      201     30671 ms      30671 ms
    direct majority                   1        16      139      1486      201     30671 ms      30671 ms
    chain majority                    5        24      326      1892      256   2393753 ms   64347172 ms
    majority                          2        20      230      1809      233    112000 ms     112000 ms

    """
  expect_report(input, stdout, "--compare", exit_code: 1)
}

test "the sample day goes through every mode and back" {
  with_tool(() => {
    lines = run_command("day").stdout.lines()
    expect lines.filter(line => line.starts_with("Switch") or line.starts_with("  cause")) == [
      "Switch 1 at 310 ms: direct -> chain, led by r1",
      "  cause    contention: the replicas disagreed about ann#7",
      "Switch 2 at 508 ms: chain -> majority, led by r2",
      "  cause    failure: cy#11 timed out",
      "Switch 3 at 1214 ms: majority -> chain, led by r2",
      "  cause    recovery: every replica answers, but requests overlapped lately",
      "Switch 4 at 1605 ms: chain -> direct, led by r2",
      "  cause    quiet: requests stopped overlapping",
    ]
  })
}

test "a seed repeats its run, and changes the storm but not the balance" {
  with_tool(() => {
    seeded = "storm --seed {each(2..6)}"
    outcome = run_command(seeded)
    expect outcome == run_command(seeded) and outcome != run_command("storm")
    expect outcome.exit_code == 0 and outcome.stdout.contains("balance    300\n")
  })
}

test "a run that loses its majority says so, and exits with 1" {
  with_tool(() => {
    outcome = run_command("", input: "at 0 crash r2\nat 0 crash r3\nat 0 ann add x 1")
    expect outcome.exit_code == 1 and outcome.stdout.contains("none agreed, for lack of a majority")
    expect outcome.stdout.contains("0 of 1 request acknowledged, with 0 switches.")
    expect outcome.stdout.ends_with("may still have changed the records.\n")
  })
}

test "an empty workload is fine, and one that can't be read exits with 2" {
  with_tool(() => {
    expect run_command("", input: "").exit_code == 0
    expect run_command("x")
      == CommandResult { exit_code: 2, stderr: "midstream: \"x\": no such file or folder\n" }
    expect run_command("", input: "\nat 0 partition bob")
      == CommandResult { exit_code: 2, stderr: "midstream: line 2: no client is called bob\n" }
  })
}

test "a workload that's too large isn't run, and exits with 2" {
  with_tool(() => {
    expect run_command("", input: "at 0 ann add x 1 times 1000000000\n") == CommandResult {
      exit_code: 2,
      stderr: "midstream: line 1: too many requests: the most for 3 replicas is 3333333\n",
    }

    input = "replicas 99\nat 0 ann add x 1 times 101010\nat 0 bob get x\nat 0 cy get x\n"
    expect run_command("", input: input) == CommandResult {
      exit_code: 2,
      stderr: "midstream: line 3: too many requests: the most for 99 replicas is 101010\n",
    }
  })
}

test "a reader that goes away ends the tool with 141" {
  with_tool(() => {
    process = scenarios.start_command("day")
    process.close_output()
    expect process.wait_for_exit(1m) == 141
  })
}
