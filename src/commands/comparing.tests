// The table that --compare prints, and its exit code.
import server/scenarios { CommandResult, run_command }
import ../main { day, expect_report, with_tool }

with scenarios

test "a comparison has a row for each list, and one for the workload as written" {
  input = """
    delay 3 3
    at 0 ann put x 5
    at 50 modes majority
    at 100 ann add x 1
    at 150 crash r3
    at 200 ann add x 1
    """
  stdout = """
    modes                  acknowledged  switches  entries  messages  busiest  median wait  longest wait
    direct chain majority             3         1        9        39       13         6 ms         53 ms
    direct majority                   3         1        9        39       13         6 ms         53 ms
    chain majority                    3         1        9        33       13        12 ms         53 ms
    majority                          3         0        0        17        9         9 ms          9 ms
    as written                        3         1        8        28       10         6 ms         15 ms

    """
  expect_report(input, stdout, "--compare")
}

test "every run of a comparison keeps a lead line" {
  input = """
    delay 3 3
    at 0 ann add x 1 times 4 every 40
    at 60 lead r3
    """
  stdout = """
    modes                  acknowledged  switches  entries  messages  busiest  median wait  longest wait
    direct chain majority             4         1        8        36        9         6 ms         12 ms
    direct majority                   4         1        8        36        9         6 ms         12 ms
    chain majority                    4         1        8        24        8        12 ms         18 ms
    majority                          4         1        8        32       12         9 ms         15 ms

    """
  expect_report(input, stdout, "--compare")
}

test "in a comparison, doubling every message adds only the answers to second copies" {
  input = """
    delay 3 3
    at 0 duplicate 100%
    at 0 ann put x 1
    """
  stdout = """
    modes                  acknowledged  switches  entries  messages  busiest  median wait  longest wait
    direct chain majority             1         0        0         9        2         6 ms          6 ms
    direct majority                   1         0        0         9        2         6 ms          6 ms
    chain majority                    1         0        0         4        1        12 ms         12 ms
    majority                          1         0        0         8        3         9 ms          9 ms

    """
  expect_report(input, stdout, "--compare")
}

test "a comparison's entries leave out catching up within a mode" {
  input = """
    delay 3 3
    at 0 crash r3
    at 0 ann add x 1 times 5
    at 200 restart r3
    at 210 ann get x times 4 every 30
    """
  stdout = """
    modes                  acknowledged  switches  entries  messages  busiest  median wait  longest wait
    direct chain majority             9         2       45        83       42         9 ms         53 ms
    direct majority                   9         2       45        83       42         9 ms         53 ms
    chain majority                    9         2       45        81       42         9 ms         53 ms
    majority                          9         0        0        51       28         9 ms          9 ms

    """
  expect_report(input, stdout, "--compare")
}

test "a comparison takes its seed from --seed" {
  with_tool(() => {
    seeded = run_command("day --compare --seed 7")
    expect seeded == run_command("--compare", input: "seed 7\n{day}")
    expect seeded.exit_code == 0 and seeded != run_command("day --compare")
  })
}

test "a comparison of runs that acknowledge nothing has no waits, and exits with 1" {
  input = """
    delay 3 3
    at 0 partition ann
    at 0 ann get x
    """
  stdout = """
    modes                  acknowledged  switches  entries  messages  busiest  median wait  longest wait
    direct chain majority             0         0        0       798        0
    direct majority                   0         0        0       798        0
    chain majority                    0         0        0       796        0
    majority                          0         0        0       795        0

    """
  expect_report(input, stdout, "--compare", exit_code: 1)
}

test "a comparison exits with 1 if only some of its runs fall short" {
  // A direct request is acknowledged after 6 ms, and any other takes longer.
  input = "delay 3 3\n{each("", "modes direct majority")}\nat 0 ann get x\nat 7 partition ann"
  with_tool(() => {
    outcome = run_command("--compare", input: input)
    expect outcome.exit_code == 1 and outcome.stdout.lines()[1].ends_with("6 ms")
  })
}

test "a comparison is refused with --requests, or for a bad modes line" {
  with_tool(() => {
    both = run_command(each("day --compare --requests", "--requests --compare day"))
    expect both.exit_code == 2 and both.stdout == ""
    expect both.stderr.contains("--compare can't be used with --requests")
    expect run_command("--compare", input: "at 5 modes chain") == CommandResult {
      exit_code: 2,
      stderr: "midstream: line 1: the modes must include majority\n",
    }
  })
}

test "--compare is refused with --requests for a workload on standard input" {
  with_tool(() => {
    outcome = run_command("--compare --requests", input: "at 0 ann get x\n")
    expect outcome.exit_code == 2 and outcome.stdout == "" and outcome.stderr.contains("--compare")
  })
}
