// Reports of runs in which a client gives up, or has to keep trying.
import server/scenarios { run_command }
import ../main { expect_report, with_tool }

with scenarios

test "a run that loses its majority says so, and exits with 1" {
  with_tool(() => {
    outcome = run_command("", input: "at 0 crash r2\nat 0 crash r3\nat 0 ann add x 1")
    expect outcome.exit_code == 1 and outcome.stdout.contains("none agreed, for lack of a majority")
    expect outcome.stdout.contains("0 of 1 request acknowledged, with 0 switches.")
    expect outcome.stdout.ends_with("may still have changed the records.\n")
  })
}

test "a client with a majority in reach outlasts a service that keeps switching" {
  var input = "replicas 99\ndelay 17500 35000\n"
  for replica in 2..=50 { input += "at 0 crash r{replica}\n" }
  input += "at 0 ann put x 1\n"
  for pair in [140, 460] {
    input += "at {pair}000000 a{pair} get x\nat {pair}000000 b{pair} get x\n"
    for lone in pair + 110..=pair + 159 by 7 { input += "at {lone}000000 q{lone} get x\n" }
  }

  stdout = """
    Switch 1 at 140061663 ms: direct -> chain, led by r1
      cause    contention: the replicas disagreed about a140#1
      history  3 entries handed over
      cost     67501 ms, 697 messages, 441 entries shipped, 11 requests retried

    Switch 2 at 299061974 ms: chain -> direct, led by r1
      cause    quiet: requests stopped overlapping
      history  11 entries handed over
      cost     67022 ms, 895 messages, 1,225 entries shipped, 13 requests retried

    Switch 3 at 460100673 ms: direct -> chain, led by r1
      cause    contention: the replicas disagreed about b460#1
      history  13 entries handed over
      cost     66635 ms, 1,197 messages, 1,911 entries shipped, 21 requests retried

    Switch 4 at 619055754 ms: chain -> direct, led by r1
      cause    quiet: requests stopped overlapping
      history  21 entries handed over
      cost     67617 ms, 1,295 messages, 2,695 entries shipped, 21 requests retried

    Switch 5 at 802557576 ms: direct -> majority, led by r51
      cause    failure: q612#1 timed out
      history  21 entries handed over
      cost     69205 ms, 1,216 messages, 3,087 entries shipped, 21 requests retried

    mode      requests  messages   median wait  longest wait
    direct           0    245715
    chain            0     83426
    majority        21      3129  503863058 ms  802696269 ms

    record  value
    x           1

    21 of 21 requests acknowledged, with 5 switches.

    """
  expect_report(input, stdout)
}

test "a client that has given up isn't revived by a lead line" {
  input = "seed 296\nat 0 lose 60%\nat 0 ann add x 1 times 5\nat 999000000 lead r2"
  stdout = """
    Switch 1 at 219 ms: direct -> majority, led by r1
      cause    failure: ann#1 timed out
      history  1 entry handed over
      cost     9 ms, 14 messages, 4 entries shipped, 1 request retried, over 3 attempts, the first at 97 ms

    Switch 2 at 318 ms: majority -> majority, led by r2
      cause    failure: ann#1 timed out
      history  1 entry handed over
      cost     7 ms, 7 messages, 4 entries shipped, 1 request retried

    Switch 3 at 5245 ms: majority -> majority, led by r2
      cause    failure: ann#1 timed out
      history  1 entry handed over
      cost     4 ms, 38 messages, 7 entries shipped, 1 request retried, over 7 attempts, the first at 448 ms

    Switch 4 at 17016 ms: majority -> majority, led by r1
      cause    failure: ann#1 timed out
      history  1 entry handed over
      cost     4 ms, 13 messages, 5 entries shipped, 1 request retried, over 2 attempts, the first at 11955 ms

    Switch 5 at 27254 ms: majority -> majority, led by r2
      cause    failure: ann#1 timed out
      history  1 entry handed over
      cost     10 ms, 18 messages, 5 entries shipped, 1 request retried

    Switch 6 at 31475 ms: majority -> majority, led by r2
      cause    failure: ann#2 timed out
      history  2 entries handed over
      cost     8 ms, 25 messages, 8 entries shipped, 1 request retried, over 3 attempts, the first at 30799 ms

    Switch 7 at 109319 ms: majority -> majority, led by r3
      cause    failure: ann#2 timed out
      history  2 entries handed over
      cost     5 ms, 67 messages, 12 entries shipped, 1 request retried, over 10 attempts, the first at 31811 ms

    Switch 8 at 172392 ms: majority -> majority, led by r3
      cause    failure: ann#2 timed out
      history  2 entries handed over
      cost     8 ms, 13 messages, 10 entries shipped, 1 request retried

    Switch 9 at 394290 ms: majority -> majority, led by r2
      cause    failure: ann#2 timed out
      history  2 entries handed over
      cost     6 ms, 14 messages, 8 entries shipped, 1 request retried, over 2 attempts, the first at 286054 ms

    Switch 10 at 1359033 ms: majority -> majority, led by r3
      cause    failure: ann#2 timed out
      history  2 entries handed over
      cost     9 ms, 19 messages, 10 entries shipped, 1 request retried, over 3 attempts, the first at 548396 ms

    Switch 11 at 5490071 ms: majority -> majority, led by r2
      cause    failure: ann#2 timed out
      history  2 entries handed over
      cost     6 ms, 17 messages, 12 entries shipped, 1 request retried, over 2 attempts, the first at 2424419 ms

    Switch 12 at 9868681 ms: majority -> majority, led by r2
      cause    failure: ann#2 timed out
      history  2 entries handed over
      cost     10 ms, 12 messages, 6 entries shipped, 1 request retried

    Switch 13 at 60777835 ms: majority -> majority, led by r3
      cause    failure: ann#2 timed out
      history  2 entries handed over
      cost     7 ms, 31 messages, 10 entries shipped, 1 request retried, over 5 attempts, the first at 14038307 ms

    Switch 14 at 219177838 ms: majority -> majority, led by r2
      cause    failure: ann#2 timed out
      history  2 entries handed over
      cost     8 ms, 44 messages, 18 entries shipped, 1 request retried, over 7 attempts, the first at 75177836 ms

    Switch 15 at 237177836 ms: majority -> majority, led by r2
      cause    failure: ann#2 timed out
      history  2 entries handed over
      cost     5 ms, 16 messages, 8 entries shipped, 1 request retried

    Switch 16 at 999000000 ms: majority -> majority, led by r2
      cause    operator: r2 was told to lead
      history  2 entries handed over
      cost     8 ms, 41 messages, 12 entries shipped, 1 request retried, over 5 attempts, the first at 251577835 ms

    position  request  operation  answer  mode      sent  acknowledged
           1  ann#1    add x 1         1  majority  0 ms      30671 ms

    mode      requests  messages  median wait  longest wait
    direct           0        21
    chain            0         0
    majority         1      1076     30671 ms      30671 ms

    record  value
    x           2

    1 of 5 requests acknowledged, with 16 switches.

    A request that wasn't acknowledged may still have changed the records.

    """
  expect_report(input, stdout, "--requests", exit_code: 1)
}

test "in a comparison, a client that has given up isn't revived by a lead line" {
  input = "seed 296\nat 0 lose 60%\nat 0 ann add x 1 times 5\nat 999000000 lead r2"
  stdout = """
    modes                  acknowledged  switches  entries  messages  busiest  median wait  longest wait
    direct chain majority             1        16      139      1486      201     30671 ms      30671 ms
    direct majority                   1        16      139      1486      201     30671 ms      30671 ms
    chain majority                    5        24      326      1892      256   2393753 ms   64347172 ms
    majority                          2        20      230      1809      233    112000 ms     112000 ms

    """
  expect_report(input, stdout, "--compare", exit_code: 1)
}
