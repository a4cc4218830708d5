// The order in which a line's repeats happen.
import server/scenarios
import ../main { expect_report }

with scenarios

test "a later line waits for an earlier line's repeats" {
  input = """
    delay 3 3
    at 0 ann add stock 1 times 5
    at 0 ann get stock
    """
  stdout = """
    position  request  operation    answer  mode     sent  acknowledged
           1  ann#1    add stock 1       1  direct   0 ms          6 ms
           2  ann#2    add stock 1       2  direct   6 ms         12 ms
           3  ann#3    add stock 1       3  direct  12 ms         18 ms
           4  ann#4    add stock 1       4  direct  18 ms         24 ms
           5  ann#5    add stock 1       5  direct  24 ms         30 ms
           6  ann#6    get stock         5  direct  30 ms         36 ms

    mode      requests  messages  median wait  longest wait
    direct           6        36         6 ms          6 ms
    chain            0         0
    majority         0         0

    record  value
    stock       5

    6 of 6 requests acknowledged, with 0 switches.

    """
  expect_report(input, stdout, "--requests")
}

test "repeats that fall in the same millisecond take their lines' turns" {
  input = """
    delay 3 3
    at 100 ann get x
    at 0 ann add x 1 times 5 every 50
    at 0 ann add x 10 times 2 every 100
    at 200 ann put x 0
    """
  stdout = """
    position  request  operation  answer  mode      sent  acknowledged
           1  ann#1    add x 1         1  direct    0 ms          6 ms
           2  ann#2    add x 10       11  direct    6 ms         12 ms
           3  ann#3    add x 1        12  direct   50 ms         56 ms
           4  ann#4    get x          12  direct  100 ms        106 ms
           5  ann#5    add x 1        13  direct  106 ms        112 ms
           6  ann#6    add x 10       23  direct  112 ms        118 ms
           7  ann#7    add x 1        24  direct  150 ms        156 ms
           8  ann#8    add x 1        25  direct  200 ms        206 ms
           9  ann#9    put x 0         0  direct  206 ms        212 ms

    mode      requests  messages  median wait  longest wait
    direct           9        54         6 ms          6 ms
    chain            0         0
    majority         0         0

    record  value
    x           0

    9 of 9 requests acknowledged, with 0 switches.

    """
  expect_report(input, stdout, "--requests")
}

test "a repeat comes before a fault that's below it in the file" {
  input = """
    delay 3 3
    at 0 ann add x 1 times 2 every 100
    at 100 lose 100%
    at 101 lose 0%
    """
  stdout = """
    position  request  operation  answer  mode      sent  acknowledged
           1  ann#1    add x 1         1  direct    0 ms          6 ms
           2  ann#2    add x 1         2  direct  100 ms        106 ms

    mode      requests  messages  median wait  longest wait
    direct           2        12         6 ms          6 ms
    chain            0         0
    majority         0         0

    record  value
    x           2

    2 of 2 requests acknowledged, with 0 switches.

    """
  expect_report(input, stdout, "--requests")
}
