# Five replicas on a bad network. Every deposit still counts exactly once, for a balance of 300.
replicas 5
delay 1 8

at 0 lose 5%
at 0 duplicate 10%
at 0 stall 5%

at 0 ann add balance 1 times 100 every 40
at 0 bob add balance 1 times 100 every 40
at 0 cy  add balance 1 times 100 every 40

at 1000 partition r1 r2 ann
at 2000 heal
at 2500 crash r3
at 2500 crash r4
at 2600 crash r5
at 3500 restart r4
