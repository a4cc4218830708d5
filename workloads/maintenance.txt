# r3 is taken down for maintenance. The service moves to the majority first, so nothing fails.
at 0   ann add stock 1 times 40 every 25

at 200 modes majority
at 200 ops get stock  # An idle service starts no switch, so this makes sure of one.

at 300 crash r3
at 600 restart r3
at 600 modes direct chain majority
