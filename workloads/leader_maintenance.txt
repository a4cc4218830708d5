# The leader, r1, is taken down for maintenance. The lead moves to r2 first, so nothing fails.
at 0   ann add stock 1 times 40 every 25

at 200 modes majority
at 200 ops get stock  # An idle service doesn't leave a mode, so this makes sure of a request.
at 250 lead r2

at 300 crash r1
at 600 restart r1
at 600 modes direct chain majority
