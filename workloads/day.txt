# A quiet morning, a rush, a crash in the middle of it, and a quiet evening.
replicas 3

at 0    ann put stock 100
at 20   ann get stock times 5 every 30

at 300  ann add stock -1 times 20
at 300  bob add stock -1 times 20
at 300  cy  add orders 1 times 20

at 450  crash r3
at 1000 restart r3

at 1100 bob get stock times 20 every 50
