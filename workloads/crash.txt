at 0   ann put stock 9
at 50  crash r3
at 100 ann add stock -1
