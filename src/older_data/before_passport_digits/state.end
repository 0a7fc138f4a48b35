
1628546556 2824 10 2 2250
