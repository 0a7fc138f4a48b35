
4157655783 3649 15 2 2199
