
1854197081 6688 11 2 4001
