
1895103321 7529 12 2 4087
