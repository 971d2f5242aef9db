
1363515133 7449 12 2 3956
