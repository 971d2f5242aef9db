
7354340 12273 28 2 3956
