
1911901179 21734 50 2 4360
