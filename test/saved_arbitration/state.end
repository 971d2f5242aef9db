
2615721838 10102 5 3 9806

