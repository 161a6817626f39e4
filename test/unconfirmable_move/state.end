
1708065085 2846 10 2 2054
