
2127004525 2497 8 2 1956
