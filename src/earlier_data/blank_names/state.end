
2425287298 10795 14 2 5271
