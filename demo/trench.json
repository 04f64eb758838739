[[0, 10], [60, 10], [60, 40]]
