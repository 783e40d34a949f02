expect scallops(0, 0, 20, 0, 2) == "M 0 0 Q 5 7 10 0 Q 15 7 20 0"
expect both_sides("M 10 5 L 11 6") == "M 10 5 L 11 6 M 90 5 L 89 6"
expect tube("M 0 5 L 1 5", 2, 1) == "M 0 7 L 1 6 L 1 4 L 0 3 Z"
