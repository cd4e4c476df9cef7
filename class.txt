Ana: 2x - 6
Ben: 2x + 6
Cy: 2(x - 3)
Di: (4x - 12)/2
Eve: 2(x + 3)
Fay: 2(x - 3
