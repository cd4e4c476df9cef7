Ana: x = -2 or x = -3
Ben: x = (-5 ± 1)/2
Cy: -3, -2
Di: x = 2 and x = 3
Eve: -2 = x
