expect favorite_spots(5, [2, 5, none, 5]) == [5]
expect favorite_spots(5, [4, 1, none]) == [1, 4]
expect favorite_spots(3, [none, none]) == [1, 2, 3]
