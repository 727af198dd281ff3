expect split([4, 6], 10) == [0, 2]
expect split([4, 7], 10) == [0, 1, 2]
expect split([1, 11, 1, 9, 12], 10) == [0, 1, 2, 4, 5]
expect split([], 10) == [0]
