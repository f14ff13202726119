
2072961791 25169 46 2 4707
