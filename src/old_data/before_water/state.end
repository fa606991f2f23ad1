
2093247656 30067 44 2 4188
