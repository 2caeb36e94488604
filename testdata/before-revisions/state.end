
131781864 6477 15 2 5644
