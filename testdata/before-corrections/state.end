
1099439732 6615 15 2 5252
