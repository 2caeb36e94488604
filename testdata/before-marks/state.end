
3696977495 5951 14 2 4778
