
2063335998 5927 14 2 3453
