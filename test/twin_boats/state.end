
1622956742 16744 20 2 11622
