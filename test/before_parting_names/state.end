
1432417383 26160 43 2 5771
