
2530070502 37220 61 2 5285
