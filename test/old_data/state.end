
2624440228 8614 17 2 4714
