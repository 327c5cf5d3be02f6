
3441411273 9597 18 2 5387
