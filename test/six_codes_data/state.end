
1501516244 9664 20 2 4882
