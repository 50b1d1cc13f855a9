
3807565530 1516 5 2 1374
