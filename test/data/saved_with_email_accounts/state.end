
1326018410 13380 25 2 8487
