
2413359219 20731 63 2 9070
