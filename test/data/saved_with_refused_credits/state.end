
3521690294 11963 23 2 8486
