
3475866048 15185 36 2 8486
