
2638219117 2169 8 2 1563
