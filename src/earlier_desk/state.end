
2716384044 28416 47 2 5565
