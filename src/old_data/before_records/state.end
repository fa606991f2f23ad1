
3669415411 21713 29 2 4412
