
987486790 7240 12 2 4185
