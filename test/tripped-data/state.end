
1016569726 8715 27 2 4038
