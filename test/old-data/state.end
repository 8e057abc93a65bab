
712873850 5489 17 2 3604
