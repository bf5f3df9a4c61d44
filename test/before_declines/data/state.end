
3846359156 5128 20 2 3808
