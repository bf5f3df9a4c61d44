
1035096977 10620 48 2 4439
