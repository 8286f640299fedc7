invoice,price,total
A-1,19.99,
A-1,4.10,1.99
A-2,36.45,
A-2,22.81,
A-2,12.00,5.88
