loan,principal,rate,paid,shown
L1,958.51,7.25,100.00,
L1,958.51,7.25,100.00,769.52
L1,958.51,7.25,100.00,674.17
L1,958.51,7.25,100.00,578.25
L2,5133.40,5.90,250.00,4908.64
L2,5133.40,5.90,250.00,
L2,5133.40,5.90,250.00,4455.80
