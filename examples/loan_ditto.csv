loan,month,principal,rate,paid,shown
L2,Jan,5133.40,5.90,250.00,4908.64
,Feb,,,,
,Mar,,,,4455.80
L2,Apr,,6.15,,4228.63
