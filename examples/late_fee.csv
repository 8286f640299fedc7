balance,rate,days,fee
2867.82,4.25,33,13.18
2522.93,12.00,58,57.60
9953.70,12.00,27,105.78
2018.37,12.00,4,3.18
18784.21,12.00,56,414.04
12788.89,4.25,90,160.22
9390.44,8.99,30,83.16
12447.38,4.25,41,71.04
691.51,4.25,4,0.38
13671.96,4.25,49,93.25
14446.60,7.50,55,195.47
15272.23,4.25,68,144.56
