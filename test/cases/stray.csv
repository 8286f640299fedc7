rate,balance,days,exchange,total
5.564,10658.22,12,1.2730,26.86
18.898,9365.65,48,0.7718,194.44
11.784,9028.77,24,1.0490,79.43
9.109,1553.74,83,0.5314,18.51
3.470,6338.96,71,0.9811,45.41
1.117,17108.96,76,0.5109,22.00
13.316,3526.83,9,0.6714,8.42
13.022,14665.29,4,1.5356,34.78
5.319,7705.03,47,1.0567,60.35
19.837,12395.25,45,0.7055,231.48
13.115,1993.68,56,0.8983,39.01
17.151,17049.91,57,1.0526,520.23
14.772,8311.63,65,1.6891,399.77
9.144,8817.71,62,1.7046,252.70
13.473,16387.36,62,1.7860,725.03
19.161,19491.84,63,1.0400,725.66
12.659,7622.95,63,1.8062,325.64
19.527,17598.42,21,1.6635,355.97
14.760,7017.84,15,1.2045,55.49
19.840,11071.42,87,1.7465,989.73
8.657,11787.14,65,1.5919,313.04
1.037,6172.45,65,1.3888,17.13
12.552,9663.59,53,1.0097,192.46
10.600,11076.90,46,0.8478,135.80
14.853,7288.02,71,0.5624,128.18
15.559,9295.59,90,0.6022,232.44
19.698,5920.77,12,0.9470,39.30
15.981,18409.25,22,0.6680,128.22
8.016,3184.06,70,1.9919,105.54
4.819,18015.45,7,1.2408,22.36
12.286,2996.09,26,1.3283,37.70
3.611,11326.61,39,1.7682,83.62
15.173,19142.73,52,1.4041,628.79
11.582,15905.78,63,0.9521,327.70
17.638,3867.85,20,1.3200,53.41
8.600,235.84,43,1.4618,3.78
1.670,16072.08,67,1.2475,66.46
7.636,5217.10,34,1.1044,44.36
15.750,16429.54,22,1.2228,206.45
13.124,10487.31,38,1.8712,290.20
3.284,11696.43,57,1.5076,97.81
10.882,8198.94,64,1.4017,237.35
11.007,14513.04,25,0.9823,116.32
12.674,19505.31,82,1.7741,1066.47
13.058,12773.41,30,1.8038,267.64
3.231,1189.73,35,1.5165,6.05
18.583,9458.73,42,1.6178,354.19
14.136,7893.27,86,1.9663,559.47
12.364,2268.15,39,0.9318,30.22
7.264,9968.83,50,0.7269,78.05
7.987,2503.22,57,1.6086,54.36
17.197,5553.95,18,1.6508,84.16
16.083,13125.81,5,0.9627,30.13
18.581,19146.37,3,1.7854,56.50
16.530,16960.52,69,1.1258,645.78
8.529,19615.66,61,0.6569,198.76
13.609,1827.91,80,0.6656,39.28
5.622,12790.09,26,1.1626,64.45
19.092,16967.02,18,1.0081,174.31
6.297,14022.67,70,1.9466,356.80
15.608,8150.30,27,1.6301,166.04
19.219,14518.42,83,0.6572,451.36
14.903,12068.96,78,1.6998,707.25
13.306,13468.98,13,1.3351,92.24
12.948,5145.22,11,1.1856,25.76
2.028,6432.67,28,1.3249,14.34
10.183,1559.36,33,1.1026,17.13
12.314,3633.16,36,1.5330,73.21
15.209,10515.14,61,1.1233,324.93
14.773,14028.95,19,0.6011,70.19
13.339,136.31,89,1.7298,8.30
1.573,14178.89,9,0.5290,3.14
15.644,16307.24,38,1.2883,370.39
18.566,6719.40,34,1.7472,219.76
2.386,9194.85,15,1.9916,19.42
13.737,14675.18,18,0.5376,57.85
19.912,6316.93,29,1.2561,135.88
11.107,9841.49,4,1.3972,18.12
6.092,15964.82,42,0.8951,108.43
5.441,17888.62,22,1.4456,91.76
15.296,526.81,7,1.5797,2.64
2.453,116.00,65,1.7285,0.95
12.558,8946.70,73,1.0882,264.66
1.522,11846.87,85,1.1224,50.89
15.630,9485.72,11,1.9355,93.61
7.067,2382.25,42,0.7910,16.59
15.053,4421.68,24,1.3428,63.62
11.094,10857.36,2,0.5009,3.58
3.687,13398.52,52,0.7433,56.62
12.567,18535.76,30,1.0559,218.84
9.744,2325.41,1,0.9309,0.63
1.349,19957.20,50,0.5548,22.11
3.219,17101.19,23,1.5097,56.63
4.916,11680.29,20,1.7998,61.26
11.064,6267.02,43,1.9241,170.12
17.661,5927.85,50,1.9142,297.13
17.287,8513.17,64,1.8103,505.66
5.716,309.05,59,1.5333,4.74
6.543,9340.72,18,0.8427,27.49
13.009,9835.57,17,1.0867,70.10
3.513,11768.98,76,0.9446,87.99
1.320,14792.06,52,1.0477,31.49
11.369,16194.61,72,1.0918,429.13
18.991,9284.39,75,1.5435,605.35
1.480,3573.29,70,1.2831,14.07
7.373,5786.49,52,1.9515,128.40
11.877,19831.77,60,1.7586,736.88
2.360,5171.63,55,1.2355,24.58
12.990,7949.05,60,1.7837,327.66
1.174,8590.94,76,0.7950,18.04
2.832,19935.53,28,1.7725,83.00
10.994,6103.00,79,0.7220,113.50
16.766,13617.24,67,0.8405,381.27
14.908,17077.39,3,1.8328,41.51
11.861,13243.62,4,1.9622,36.56
16.737,16588.91,34,0.5933,166.09
2.052,18505.54,81,1.5781,143.91
5.306,10187.35,34,1.1364,61.91
11.956,8341.41,12,1.5797,56.06
11.026,2234.05,27,1.7275,34.07
15.030,1177.87,48,1.0041,25.30
2.117,8726.51,30,0.9965,16.38
13.747,2286.95,47,1.9222,84.23
2.611,6745.92,73,0.7195,27.42
12.230,294.12,17,1.0432,1.89
4.295,7010.99,66,0.8453,49.79
13.551,2732.62,14,0.6046,9.29
9.196,12791.09,47,1.8282,299.70
18.447,5118.10,11,1.8728,57.67
9.472,18385.94,3,0.9968,15.45
7.528,11810.97,16,1.6894,71.26
14.456,7590.48,55,1.9334,346.00
4.129,14487.60,79,1.3260,185.80
17.548,4934.17,1,1.2406,3.19
3.913,9681.60,47,0.8314,43.90
13.045,1171.03,2,1.4846,1.35
9.920,11531.67,61,1.8063,373.71
5.631,13556.07,56,1.0344,131.07
8.503,18536.77,62,1.6544,479.36
1.700,19125.34,66,1.1693,74.29
15.056,1633.11,37,1.2946,34.92
9.378,16257.61,5,0.7912,17.89
12.552,11374.11,29,1.1459,140.67
16.221,14550.39,78,0.6151,335.83
14.072,10155.05,9,0.8953,34.15
11.870,17643.32,62,1.7061,656.98
9.761,12543.75,76,0.5599,154.51
13.950,464.80,3,1.2419,0.72
7.717,780.95,40,0.5230,3.74
12.582,5167.34,41,1.1711,92.58
14.575,5810.41,2,1.3581,6.82
8.064,18867.57,84,1.4252,540.12
11.339,6829.31,54,1.2354,153.18
1.892,14365.59,20,1.6605,26.75
5.451,14479.51,2,0.8549,4.00
19.311,4370.70,50,1.6893,211.40
6.953,11819.25,50,0.7666,93.37
2.455,10462.79,89,1.9335,130.97
4.222,8851.39,49,0.8462,45.93
4.083,19942.66,30,1.3775,99.74
18.905,13369.14,3,0.7718,17.35
10.534,15856.22,53,1.9291,506.47
1.633,2838.56,83,1.5579,17.76
2.141,18518.73,58,1.0403,70.88
5.010,8919.81,88,1.7648,205.74
7.743,12363.10,69,1.2971,254.05
11.675,13143.49,6,0.8277,22.60
6.677,19587.62,59,0.8989,205.68
17.337,12052.73,30,0.7746,143.98
3.942,9638.13,80,0.5571,50.22
18.412,3034.88,10,1.7189,28.48
6.710,8992.45,59,1.8538,195.69
18.065,907.76,35,0.8852,15.07
19.644,19890.73,4,1.0211,47.32
5.817,1880.44,66,1.0279,22.00
8.876,993.38,77,0.9384,18.89
15.553,4823.55,1,1.3408,2.98
7.687,19668.02,51,1.3074,298.97
3.604,5061.96,40,1.1958,25.87
12.727,10922.45,61,1.2378,311.22
15.103,7582.32,29,1.3280,130.77
4.674,12339.00,22,1.0157,38.20
8.497,2875.95,48,1.3738,47.77
7.118,16722.43,81,0.5990,171.27
19.044,19255.48,69,1.5489,1162.19
14.597,13117.82,25,0.8753,124.26
1.780,8805.00,82,0.6700,25.50
15.449,16764.84,40,1.5864,487.36
8.074,10652.20,53,1.0175,137.55
11.278,11427.46,36,1.7633,242.56
5.147,10494.38,6,1.4620,14.05
3.577,292.59,29,0.5249,0.47
19.087,7772.13,62,0.9613,262.20
17.589,2696.79,42,1.1483,67.83
4.723,8219.23,38,1.6816,73.51
6.020,7833.23,43,1.2372,74.39
18.205,16519.00,77,0.8191,562.44
19.178,18706.27,39,1.5552,645.29
17.646,11907.27,38,1.2273,290.59
1.974,11198.55,76,0.6336,31.52
19.633,1523.92,46,0.8947,36.51
13.518,15966.56,87,1.9370,1078.55
8.714,4678.81,4,1.4104,6.82
4.846,17724.82,34,1.5874,137.42
12.999,10707.56,84,1.5805,547.99
16.666,2640.37,75,1.7289,169.22
10.534,19570.41,29,1.5013,266.19
3.696,15641.21,86,0.6685,98.51
5.568,5567.70,55,0.8898,44.98
16.511,11675.85,14,1.3760,110.13
9.082,7835.16,64,1.9543,263.94
17.047,15921.20,45,1.0201,369.47
13.566,6835.09,13,1.7755,63.46
18.956,8041.48,73,1.1868,391.63
1.828,15964.31,54,1.5085,70.39
17.197,3032.65,87,0.8230,110.74
13.894,13262.18,44,0.6775,162.88
19.164,6454.36,14,1.2250,62.91
8.712,10426.39,74,1.1361,226.40
17.373,5760.35,39,1.8215,210.81
7.808,15152.58,37,1.3510,175.38
13.767,11990.50,9,1.4925,65.75
15.255,18106.34,82,0.7550,507.10
6.924,6732.34,40,0.5211,28.80
14.646,5969.16,23,0.7061,42.10
4.872,17129.34,61,1.7364,262.01
13.156,55.3100000000001,68,1.0923,1.60
10.563,3327.52,13,1.4079,19.07
10.040,3992.10,6,0.9041,6.45
12.360,2934.69,25,1.0474,28.17
5.139,4725.69,74,1.5220,81.07
12.188,16485.02,37,0.7055,155.54
18.261,11449.31,12,0.9233,68.70
13.940,14910.66,72,1.6698,741.09
12.164,6243.88,52,1.9581,229.32
6.828,16854.13,28,1.2618,120.54
7.818,7358.58,15,1.4197,36.32
19.136,12000.52,75,1.3514,690.20
14.632,13646.00,2,1.3575,16.08
6.927,6005.89,9,1.4941,16.58
2.016,19695.21,54,0.9555,60.72
12.908,12484.13,63,1.8355,552.58
5.356,7725.08,41,1.5085,75.88
12.759,8314.20,57,0.5626,100.87
18.031,17075.89,7,1.9345,123.65
15.539,1844.57,35,0.9816,29.20
12.227,19830.48,73,1.5122,793.61
19.209,1791.32,14,1.1751,16.79
1.980,17899.89,16,0.5810,9.76
2.978,6972.09,34,0.7401,15.48
3.316,12419.49,50,1.3068,79.76
19.118,17417.77,63,0.6073,377.79
14.796,4180.58,72,1.9435,256.66
9.115,8107.24,21,0.5658,26.04
9.788,12629.77,80,0.6962,204.15
9.551,16435.04,41,1.3027,248.58
15.690,8450.49,67,1.2786,336.81
8.963,10061.76,69,1.8519,341.69
12.567,11858.98,78,1.3685,471.79
13.249,1144.90,53,0.7942,18.93
1.855,7367.87,54,0.5114,11.19
19.043,2276.33,73,1.8868,177.07
9.313,12551.75,35,1.6079,195.06
10.411,15725.19,10,0.6790,32.96
12.199,9376.74,87,1.8130,535.06
8.654,18257.56,54,1.4677,371.23
9.064,355.32,20,0.7599,1.45
13.701,19312.50,83,1.1557,752.61
14.607,13353.51,64,0.8354,309.22
11.079,2439.55,75,1.9670,118.24
8.458,14845.95,12,1.8693,83.53
18.187,17829.14,26,0.9960,249.00
9.689,16810.19,52,0.9882,248.17
3.748,11747.90,68,1.3302,118.02
1.929,8717.37,45,0.9788,21.95
4.059,17585.09,54,1.9506,222.97
10.565,17323.46,89,1.5504,748.85
14.432,191.39,61,0.9010,4.50
15.309,5591.54,68,0.5530,95.46
2.746,13788.30,1,1.7913,2.01
10.283,1793.73,24,0.6842,8.98
3.023,7970.98,76,1.7894,97.16
16.174,9655.83,40,0.5823,107.88
11.747,16415.00,89,0.7868,400.41
10.662,18118.82,2,1.9587,22.44
10.793,9734.47,72,1.4742,330.62
1.194,16082.96,45,0.7019,17.98
7.598,10741.63,55,1.6978,225.95
11.851,5298.37,42,1.7148,134.09
18.173,2640.21,10,0.6050,8.61
14.535,15063.22,79,1.2151,623.29
10.845,1188.30,37,0.8535,12.07
15.456,17551.39,51,0.7620,312.62
16.499,92.45,32,0.9545,1.38
19.261,1765.65,10,1.9930,20.10
6.727,8897.21,25,0.9132,40.53
7.454,921.02,14,1.3629,3.89
13.463,13224.93,44,0.9809,227.87
12.376,6399.53,85,1.3144,262.37
4.710,13550.25,25,1.5450,73.09
