principal,rate,years,net
6156.91,5.89,6,8014.14
15110.27,3.32,10,19407.36
41762.31,7.07,1,43936.16
35920.41,5.79,6,46545.01
49617.76,6.81,5,63870.10
15598.32,3.15,10,19774.19
42762.04,3.27,8,52004.98
29797.26,3.16,2,31205.67
15993.65,2.79,1,16322.18
8945.18,5.47,9,13070.84
9907.26,7.79,4,12459.79
34901.87,3.26,7,41371.50
7552.29,5.46,6,9641.37
37837.31,5.57,9,55353.91
36256.67,7.20,2,40238.99
38048.00,1.11,9,40974.00
37350.57,1.37,1,37727.31
34763.73,7.94,1,36795.96
38956.36,5.33,6,49441.36
5844.46,7.04,10,10116.11
38341.03,6.11,5,48085.09
36984.65,7.72,8,59119.52
15141.65,6.85,10,25618.00
8679.58,2.30,6,9613.74
7772.80,5.07,4,9024.65
5111.39,3.54,6,5984.88
26269.67,7.76,4,33008.79
32096.02,5.52,4,37761.81
43345.38,3.13,2,45374.41
10285.73,3.79,7,12580.30
36210.41,7.46,5,47753.09
21814.73,2.28,5,23731.11
23451.45,3.41,1,24040.22
10852.33,8.00,1,11491.53
29058.45,6.32,3,33376.56
9027.85,7.36,8,14112.49
28029.38,6.94,5,36255.63
6285.76,7.10,4,7746.80
25915.73,7.74,7,38988.72
26275.95,2.70,3,27915.70
25411.23,3.55,3,27475.30
12957.84,3.29,8,15777.80
41057.67,4.79,1,42505.62
49359.93,4.48,7,62407.89
4983.53,4.78,4,5736.99
27332.49,5.87,1,28513.74
42575.18,4.70,9,58620.87
7398.30,1.66,3,7674.08
5487.90,5.50,2,5944.57
32198.80,3.69,4,35965.38
14096.92,3.60,9,17986.87
31472.69,5.07,8,42719.20
16068.72,6.10,6,21115.26
46081.46,5.25,4,53787.21
24250.90,7.04,7,35142.07
37997.34,6.72,2,41883.59
1537.09,3.19,6,1771.72
8031.71,1.33,3,8270.81
41976.58,7.18,8,64891.16
33654.03,7.59,4,42234.47
36546.54,6.06,6,47937.62
38040.54,3.43,1,39001.19
44372.65,2.79,3,47184.08
40050.21,2.90,10,49808.22
20171.74,2.27,1,20508.87
34821.91,7.56,9,58585.20
4373.30,3.17,6,5036.35
12100.81,6.97,4,14856.67
12850.25,6.81,7,18393.71
7274.87,2.51,8,8471.70
22802.62,5.95,6,29761.57
46370.22,6.70,4,56481.05
4356.19,2.85,6,4945.22
23062.51,6.63,3,26668.66
43822.88,4.29,2,46650.55
44737.55,6.07,3,51107.00
21462.29,3.40,4,23723.42
30616.10,3.35,10,39413.62
28663.15,2.27,6,31705.54
12158.64,6.32,5,15428.23
12995.40,5.48,6,16605.12
23700.51,5.10,1,24590.44
39558.31,6.21,5,49796.67
37470.92,7.37,6,52151.49
3942.18,7.85,6,5607.29
26214.46,3.31,1,26853.30
4991.23,6.28,4,6004.99
23195.51,3.13,2,24281.31
31305.07,5.98,10,49455.01
9049.61,6.73,1,9506.39
17984.31,2.94,6,20498.57
35054.86,2.27,4,37479.35
20872.20,7.25,3,24462.74
9022.62,5.71,4,10674.83
20508.80,7.04,1,21571.81
30130.54,1.29,6,31903.90
4422.14,2.76,2,4604.34
40602.56,2.94,9,49509.34
25496.29,1.36,5,26807.96
40052.42,1.21,10,43891.62
20149.03,2.71,9,24185.26
12684.71,5.23,6,16026.29
49054.34,2.90,8,58334.92
38659.19,4.38,10,53893.29
8056.23,2.10,10,9426.37
49320.74,7.28,7,72394.65
5358.13,4.58,2,5727.76
19130.06,5.61,7,25684.00
37269.25,7.75,4,46816.43
6048.96,6.97,7,8782.93
13108.53,3.36,6,15225.15
5774.94,4.73,6,7133.61
26698.91,3.18,1,27324.01
29287.65,5.48,4,34417.19
26037.19,1.07,8,27740.92
5541.06,5.38,1,5760.54
32031.42,6.75,5,41140.24
36412.04,3.89,7,44621.29
45202.00,3.82,1,46473.30
33679.66,7.40,4,42028.18
4073.13,3.12,2,4263.18
9312.17,1.37,6,9895.40
19322.11,4.18,7,24044.51
48309.64,5.85,1,50390.36
29504.99,7.70,2,32979.13
6875.92,7.29,10,12045.24
1576.47,4.76,9,2179.68
30495.95,7.97,1,32285.43
11528.01,5.42,3,12984.22
10395.74,3.80,7,12721.68
13852.19,1.00,4,14266.29
48202.88,5.29,7,63624.11
26658.52,4.36,7,33491.80
14133.78,6.53,5,18004.99
11435.54,2.45,1,11641.82
4751.97,5.56,2,5151.83
44381.91,6.73,5,56960.44
25284.23,7.35,9,41913.39
16020.58,5.88,4,19049.22
15286.89,1.00,5,15871.72
46221.19,3.63,2,48736.65
6056.77,6.83,3,7034.30
45297.04,1.21,6,47792.68
46134.61,1.64,10,52134.75
1548.50,4.66,9,2126.18
13379.47,6.23,1,13993.16
44282.96,2.61,7,50726.81
32906.22,5.78,1,34306.55
35459.33,6.17,2,38780.31
8635.11,1.11,3,8853.17
28448.95,6.27,7,39563.62
25640.62,2.68,4,27747.15
1110.89,5.62,1,1156.85
17143.03,3.31,9,21441.24
13782.48,7.07,1,14499.90
8048.28,7.14,5,10488.13
18527.00,1.65,5,19690.10
9366.26,4.25,8,12090.90
6269.05,1.34,10,6926.20
2213.82,6.70,7,3167.75
1868.98,2.81,3,1988.27
46556.34,6.60,2,51230.23
24890.42,4.87,3,27700.30
15111.15,4.12,7,18744.74
14235.64,2.34,5,15520.66
28037.32,6.39,7,39241.76
41608.64,3.81,9,53864.83
24819.22,7.59,8,39354.75
26893.05,1.21,1,27132.63
30618.18,3.78,3,33321.94
34536.47,5.16,7,45271.39
40859.94,5.96,9,61429.28
5213.40,6.49,4,6311.10
21132.03,5.48,4,24833.17
6019.98,2.24,8,6879.38
36026.54,5.44,9,52228.42
31068.37,3.74,1,31923.86
30619.15,6.49,7,43084.83
28961.03,4.88,7,37402.25
2054.39,6.89,8,3139.27
5057.51,2.41,10,6058.74
29624.23,4.19,1,30538.11
33769.73,1.80,7,37076.80
44808.99,4.93,2,48142.03
17199.78,4.41,2,18341.31
7834.22,1.50,9,8661.29
44785.32,1.46,5,47263.68
27983.21,1.66,5,29750.96
7619.04,2.23,1,7744.13
16647.81,3.72,9,21507.22
4441.28,6.33,9,6852.53
5971.83,6.75,6,8081.46
14758.46,6.77,4,18013.47
2920.87,3.57,10,3824.44
35185.69,5.25,7,46343.69
35953.83,3.13,10,45509.20
14907.63,6.08,3,17033.79
8322.29,3.01,10,10437.57
19879.77,6.15,1,20779.92
47871.76,3.15,4,52613.93
37991.12,7.81,10,69353.37
44206.00,2.60,8,51624.85
20506.37,6.73,9,32541.23
39485.72,1.82,3,41102.09
31171.18,4.43,8,40683.82
16771.91,1.74,10,19096.80
39988.08,2.05,1,40591.63
4819.19,6.86,6,6554.18
10760.72,4.02,3,11755.11
28769.39,4.81,4,33230.05
14912.42,2.14,2,15387.36
29824.32,3.03,2,31175.14
13906.43,4.74,3,15432.46
10690.18,3.46,8,13151.67
39161.78,2.67,8,45927.78
10207.37,1.71,8,11299.13
9847.11,6.36,6,13092.70
35885.06,5.24,6,45358.85
30325.07,1.35,6,32195.68
43612.91,4.39,8,57029.40
3902.77,2.60,3,4132.77
12237.05,2.07,3,12808.20
26365.48,7.42,6,36778.30
20714.55,7.80,4,26059.13
29956.84,1.29,10,32973.01
28749.25,6.93,3,33461.79
7048.17,1.85,6,7651.48
48697.07,7.56,9,81929.10
30282.37,5.85,8,43122.16
30452.34,7.54,2,34026.34
39261.02,7.40,7,58000.04
6103.79,4.92,4,7055.63
47893.65,4.01,1,49307.65
28403.49,3.27,7,33686.30
2467.63,5.03,8,3341.21
37612.89,4.06,8,47994.75
18844.12,7.43,7,27883.05
48851.64,3.74,2,51592.29
13395.88,1.06,4,13820.76
41914.10,4.20,6,50715.72
7970.34,4.13,3,8727.85
15470.81,1.01,9,16549.03
18030.10,6.19,9,27547.10
6031.31,3.72,8,7538.29
8980.94,3.67,6,10577.26
26045.23,3.85,6,30923.73
20090.20,7.77,9,34304.96
17162.63,7.31,8,26745.96
6500.54,6.59,10,10774.75
23481.55,4.86,3,26176.07
47191.27,2.46,2,48921.72
29236.60,7.60,2,32632.80
25966.01,2.48,1,26440.13
13638.20,7.64,10,24563.25
2273.94,7.62,7,3399.09
14229.51,3.40,2,14954.02
17759.03,3.72,8,22196.30
12005.75,5.84,3,13646.59
36590.98,4.81,5,43724.07
2940.83,4.87,2,3160.89
23913.94,2.41,10,28648.17
41396.72,1.07,5,43062.57
16016.05,4.75,3,17777.46
7188.36,3.73,1,7385.77
11742.75,4.48,6,14343.05
43967.52,6.54,3,50743.15
10323.39,3.07,8,12403.47
24223.33,7.76,4,30437.49
18564.46,5.59,4,21886.58
44256.40,1.76,2,45435.05
35097.45,5.16,7,46006.74
47635.66,7.83,8,76666.31
15570.94,6.08,10,24792.78
22790.93,2.10,4,24245.46
26369.82,1.99,6,28806.37
27081.04,4.55,2,28936.71
1332.06,3.18,6,1534.71
9073.27,7.28,4,11241.46
38785.37,7.97,7,59074.07
33168.77,6.44,4,40223.02
21857.27,5.46,7,29112.10
11777.93,4.61,5,13969.69
31217.60,2.26,1,31737.04
32925.56,4.83,8,44038.50
49024.14,2.88,6,55727.88
7860.90,7.18,8,12152.08
21615.46,4.14,9,28628.12
35952.78,6.74,10,60301.98
49566.86,6.48,7,69709.32
34445.78,2.33,4,36939.00
17173.19,1.16,3,17618.31
30046.37,2.36,5,32782.89
27949.10,1.83,1,28325.67
5167.13,1.63,5,5487.46
43590.93,2.96,4,47562.90
46527.26,3.40,6,54137.02
44234.21,6.91,7,63655.84
19260.38,1.83,5,20606.26
11235.67,3.21,2,11775.27
22902.57,4.83,10,33255.33
46317.24,6.54,3,53454.97
23423.04,1.91,4,24778.81
27601.73,1.16,6,29057.78
35103.98,1.88,4,37103.04
49693.99,1.40,1,50206.21
38561.30,4.12,9,51001.02
20931.21,6.14,1,21877.42
33539.39,5.66,3,37974.13
37930.39,6.51,1,39748.39
1778.03,2.33,5,1940.79
41046.01,7.31,8,63965.44
47100.49,1.35,8,51027.50
21666.88,3.00,2,22638.37
2121.07,5.40,3,2387.96
1354.62,1.58,9,1505.74
23685.51,4.30,2,25217.46
19542.60,1.03,9,20932.68
12295.09,1.98,6,13425.15
17775.38,3.84,8,22379.64
15610.68,7.78,8,25222.73
13042.68,6.46,6,17420.13
14572.07,5.03,10,21369.28
18478.05,4.05,10,25108.54
22334.96,5.68,8,31473.93
12468.72,2.88,3,13284.94
14120.01,6.10,7,19459.20
28225.14,2.72,10,34622.00
12748.28,3.71,9,16389.91
2924.08,5.13,9,4148.40
23853.55,7.69,3,28306.34
46595.42,4.61,2,49831.32
45862.28,3.56,1,47064.36
15698.22,7.48,7,23290.43
3012.70,1.66,1,3049.52
49340.21,6.54,1,51715.98
39767.45,6.51,7,56017.41
31649.49,7.17,3,37029.70
15856.69,1.56,1,16038.81
31918.49,7.01,2,35328.67
5588.73,2.25,3,5878.07
14013.06,1.22,5,14657.95
19396.45,6.85,10,32816.65
17059.27,7.92,2,19127.54
29889.32,5.16,6,37644.13
42401.28,4.93,9,59322.81
17043.97,3.75,9,21973.23
16968.34,5.21,4,19782.50
32934.25,3.23,2,34525.95
28078.06,2.72,7,32350.23
21049.98,4.24,9,28204.03
32144.53,1.32,4,33419.08
14623.85,4.28,5,17133.80
39252.03,2.02,1,39835.80
16688.33,6.59,6,22420.80
18036.57,2.62,5,19869.75
14509.73,2.13,4,15449.40
32609.85,6.73,7,46478.19
26921.88,3.11,2,28173.92
24727.94,6.11,9,37569.03
39822.39,3.32,10,51358.68
5168.38,3.65,6,6081.57
33876.46,6.88,3,39386.69
29340.32,4.37,8,38154.05
15119.44,6.34,2,16575.69
39184.69,2.29,3,41212.40
1019.66,4.92,3,1136.01
12049.16,2.11,9,13883.21
18349.97,7.47,2,20443.78
5652.73,6.90,8,8588.40
19746.63,6.53,7,27996.57
30228.36,4.00,2,32044.42
19789.55,4.77,1,20484.54
8977.88,3.69,5,10290.81
25265.35,6.64,5,32317.52
16295.25,5.41,8,22584.81
28031.88,4.85,5,33546.30
46982.46,5.12,4,54629.53
36044.25,4.58,2,38530.77
45763.34,5.56,5,56231.20
26784.46,5.05,6,33693.42
3419.61,3.91,3,3726.63
10459.28,4.30,4,11871.69
21433.59,6.28,10,34668.98
29821.82,2.43,10,35780.09
4852.01,4.57,3,5364.49
49904.76,3.57,9,63544.12
34539.98,1.60,10,38914.61
19987.32,4.07,6,23966.99
29828.59,6.26,10,48172.03
4601.31,1.02,7,4855.38
24763.27,1.07,2,25155.51
12510.67,6.98,5,16206.49
10169.35,1.43,5,10720.21
5366.72,7.22,8,8316.93
42884.93,1.53,4,44862.06
17142.99,1.48,6,18306.07
24545.84,4.81,9,34056.09
19990.39,4.28,6,24198.20
42288.39,1.35,10,46756.36
12195.48,2.31,10,14542.07
