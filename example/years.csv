year,loss
1,20963.38
2,4233.06
3,
4,
5,22956.84
5,19894.79
5,17031.40
5,440699.88
5,10534.04
5,10901.71
5,64920.34
5,89519.92
5,156112.13
6,
7,43387.97
8,26511.57
8,927.24
9,63540.04
9,72881.24
9,2891.30
9,30309.34
10,30596.85
10,948.89
10,18002.63
10,65687.88
10,61450.66
11,
12,
13,41445.56
13,168236.32
13,10238.07
14,
15,5095.84
15,24859.11
15,691.50
15,67750.12
15,16726.12
16,273739.40
16,109373.86
17,33396.71
17,9416.87
17,27302.30
18,88560.14
18,7491.33
19,1848.27
19,19555.95
20,
21,
22,103013.10
22,27537.71
22,2918.17
22,9756.33
23,17386.26
23,26150.45
23,3374.50
23,8841.91
24,169461.77
25,6169.14
25,5140.20
25,22944.93
26,39324.51
26,14329.13
26,114605.01
27,15111.78
28,
29,62177.77
29,12846.38
30,5388.57
30,48567.30
30,2886.35
31,4167.14
31,2546.11
32,76506.68
32,23175.69
32,3592.75
32,20361.07
33,
34,1632.13
34,97.96
35,18189.65
35,2328.11
36,28446.58
36,40130.74
37,6392.81
37,52355.89
37,33843.47
37,158551.69
37,1283.97
38,1579.92
38,9816.10
38,91780.33
38,48151.50
39,21214.95
39,20405.59
39,26454.79
40,12982.19
40,8401.19
40,21403.83
41,58112.34
41,7547.98
41,20618.07
42,59442.35
42,1075066.26
42,1762.71
42,545453.12
42,411333.00
42,8073.92
43,53157.97
43,38830.66
44,70703.88
44,46825.54
45,26119.65
45,58528.98
45,3598.06
45,3484.13
46,30032.76
46,3820.55
47,1146.01
47,39946.20
47,13921.95
47,53648.06
47,60720.24
47,27211.07
48,7603.12
48,9090.95
48,33476.20
48,2895.70
48,30411.48
48,83693.80
48,6646.10
48,4016.15
49,34758.27
49,18541.41
49,3909.87
49,82682.68
49,5297.62
50,7125.22
50,14691.11
51,40249.85
51,44042.28
51,2087.13
52,
53,140904.00
53,63517.68
53,8886.41
53,6984.75
53,11367.82
53,12666.89
54,
55,21834.34
55,4161820.72
55,155543.54
56,
57,
58,25427.54
58,13041.40
58,19217.43
58,149177.55
59,24805.16
59,79983.09
59,15557.12
60,3659.67
60,1086.15
60,48736.05
60,2321.19
60,234322.31
61,8098.12
61,9862.14
62,106323.74
62,373005.14
62,18781.95
62,73363.82
63,34527.73
64,
65,22208.92
65,2302.64
65,2539.37
65,3064.91
65,100191.70
65,1670.82
65,1404.89
66,9628.01
66,3929.37
67,6459.62
67,4017.88
67,17807.47
67,2614.57
68,36174.38
68,1021.52
68,36485.09
69,4797.49
69,179836.32
69,4869.43
69,7037.21
70,21745.90
71,192333.36
71,26748.70
71,10065.46
71,31208.33
71,10267.17
71,28341.03
72,23151.69
72,60556.80
72,8297.89
72,4009.59
72,43533.97
73,
74,24788.61
75,3136.46
75,4205.98
75,55385.26
75,69257.65
75,18047.95
75,9878.95
75,3272.10
75,4652.42
76,32928.49
76,10656.52
76,159595.77
77,
78,97004.86
78,56678.43
78,5558.09
78,15009.28
78,14918.09
78,59509.55
79,107397.29
79,56557.97
79,90565.73
80,80147.29
80,7937.83
80,92132.32
80,18700.82
80,221140.15
81,
82,2308.84
83,38373.78
83,17011.71
83,6889.82
84,241034.62
84,7109.35
84,3835.11
84,14238.51
84,21716.42
85,7806.67
85,23323.38
85,1991.11
85,58863.08
86,94572.82
86,21956.57
87,2055.58
87,5666.65
88,75811.35
88,66783.87
88,19568.54
88,16148.37
88,245803.83
88,34603.66
88,8812.47
89,25815.69
89,55768.90
89,9173.66
90,1835.04
90,3515.25
90,4146.18
90,7840.68
90,44719.42
91,11550.78
91,2564.49
92,134829.72
92,3248.85
92,4695.85
93,7936.26
93,67009.14
93,14247.76
93,44291.87
93,6335.19
94,4057.21
94,3037.53
94,14253.51
94,89941.59
95,120096.44
95,6125.62
95,2608.48
95,13221.28
95,70077.88
95,8569.38
95,49854.79
95,120782.17
95,1757.93
95,71665.75
95,29353.95
95,14524.44
96,9938.30
97,2154.17
97,66066.61
97,12652.66
97,2832.33
97,1905.06
98,2959.14
98,4133.52
98,8417.98
98,48677.92
98,13291.27
99,
100,6292.13
100,2085.33
100,24154.21
100,5070.71
100,48227.33
101,10121.56
102,1820.68
102,18826.62
103,7423.69
103,3422.02
104,3048.74
104,80283.76
105,
106,7270.37
107,27163.62
107,85772.86
108,882.43
108,11133.99
108,323.02
108,37920.21
108,3625.30
108,4413.04
108,18546.60
108,1567.41
109,7618.28
110,19235.89
110,24457.37
110,31536.71
110,4919.50
111,11497.43
111,3887.86
112,8036.13
112,41185.44
112,4349.51
112,7044.24
112,29191.40
112,376006.85
112,5114.46
112,147789.72
113,180875.94
113,7375.67
113,11632.68
113,97546.19
113,3934.95
114,13646.48
114,157960.17
114,2872.55
114,137.29
114,5654.53
114,38807.98
114,3081.05
114,115425.46
114,5380.47
115,255640.29
115,20533.93
115,50171.56
116,14075.79
116,787821.98
116,3491.26
116,3013.22
116,175711.37
116,61015.93
117,2636869.34
118,
119,6488.82
119,30105.45
120,98482.93
120,4627.74
120,958.97
121,
122,2433.08
123,17990.50
123,31425.41
123,137622.21
123,11632.03
123,14976.96
123,36554.80
123,84154.80
123,15791.02
123,120171.29
123,40450.16
123,26762.23
123,79916.57
124,2711.05
124,7043.32
124,110120.77
124,96800.29
124,6288.53
125,194005.55
125,22824.83
125,11159.94
126,17529.46
126,17384.15
127,173784.44
128,2337.35
129,5847.37
130,
131,
132,2971.22
132,2836.08
132,24455.67
133,24523.42
133,2113.48
134,9665.99
134,22288.92
134,178324.39
134,163111.91
134,483335.54
135,242086.70
135,2521.75
135,4372.91
135,8176.97
136,117409.02
136,2573.96
137,17368.31
137,23477.72
137,14143.85
138,72696.07
138,2207.43
139,7491.19
139,23738.53
139,8073.81
139,78311.83
139,98892.45
140,74030.86
141,134011.32
142,75917.50
143,53011.56
143,156279.18
143,5363.96
143,36350.66
143,18475.87
143,14902.31
143,18870.91
144,5933.60
144,5041.23
144,33068.17
145,1369.98
145,4396.82
146,9993.53
147,147485.11
147,19040.85
147,42183.46
147,684.29
148,
149,49071.08
149,52395.33
150,176098.18
150,45232.95
151,222993.03
151,30871.63
151,26113.26
151,10145.10
151,123231.39
151,53988.22
151,16330.14
151,20631.83
151,11804.42
151,1745.37
151,378.13
151,598691.72
151,96930.01
152,19864.12
152,50802.13
153,24073.95
153,8958.76
154,18639.35
155,56589.61
155,47934.87
155,13771.13
156,22125.39
156,46779.16
157,11121.53
157,34711.29
157,21616.59
157,68140.37
158,106777.77
158,8359.93
159,167388.37
159,61957.38
160,14183.39
160,708.48
160,982.04
160,177539.18
160,13549.58
160,4928.25
161,86996.38
161,8974.01
161,2397.92
161,193522.73
161,5172.46
162,15219.79
163,15078.62
163,6740.25
164,3832.70
164,32884.32
164,16458.99
164,9359.46
164,227764.56
164,12330.95
164,17018.00
164,83690.99
165,105021.15
165,7922.05
165,18118.16
165,21180.05
165,4712.13
166,6980.11
166,57696.43
166,172708.78
166,12820.51
167,7126.99
167,226377.03
168,1481.94
168,2689.61
168,542333.13
168,83482.92
168,1298.01
169,514001.08
169,41279.36
169,12393.45
169,55232.36
169,122733.10
170,93186.08
170,10773.79
170,22406.00
170,23835.16
170,47426.40
171,13579.59
171,5231.90
171,11306.63
171,95641.04
171,83237.77
172,2305.24
172,48333.86
172,149496.26
172,54609.69
172,16301.40
173,16477.70
173,12537.81
173,59155.65
173,69470.66
174,123479.49
174,28030.75
174,10214.68
174,144288.87
174,13411.05
174,79695.29
174,283064.32
174,16051.83
174,14661.98
175,15888.51
175,126843.52
176,
177,69603.69
177,12114.36
177,834.66
177,3591901.90
178,29362.19
178,1203.51
178,9838.92
179,3625.80
179,103823.60
179,29101.66
179,19627.25
180,15927.91
180,128366.99
180,41964.66
180,3558.57
180,380023.75
181,5133.90
181,8870.37
181,398679.46
181,5847.34
182,8204.91
182,137464.89
182,7736.86
182,28985.24
182,129823.06
182,15059.25
183,6348.74
183,1536.43
183,26261.60
183,137704.21
183,6105.43
183,85696.56
184,9435.45
184,3085.88
184,27850.32
184,16841.56
185,79064.64
186,11539.59
186,158871.44
186,9846.07
186,97157.77
187,4434.50
187,309770.21
187,21101.03
188,8822.25
188,1870.49
189,5106.56
189,23734.72
189,34934.10
189,33871.19
190,23714.94
191,50088.43
191,3641.88
192,26165.63
192,63006.20
193,7448.86
193,424916.67
193,34583.50
194,11956.25
194,2008.77
194,76527.46
194,19954.84
194,101237.92
194,8460.27
195,
196,6514.44
196,100630.15
196,201141.51
197,6894.30
197,23185.46
197,2304.53
198,29242.04
198,126853.26
198,4077.66
198,48103.62
198,3617.93
198,2195.86
199,7868.51
199,128422.21
199,4069.60
199,24250.97
200,6204.54
200,3270.13
200,10612.39
200,5053.74
201,14573.63
201,28853.10
201,2420.01
201,873.44
201,35989.68
202,13585.61
202,29331.65
203,74225.05
203,924.68
203,28120.09
203,396666.31
204,7147.19
204,21542.38
204,582.76
204,18567.10
204,18330.02
204,14914.70
204,34787.33
204,3952.54
204,62828.17
204,16165.53
205,18915.12
205,40459.05
206,11945.59
206,46000.38
206,8950.89
207,80854.72
208,31630.13
209,72531.40
209,24398.51
209,638.81
209,56368.33
209,9907.05
210,27502.48
210,76134.83
210,73790.25
210,205450.44
210,163590.17
210,37440.49
210,13696.21
211,88281.93
211,33077.59
211,11546.25
212,9477.69
212,6512.46
212,15093.28
212,129211.23
212,11249.99
212,141068.57
212,1884.96
212,29305.94
213,161.67
214,149546.30
214,41581.58
214,186039.73
214,2878.20
214,12399.19
214,123322.10
214,47974.33
214,51677.14
215,8081.58
216,22922.64
216,1371.07
216,41169.29
217,24566.86
217,83953.34
217,839269.00
217,86601.48
217,5955.64
217,158163.09
218,271784.92
219,45893.19
219,24536.39
219,2771.99
220,9210.27
220,11136.51
221,46329.59
221,5954.02
221,301628.40
221,7658.65
221,9610.70
221,57377.90
222,4701.45
222,7655.55
223,20489.85
224,80960.86
225,
226,40055.33
226,19214.49
226,10456.14
226,9223.13
226,18912.62
227,3751.80
227,20748.85
227,125744.69
227,16011.35
228,43025.21
229,
230,17859.80
231,55109.86
231,38374.80
231,230665.65
232,16334.16
232,33344.26
233,61916.29
233,5665.48
233,52467.48
234,4035.96
234,804.91
234,83729.87
234,14953.03
234,84875.57
235,7391.77
235,24137.84
236,210945.43
236,80299.86
236,44997.36
236,29671.71
236,88986.65
237,13905.72
238,242666.21
238,98240.78
239,86822.58
239,222195.22
239,293182.92
240,107652.09
240,7515.29
240,15099.36
241,
242,7080.48
242,3551.18
242,6744.17
242,21739.64
242,22007.53
243,74458.84
244,47525.65
244,32056.07
244,27490.44
244,253733.99
245,6804.94
245,30296.16
245,2030388.54
246,21423.33
246,19576.74
246,1501.18
247,110661.84
248,3466.74
248,12870.15
249,
250,9824.41
251,114480.70
251,128097.78
251,201451.19
252,511986.31
253,
254,31727.03
254,21957.89
254,8871.80
254,567.68
254,6492.53
254,27177.77
254,38796.85
254,4254.59
254,5424.68
254,15782.95
254,810.42
254,87960.90
254,34166.43
255,4983.36
255,3099.70
255,248310.19
256,56247.65
257,7452.46
257,93596.53
258,20293.27
259,112683.14
259,16885.67
259,118983.83
259,14967.23
260,177190.74
260,5706.77
260,175477.48
260,57422.20
260,6190.95
261,7471.07
261,26086.80
262,1598723.26
262,26751.97
262,35113.98
262,29358.88
263,7721.85
264,25499.76
264,320217.70
264,42453.88
264,2741.71
264,6364.12
265,23940.31
265,3339.31
265,5469.79
266,1736.35
266,40531.95
266,17426.35
266,7230.92
266,37759.98
266,89023.01
266,34904.59
266,8130.30
267,252907.32
267,14241.71
268,
269,29328.31
269,23753.55
269,95812.16
270,1009.32
270,3240.88
270,13645.79
270,17543.56
270,10033.40
271,28592.72
271,51596.95
272,6130.87
273,23993.98
273,2054.69
273,11710.44
274,15166.45
275,40594.94
275,3616.46
276,299902.93
277,18827.83
277,17769.88
277,4624.41
277,4761.64
277,3711.39
278,15632.30
278,30670.43
278,22938.16
279,35767.93
279,28047.81
279,949.46
280,7614.85
280,172894.43
281,7150.30
281,10646.24
281,18025.67
281,599.54
282,7945.27
282,23197.80
282,19375.54
283,29459.85
283,8531.52
284,
285,4448.99
286,31984.45
286,45699.74
286,38453.73
286,138879.52
286,61603.19
286,9436.06
286,35223.52
286,38678.48
287,9876.73
287,15627.93
287,84285.19
288,13269.76
288,1095.96
289,273695.67
289,58665.37
289,20192.04
289,10522.92
289,65293.06
290,78475.36
290,66886.08
290,5813.42
290,32848.08
290,183146.06
290,740.06
291,9463.01
291,1409.53
291,57374.10
291,305905.62
291,35961.83
291,101384.81
292,12865.65
292,14871.43
292,67291.75
293,619213.69
294,1201.85
294,3166.70
294,108.11
294,16546.66
294,11704.20
294,26436.31
294,3874.20
294,19142.27
294,33230.02
294,10537.41
294,10511.33
294,1408.16
295,14126.28
295,80604.36
295,52708.29
295,13469.24
295,94173.27
295,18543.36
295,39266.79
295,32725.29
296,1478.17
297,181314.04
297,254209.57
297,34175.90
297,12892.77
298,21450.11
298,1793.33
298,3655.77
298,301025.34
299,139727.13
299,34667.75
299,36381.01
299,20941.87
300,
301,3568.97
301,17543.49
302,13697.13
302,13917.57
302,50200.44
303,
304,29518.51
304,5195.17
304,4169.59
305,873.33
305,273001.88
305,10220.64
306,79806.33
306,210039.71
306,13421.24
306,127841.55
306,99669.46
307,1414.55
307,16172.91
307,7786.68
307,80285.62
307,12028.88
307,444547.01
307,3961.38
308,36549.61
308,1479.53
308,21752.62
308,8331.88
308,18571.31
308,40018.56
309,456501.53
309,50570.81
309,11942.67
310,113538.35
310,10679.77
310,81528.33
310,4848.25
311,5248.18
311,21802.10
311,88899.97
311,155343.27
312,84191.51
312,36621.32
312,13196.34
312,861.40
313,413360.93
313,4501.50
313,20908.27
314,16909.35
314,4473.31
314,5662.95
315,
316,5909.42
317,66133.12
317,5634.14
317,45436.14
318,2365.49
318,11674.97
318,4353.92
318,1945.62
318,18705.34
319,5356.32
319,153890.10
319,143745.23
319,41828.18
319,26500.97
319,106551.41
319,3820.91
319,3457.18
319,2610.63
319,8413.80
319,18191.94
320,7864.96
320,196159.07
320,7356.21
320,4845.31
320,173856.07
321,72424.25
321,10402.57
321,6167.74
322,146967.52
322,32430.72
322,316743.57
322,8766.35
322,909.47
323,31197.93
324,14173.59
324,1641762.68
324,1506.17
325,16623.32
325,24509.61
326,38241.10
326,28812.07
326,21790.16
326,6937.86
326,28049.47
326,109956.98
327,97905.33
327,96556.43
327,26669.57
327,8310.22
328,2995.51
328,4007.90
329,5948.36
330,9318.24
331,6436.53
332,173051.50
332,25107.99
332,60587.60
332,132173.52
333,24469.33
334,5284.59
334,12089.28
335,4046.90
335,35957.12
335,1481.60
335,23027.54
335,132470.91
336,1379.79
336,40092.81
336,268824.57
336,9025.93
336,49849.79
337,70734.46
337,14111.42
338,
339,12743.98
339,1805.67
339,37293.32
339,72380.07
339,19396.00
339,1572.93
339,4282.61
340,7171.92
340,4233.38
340,30188.08
340,18034.75
340,43256.35
340,9257.81
340,30297.18
340,331680.37
341,33712.16
341,3933.07
341,2852.18
341,60843.04
342,12999.79
343,
344,156813.51
344,43774.20
344,17772.74
345,113251.98
345,4046.27
345,4269.02
345,18320.67
345,3227.73
346,24243.62
346,6739.02
346,58336.51
346,1709.99
346,154101.14
346,10017.90
347,7730.96
348,27159.50
349,56171.93
349,6931.97
349,60678.10
349,65259.01
349,145149.18
350,116185.28
350,30123.91
351,399.72
352,1362.19
353,15634.98
353,46542.15
353,26929.34
354,5078.50
354,22197.30
354,20142.33
354,75123.47
355,49960.37
356,
357,
358,22119.11
358,1384.99
358,21410.00
358,19367.07
358,63640.74
358,1844.39
358,4056.43
359,
360,1809845.58
360,1860.77
360,6577.46
360,52189.20
360,161326.68
360,5029.75
360,24268.18
361,
362,114336.25
362,30214.66
362,41616.21
362,61390.95
362,56399.98
362,1625011.90
362,146951.84
363,5647.32
363,7971.18
363,71419.63
363,57596.41
364,82794.94
364,1527.44
364,12123.77
364,37041.36
365,476139.55
365,15994.52
366,6625.91
367,13842.17
367,1694.72
367,7270.65
367,155155.33
367,3797.20
367,9206.29
368,42284.73
368,17010.16
368,8142.74
368,14851.45
369,14348.12
369,17801.84
369,3032.40
369,497424.04
369,18222.07
370,77898.41
370,19917.14
370,20396.41
370,25203.28
371,8097.27
371,20933.55
371,28940.13
371,36501.23
371,5033.71
371,225629.88
371,716.31
372,60917.57
373,10050.85
373,155189.80
373,742.39
373,189560.79
374,55401.81
375,1845.88
375,12315.13
375,15229.55
376,293119.75
376,23022.76
377,10219.86
377,24012.83
377,46854.97
377,39342.54
377,36085.95
377,20542.58
377,26974.72
378,134425.09
378,31283.85
379,42669.50
379,50291.46
379,1119.53
379,30322.34
379,21965.10
379,155421.91
380,3305.27
381,1419.46
381,2967.07
381,2452.78
381,57135.76
381,24941.46
381,6754.32
382,
383,59489.15
383,57646.83
383,24102.90
383,41111.76
383,57897.49
384,12087.07
384,31465.71
384,108973.29
384,59223.78
384,21126.60
385,10041.21
385,22919.00
386,150972.13
387,7773.67
387,56633.93
388,10701.79
388,68814.69
388,10213.86
388,2947.27
388,105558.58
388,843.64
388,30590.67
389,25089.70
390,103841.30
390,9725.38
390,34264.03
391,16695.69
391,8604.59
391,488378.06
391,5852.20
391,10917.80
392,59968.33
392,2042.07
392,268924.97
393,494436.43
394,929.40
395,61692.58
395,63217.77
396,80055.72
397,15546.46
397,24084.96
397,16130.63
398,121648.12
399,1630.28
399,5850.78
399,3107.10
399,20262.73
400,9723.78
400,50175.26
401,25710.88
402,268639.29
402,53596.95
402,16733.93
403,70455.86
403,33606.85
403,41382.04
403,34398.13
404,14899.10
404,3689.04
404,1267.29
404,6519.90
405,10085.57
406,22012.04
406,7056.87
406,25455.31
406,234288.66
406,50694.40
406,11048.52
406,4269.31
406,1765.89
407,26918.09
407,37689.92
408,44317.04
408,15513.30
408,34432.69
409,72558.16
410,5599.34
410,16978.07
410,1578.38
411,2018.81
412,9148.23
412,39959.41
413,12376.35
413,1254.47
413,3712.25
413,15754.64
413,10418.17
413,5356.44
414,650.94
414,18429.17
414,1235.74
414,2067.38
414,79090.89
415,109343.53
416,60807.38
416,48900.89
416,16579.06
417,1383.67
418,455.56
418,134130.66
419,
420,37438.07
420,33052.85
420,13367.87
420,1173.61
420,74896.16
421,1116.19
422,46006.64
422,10933.30
423,75622.54
423,5168.22
423,15215.27
423,16227.88
423,5890.63
424,139495.32
424,17221.12
424,6665.95
424,13338.72
425,27173.67
425,35727.26
425,1051.97
425,8035.49
425,4046.06
425,172443.89
425,65784.93
425,7582.12
425,20642.13
425,20771.59
426,16189.55
426,56887.24
427,80200.60
428,119093.46
428,23871.25
428,13123.24
428,4685.60
429,58768.39
429,119184.19
429,7388.39
429,3979.47
429,99632.99
430,403024.06
430,12640.98
430,26427.54
430,24270.89
431,9071.05
431,7316.48
431,15650.28
432,17826.72
432,99813.70
433,2487.09
433,4476.05
433,6450.88
433,36668.31
433,11412.39
433,207518.69
433,122459.25
433,30009.83
433,2435.93
433,7783.36
433,55922.86
433,14382.38
433,14190.43
434,21538.96
435,199768.64
435,962.24
435,3666.15
436,
437,3539.25
437,28821.14
437,141228.85
438,
439,592927.72
439,354504.15
439,20341.49
439,14900.94
439,5710.44
439,9660.22
439,9709.09
439,25236.01
439,5326.54
440,35029.67
440,33322.31
440,18069.59
441,34355.72
441,397466.30
441,858790.42
441,5548.61
441,324171.45
441,22009.47
441,5762.92
442,4056.20
442,3690.01
442,209.20
443,
444,3426.69
445,40366.95
445,33943.79
446,21330.42
446,13136.97
446,72693.14
447,67971.14
448,38506.13
448,813.55
449,4753.89
449,58256.43
449,5411.60
449,53289.97
450,9290.51
451,1115.55
451,38182.87
452,49924.50
452,32440.78
452,26203.05
453,2230.18
453,33723.17
453,2375.29
454,19240.31
454,15739.47
454,144354.35
454,48950.98
455,6777.49
456,9793.95
456,34762.71
457,14394.73
457,44032.48
457,62071.21
457,23330.99
458,13585.99
458,56568.83
459,134131.18
459,6721.11
460,7203.90
460,394.30
460,160036.92
460,25107.53
460,3470.46
460,5358.90
460,4670.37
460,14965.66
461,29212.53
461,71679.99
461,41060.23
461,28530.30
462,27684.28
462,97380.80
462,86760.15
462,2642.24
463,35666.60
463,517229.74
463,30224.13
464,9292.62
464,30332.07
465,45209.05
465,24164.57
466,16536.74
466,69690.88
466,7492.27
466,19396.67
466,119344.48
466,52450.25
466,7772.03
467,
468,11187.00
468,8060.75
468,3027.88
469,692580.21
469,127703.12
470,47527.57
471,80350.45
472,1295.27
472,170011.00
472,114681.31
473,36567.93
474,43040.84
475,7661.97
475,16498.08
475,1889.76
476,11859.04
476,198576.67
477,601.31
477,7311.66
477,6970.89
478,11700.49
478,80307.56
478,9630.87
479,
480,
481,443.05
481,2473.66
481,84669.35
482,693202.60
482,5066.89
483,3377.45
483,201206.32
483,9033.97
483,11075.72
483,30936.08
483,9554.27
484,6897.20
485,79313.92
485,10411.16
486,14413.27
486,3725.47
486,5543.05
487,4688.37
488,7845.35
489,11615.39
490,58716.08
491,20173.07
492,61374.21
492,7799.38
492,45678.66
493,216635.91
493,13428.98
493,90071.37
493,4887.29
493,113808.77
494,10569.83
494,58522.20
494,148590.58
495,21191.73
495,84220.05
495,10933.66
495,10644.13
495,1768.99
495,5348.66
495,19499.33
495,10875.68
496,33162.99
497,108548.27
497,9793.96
497,58057.74
498,92861.55
498,9559.04
498,10227.57
498,8905.13
499,1433.02
499,429016.73
499,2703.54
500,2222.74
500,434921.85
500,2977.57
