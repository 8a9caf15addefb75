hour,inlet,outlet,flow
-24,850,791,1.25
-23,849,791,1.44
-22,852,791,1.62
-21,853,788,1.78
-20,850,789,1.90
-19,848,790,1.97
-18,850,791,2.00
-17,851,794,1.97
-16,852,787,1.90
-15,850,789,1.78
-14,849,793,1.62
-13,850,786,1.44
-12,851,789,1.25
-11,848,788,1.06
-10,849,790,0.88
-9,849,790,0.72
-8,854,788,0.60
-7,848,790,0.53
-6,852,789,0.50
-5,853,787,0.53
-4,848,790,0.60
-3,848,789,0.72
-2,851,791,0.88
-1,850,789,1.06
0,1269,791,1.25
1,2589,793,1.44
2,2408,795,1.62
3,1880,815,1.78
4,1449,861,1.90
5,1176,912,1.97
6,1019,953,2.00
7,936,961,1.97
8,894,943,1.90
9,873,918,1.78
10,861,888,1.62
11,855,869,1.44
12,853,852,1.25
13,854,838,1.06
14,854,825,0.88
15,850,817,0.72
16,852,818,0.60
17,853,813,0.53
18,846,814,0.50
19,847,806,0.53
20,850,808,0.60
21,849,805,0.72
22,846,805,0.88
23,850,800,1.06
24,851,798,1.25
25,850,795,1.44
26,850,798,1.62
27,852,798,1.78
28,850,801,1.90
29,851,805,1.97
30,849,809,2.00
31,852,817,1.97
32,850,831,1.90
33,852,835,1.78
34,850,840,1.62
35,852,850,1.44
36,850,860,1.25
37,852,865,1.06
38,850,875,0.88
39,851,873,0.72
40,852,880,0.60
41,850,884,0.53
42,850,890,0.50
43,850,889,0.53
44,852,891,0.60
45,852,896,0.72
46,852,899,0.88
47,851,903,1.06
48,849,912,1.25
49,851,923,1.44
50,854,923,1.62
51,848,935,1.78
52,851,936,1.90
53,851,941,1.97
54,848,943,2.00
55,849,952,1.97
56,851,947,1.90
57,855,944,1.78
58,850,942,1.62
59,851,939,1.44
60,853,935,1.25
61,851,933,1.06
62,848,928,0.88
63,850,922,0.72
64,850,925,0.60
65,850,923,0.53
66,851,920,0.50
67,851,916,0.53
68,852,915,0.60
69,851,913,0.72
70,849,909,0.88
71,853,905,1.06
72,848,903,1.25
73,851,897,1.44
74,848,889,1.62
75,852,881,1.78
76,851,877,1.90
77,850,865,1.97
78,854,861,2.00
79,850,852,1.97
80,848,846,1.90
81,850,839,1.78
82,850,838,1.62
83,851,831,1.44
84,852,830,1.25
85,852,823,1.06
86,846,824,0.88
87,850,820,0.72
88,851,819,0.60
89,849,822,0.53
90,847,819,0.50
91,852,820,0.53
92,851,816,0.60
93,848,814,0.72
94,846,812,0.88
95,850,811,1.06
96,849,812,1.25
97,847,808,1.44
98,849,806,1.62
99,850,808,1.78
100,848,804,1.90
101,853,800,1.97
102,849,796,2.00
103,848,801,1.97
104,846,797,1.90
105,849,799,1.78
106,851,792,1.62
107,849,794,1.44
108,850,791,1.25
109,849,792,1.06
110,851,793,0.88
111,850,791,0.72
112,852,791,0.60
113,848,791,0.53
114,849,792,0.50
115,846,795,0.53
116,851,795,0.60
117,849,793,0.72
118,850,792,0.88
119,854,790,1.06
120,851,788,1.25
121,851,791,1.44
122,848,790,1.62
123,846,789,1.78
124,850,785,1.90
125,852,793,1.97
126,849,788,2.00
127,847,788,1.97
128,849,795,1.90
129,848,792,1.78
130,852,788,1.62
131,849,792,1.44
132,849,793,1.25
133,854,790,1.06
134,848,791,0.88
135,851,789,0.72
136,850,790,0.60
137,851,792,0.53
138,849,788,0.50
139,847,794,0.53
140,849,789,0.60
141,855,792,0.72
142,854,790,0.88
143,849,789,1.06
144,851,791,1.25
145,851,795,1.44
146,853,788,1.62
147,851,791,1.78
148,849,795,1.90
149,852,793,1.97
150,849,788,2.00
151,852,790,1.97
152,849,790,1.90
153,850,790,1.78
154,850,791,1.62
155,856,792,1.44
156,849,794,1.25
157,849,787,1.06
158,847,786,0.88
159,852,788,0.72
160,847,789,0.60
161,850,788,0.53
162,849,790,0.50
163,851,788,0.53
164,851,791,0.60
165,851,789,0.72
166,848,792,0.88
167,851,789,1.06
168,848,791,1.25
169,854,791,1.44
170,855,791,1.62
171,851,791,1.78
172,852,787,1.90
173,850,793,1.97
174,847,790,2.00
175,851,793,1.97
176,853,790,1.90
177,854,788,1.78
178,847,793,1.62
179,851,788,1.44
180,852,792,1.25
