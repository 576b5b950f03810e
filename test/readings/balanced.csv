patch,L,a,b
1,100.0,0.0,0.0
2,95.4,0.0,0.0
3,90.9,0.0,0.0
4,86.3,0.0,0.0
5,81.7,0.0,0.0
6,77.2,0.0,0.0
7,72.6,0.0,0.0
8,68.0,0.0,0.0
9,63.4,0.0,0.0
10,58.8,1.0,-1.1
11,54.2,0.0,0.0
12,49.6,0.0,0.0
13,44.5,0.0,0.0
14,39.9,0.0,0.0
15,35.3,0.0,0.0
16,30.6,0.0,0.0
17,26.0,0.0,0.0
18,21.4,0.0,0.0
19,16.8,0.0,0.0
20,12.2,0.0,0.0
21,7.6,0.0,0.0
22,4.0,0.0,0.0
23,1.8,0.0,0.0
24,0.0,0.0,0.0
25,10.1,4.8,3.7
26,10.0,4.4,5.8
27,9.9,2.5,5.6
28,15.4,7.7,6.8
29,15.4,7.6,10.9
30,15.2,3.7,9.9
31,20.9,10.9,8.8
32,20.9,10.6,14.0
33,21.1,5.0,13.4
34,26.7,13.5,10.6
35,26.9,12.5,17.7
36,26.8,6.0,16.2
37,32.7,15.5,12.7
38,32.8,15.5,20.8
39,32.6,7.4,19.1
40,38.8,17.7,14.2
41,39.1,16.9,23.2
42,38.8,8.4,21.4
43,45.1,19.3,15.5
44,45.1,19.0,25.3
45,45.0,9.4,23.6
46,51.6,20.3,17.1
47,51.5,19.4,27.2
48,51.4,8.4,25.5
49,58.1,19.7,16.7
50,57.9,18.7,26.9
51,57.9,7.2,25.2
52,64.6,19.1,16.3
53,64.7,17.4,27.0
54,64.3,6.1,24.9
55,71.1,17.3,14.3
56,71.1,14.9,24.8
57,71.2,5.1,26.9
58,78.0,15.0,12.7
59,78.0,12.7,22.1
60,78.0,3.7,28.2
61,84.6,11.7,9.4
62,84.9,9.1,17.1
63,84.7,2.4,24.2
64,91.7,6.8,5.7
65,91.8,5.2,10.7
66,91.7,0.6,16.4
67,98.4,-10.2,46.9
68,97.7,-14.8,82.2
69,97.6,-15.8,93.4
70,77.5,48.1,-33.4
71,75.1,37.6,16.4
72,74.0,32.7,60.3
73,73.8,31.6,78.1
74,63.7,83.5,-54.8
75,60.3,74.6,-4.5
76,58.8,70.3,44.9
77,58.4,69.4,70.9
78,60.2,93.6,-60.5
79,56.4,85.5,-10.2
80,54.7,81.6,40.5
81,54.3,80.8,69.9
82,94.0,-30.2,-9.6
83,92.2,-44.5,37.5
84,91.5,-51.1,73.7
85,91.3,-52.5,85.5
86,67.7,17.7,-49.5
87,63.3,-8.9,45.2
88,63.0,-11.0,64.9
89,49.1,62.5,-79.2
90,43.8,46.5,-31.3
91,41.2,37.7,19.1
92,40.7,35.6,51.2
93,43.6,78.1,-88.3
94,37.0,65.0,-42.1
95,33.6,57.9,9.0
96,32.9,56.2,47.8
97,91.3,-46.8,-14.0
98,89.4,-64.1,33.2
99,88.6,-72.2,69.8
100,88.4,-74.0,81.8
101,62.9,-2.0,-57.5
102,59.4,-27.5,-8.5
103,57.8,-41.5,37.3
104,57.4,-44.9,57.9
105,40.5,48.1,-93.8
106,32.9,20.7,-49.3
107,28.0,-6.1,36.1
108,32.6,70.0,-106.9
109,21.3,51.1,-68.3
110,13.5,36.3,-23.4
111,11.2,31.3,17.8
112,90.7,-50.7,-15.0
113,88.8,-68.8,32.3
114,88.0,-77.4,68.9
115,87.8,-79.3,81.0
116,61.8,-7.2,-59.3
117,58.2,-35.2,-10.4
118,56.5,-51.3,35.4
119,56.2,-55.1,56.3
120,38.3,44.0,-97.5
121,29.9,11.1,-54.3
122,25.3,-19.6,-5.8
123,24.2,-30.7,31.1
124,29.6,68.3,-112.0
125,15.7,47.5,-77.9
126,3.2,19.9,-40.8
127,81.1,-9.7,46.4
128,80.6,-13.1,75.6
129,60.7,47.7,-32.7
130,58.2,37.8,17.5
131,57.3,34.2,57.7
132,49.9,76.3,-49.6
133,46.4,68.2,1.1
134,45.2,65.2,48.4
135,76.8,-29.2,-9.2
136,75.2,-43.5,37.6
137,74.6,-48.7,67.8
138,50.5,18.9,-49.6
139,45.9,-7.8,42.6
140,34.5,58.9,-75.4
141,28.1,43.4,-28.7
142,25.5,36.2,21.7
143,74.8,-41.8,-12.4
144,73.1,-58.8,34.4
145,72.5,-65.1,65.0
146,46.3,3.4,-56.4
147,42.4,-24.6,-7.4
148,41.0,-37.8,35.9
149,26.6,50.2,-88.7
150,16.5,23.4,-48.0
