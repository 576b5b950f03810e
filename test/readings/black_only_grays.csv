patch,L,a,b
1,100.0,0,0
2,96.1,0,0
3,92.3,0,0
4,88.5,0,0
5,84.8,0,0
6,81.1,0,0
7,77.4,0,0
8,73.8,0,0
9,70.2,0,0
10,66.6,0,0
11,62.9,0,0
12,59.3,0,0
13,55.4,0,0
14,51.7,0,0
15,48.0,0,0
16,44.3,0,0
17,40.5,0,0
18,36.7,0,0
19,32.7,0,0
20,28.7,0,0
21,24.4,0,0
22,20.1,0,0
23,15.4,0,0
24,10.0,0,0
25,27.2,3.6,7.9
26,27.0,3.3,8.7
27,26.8,2.1,8.3
28,32.2,5.2,11.3
29,32.1,5.0,13.1
30,31.7,2.8,12.0
31,37.2,6.9,14.2
32,37.1,6.6,16.5
33,36.9,3.5,15.4
34,42.3,8.2,16.7
35,42.3,7.5,20.0
36,41.8,4.1,18.2
37,47.5,9.2,19.3
38,47.5,9.0,23.2
39,46.8,4.9,21.1
40,52.7,10.3,21.4
41,52.8,9.7,25.8
42,52.0,5.5,23.4
43,58.1,11.0,23.1
44,57.9,10.7,28.2
45,57.1,6.2,25.6
46,63.5,11.4,24.7
47,63.3,10.9,30.1
48,62.2,5.8,27.0
49,68.8,11.0,24.6
50,68.5,10.5,30.2
51,67.2,5.4,26.8
52,74.0,10.5,24.2
53,73.9,9.9,30.1
54,72.2,5.0,26.3
55,79.2,9.5,22.1
56,78.9,8.7,28.0
57,77.6,4.6,27.0
58,84.6,8.1,19.5
59,84.3,7.5,25.1
60,82.9,3.9,26.8
61,89.5,6.2,15.2
62,89.5,5.5,19.6
63,88.2,3.1,22.7
64,94.5,3.6,9.2
65,94.4,3.2,12.3
66,93.5,1.8,15.0
67,97.2,-1.6,32.6
68,94.9,-2.9,63.5
69,93.0,-4.0,92.0
70,86.8,19.5,-2.0
71,84.6,17.8,27.4
72,82.7,16.4,55.1
73,81.1,15.2,80.6
74,71.1,43.9,-4.5
75,69.5,42.0,21.0
76,68.1,40.4,44.9
77,67.0,39.1,66.8
78,52.0,76.0,-8.0
79,51.2,73.6,12.9
80,50.5,71.6,32.4
81,50.0,70.0,50.0
82,85.4,-11.5,-17.1
83,82.8,-16.2,14.0
84,80.6,-20.2,43.3
85,78.8,-23.5,70.3
86,73.7,6.4,-18.6
87,69.0,-1.9,35.8
88,67.3,-5.1,60.3
89,59.7,28.9,-20.7
90,57.2,24.6,3.6
91,55.1,21.0,26.7
92,53.4,18.0,48.1
93,42.6,58.4,-23.9
94,40.2,54.6,-4.0
95,38.1,51.3,15.0
96,36.4,48.6,32.8
97,72.0,-23.2,-33.2
98,69.5,-31.1,-3.5
99,67.4,-38.0,24.5
100,65.7,-43.7,50.2
101,61.6,-6.7,-34.3
102,58.8,-14.2,-7.5
103,56.4,-20.8,17.8
104,54.4,-26.4,41.3
105,49.1,14.1,-35.9
106,45.8,7.1,-12.8
107,40.6,-4.3,30.2
108,33.9,41.4,-38.6
109,29.7,35.7,-20.1
110,26.1,30.6,-2.0
111,23.1,26.3,15.6
112,60.0,-35.0,-48.0
113,57.6,-46.4,-19.5
114,55.6,-56.5,7.4
115,54.0,-65.0,32.0
116,50.8,-19.6,-48.5
117,47.6,-30.7,-23.0
118,44.9,-40.6,1.2
119,42.7,-49.2,23.8
120,39.7,-0.4,-49.6
121,35.4,-10.7,-27.9
122,31.7,-20.3,-6.9
123,28.7,-28.8,13.3
124,26.0,25.0,-52.0
125,20.0,16.6,-35.2
126,14.7,8.6,-18.7
127,83.1,-1.3,35.4
128,81.2,-3.7,63.0
129,72.1,22.3,2.1
130,70.0,19.5,28.3
131,68.3,17.2,52.8
132,56.0,48.9,-2.7
133,54.3,46.1,19.5
134,52.9,43.8,40.3
135,72.1,-12.3,-11.3
136,69.7,-18.1,16.9
137,67.7,-22.9,43.3
138,59.9,7.0,-14.5
139,55.2,-3.0,34.1
140,45.3,31.8,-18.8
141,42.4,26.9,2.4
142,40.0,22.8,22.6
143,59.9,-26.4,-27.2
144,57.4,-35.3,-0.2
145,55.3,-42.9,25.0
146,48.8,-8.3,-29.9
147,45.7,-16.8,-6.0
148,43.1,-24.3,16.6
149,35.4,14.9,-33.8
150,31.3,7.3,-13.8
