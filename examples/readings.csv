patch,L,a,b
1,95.0,0.9,-3.7
2,90.9,1.5,-4.1
3,87.4,2.0,-3.5
4,83.1,2.4,-3.7
5,79.0,2.8,-3.8
6,75.1,3.3,-3.6
7,71.0,3.8,-3.5
8,66.9,3.9,-3.5
9,62.8,4.1,-3.0
10,58.8,4.4,-3.1
11,55.0,4.6,-3.2
12,50.9,4.7,-3.1
13,46.2,5.4,-3.0
14,41.6,5.3,-2.9
15,37.8,5.3,-2.6
16,33.8,5.1,-2.3
17,30.0,5.1,-2.4
18,26.0,5.0,-2.3
19,22.0,4.7,-1.9
20,18.5,4.0,-1.7
21,15.4,3.0,-1.2
22,12.8,2.2,-1.1
23,10.9,1.4,-0.9
24,9.8,0.3,-0.6
25,17.6,6.7,1.1
26,17.3,6.4,2.3
27,17.2,5.6,2.2
28,21.1,10.1,3.4
29,21.4,9.8,5.6
30,20.7,7.0,5.2
31,25.7,12.5,4.9
32,25.8,12.6,8.4
33,25.4,8.3,7.6
34,30.7,14.9,6.3
35,30.6,14.3,10.9
36,30.2,9.6,9.7
37,36.2,16.5,7.9
38,35.8,16.5,13.3
39,35.4,10.6,11.6
40,40.9,17.9,8.8
41,41.3,17.7,15.0
42,40.9,11.9,13.3
43,46.8,18.7,9.1
44,46.4,18.5,16.4
45,46.1,12.2,14.5
46,52.6,19.4,10.2
47,51.8,18.7,17.6
48,51.9,11.1,15.6
49,57.8,18.5,9.7
50,57.3,17.6,16.8
51,57.3,10.0,15.4
52,63.8,17.4,8.8
53,63.4,16.6,16.5
54,63.0,8.8,14.9
55,69.4,15.7,7.0
56,69.2,13.9,14.5
57,69.0,7.6,16.0
58,75.2,13.2,6.0
59,75.4,11.7,12.9
60,75.0,5.7,16.6
61,81.5,10.7,3.4
62,81.4,8.7,8.4
63,81.1,4.3,13.6
64,87.5,6.4,0.2
65,87.5,5.2,3.7
66,87.3,2.5,7.8
67,92.4,-5.2,28.7
68,91.6,-8.6,52.5
69,91.0,-9.4,60.5
70,76.5,34.2,-26.8
71,72.7,28.8,8.7
72,70.8,25.7,39.6
73,70.3,25.3,52.0
74,65.0,58.7,-42.1
75,60.2,55.8,-5.5
76,57.4,53.9,30.5
77,56.5,53.5,47.4
78,61.8,65.8,-46.6
79,56.7,63.5,-9.7
80,53.7,62.6,27.7
81,53.3,62.5,47.0
82,89.9,-18.9,-11.4
83,87.3,-27.8,21.3
84,85.7,-33.0,45.8
85,85.2,-34.0,54.3
86,68.7,13.8,-38.9
87,62.0,-1.7,28.7
88,61.0,-3.0,42.2
89,54.1,41.9,-59.0
90,47.3,35.4,-24.2
91,43.5,31.7,12.8
92,42.4,30.5,33.4
93,50.3,51.1,-65.3
94,42.5,47.1,-31.5
95,37.4,45.1,7.0
96,36.1,44.4,31.0
97,86.9,-32.3,-15.7
98,83.9,-43.4,17.1
99,82.4,-49.7,42.2
100,82.3,-51.5,50.8
101,63.8,-2.1,-46.2
102,58.7,-16.7,-11.1
103,56.0,-25.9,21.8
104,55.2,-28.7,35.8
105,46.9,27.8,-71.1
106,38.0,15.4,-38.7
107,30.7,1.5,20.7
108,42.0,39.6,-78.7
109,30.4,30.9,-50.0
110,22.5,25.0,-15.2
111,19.3,22.8,12.4
112,86.1,-36.4,-16.8
113,83.1,-48.7,16.0
114,81.8,-55.4,40.9
115,81.4,-57.2,50.2
116,62.2,-7.5,-48.7
117,57.0,-24.5,-13.9
118,53.7,-35.8,19.0
119,53.2,-38.9,33.7
120,44.7,22.5,-74.8
121,34.5,5.7,-44.1
122,28.0,-11.3,-8.8
123,25.7,-18.9,15.0
124,38.7,34.5,-83.6
125,25.4,22.8,-57.6
126,14.2,9.5,-27.5
127,77.5,-3.2,28.6
128,76.4,-6.1,48.9
129,61.9,35.6,-26.0
130,58.3,30.5,10.6
131,56.4,28.7,38.7
132,53.1,54.7,-38.1
133,48.3,52.4,-0.1
134,46.0,51.3,33.4
135,74.7,-17.8,-11.5
136,72.0,-26.7,21.7
137,70.7,-30.9,42.8
138,53.3,14.9,-39.1
139,46.4,0.0,27.1
140,41.5,38.5,-56.2
141,33.9,33.0,-21.3
142,30.1,30.0,15.0
143,72.2,-29.2,-15.0
144,68.9,-40.5,18.0
145,67.7,-45.9,39.4
146,48.8,1.3,-46.0
147,43.1,-14.8,-10.4
148,40.5,-24.0,20.3
149,34.6,27.3,-67.0
150,24.0,14.4,-36.4
