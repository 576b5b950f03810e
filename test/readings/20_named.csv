patch,L,a,b
1,100.0,0.0,0.0
2,95.9,0.5,-0.4
3,91.8,1.0,-0.8
4,87.7,1.5,-1.1
5,83.5,1.9,-1.5
6,79.4,2.4,-1.8
7,75.2,2.8,-2.1
8,70.9,3.2,-2.4
9,66.6,3.6,-2.7
10,62.3,3.9,-2.9
11,58.0,4.2,-3.1
12,53.6,4.5,-3.3
13,48.8,4.7,-3.5
14,44.3,4.9,-3.7
15,39.8,5.1,-3.8
16,35.2,5.2,-3.8
17,30.5,5.2,-3.8
18,25.8,5.1,-3.8
19,21.0,5.0,-3.7
20,16.1,4.7,-3.4
21,11.1,4.2,-3.1
22,6.1,3.1,-2.3
23,2.7,1.2,-0.9
24,0.0,0.0,0.0
25,14.0,9.7,1.5
26,13.9,9.2,4.2
27,13.8,7.1,3.9
28,19.9,12.9,4.5
29,19.8,12.6,9.3
30,19.5,8.6,8.0
31,25.6,15.9,6.1
32,25.5,15.5,12.1
33,25.6,10.0,11.3
34,31.4,18.3,7.5
35,31.6,17.1,15.4
36,31.4,10.8,13.7
37,37.4,19.9,9.3
38,37.4,19.6,18.0
39,37.2,12.0,16.2
40,43.2,21.4,10.4
41,43.5,20.5,19.8
42,43.2,12.6,18.0
43,49.3,22.4,11.4
44,49.2,21.8,21.3
45,49.2,13.1,19.7
46,55.5,22.8,12.7
47,55.3,21.7,22.8
48,55.3,11.7,21.3
49,61.5,21.6,12.3
50,61.3,20.4,22.1
51,61.4,10.1,20.7
52,67.5,20.4,12.0
53,67.6,18.6,22.0
54,67.4,8.6,20.2
55,73.6,18.1,10.2
56,73.5,15.8,19.9
57,73.7,7.1,22.1
58,79.9,15.4,9.1
59,79.9,13.2,17.6
60,80.0,5.2,23.3
61,86.0,11.8,6.7
62,86.3,9.4,13.4
63,86.1,3.5,19.8
64,92.4,6.8,4.0
65,92.6,5.3,8.3
66,92.5,1.3,13.3
67,98.6,-9.1,40.7
68,97.8,-12.7,68.4
69,97.6,-11.6,68.6
70,78.8,45.0,-31.4
71,76.7,35.5,11.5
72,75.5,30.0,54.3
73,75.2,23.6,65.4
74,64.6,58.1,-38.3
75,61.6,68.9,-9.7
76,59.9,61.2,33.0
77,59.4,47.6,50.7
78,60.2,58.4,-37.8
79,56.8,68.2,-13.8
80,54.9,65.1,24.4
81,54.3,52.6,45.5
82,94.6,-26.6,-8.6
83,93.0,-39.0,32.2
84,92.2,-38.6,57.9
85,92.0,-33.9,60.7
86,70.4,18.2,-45.2
87,66.4,-5.5,41.1
88,66.0,-8.3,67.6
89,52.1,44.5,-53.4
90,47.7,48.6,-32.8
91,45.2,39.9,14.6
92,44.4,37.0,54.5
93,45.6,47.7,-50.6
94,40.2,58.4,-37.8
95,36.9,62.0,3.2
96,35.9,52.7,45.3
97,91.6,-44.6,-13.5
98,89.9,-59.7,27.5
99,89.0,-50.6,47.7
100,88.8,-45.5,52.6
101,65.3,-2.7,-53.7
102,62.3,-23.7,-11.4
103,60.7,-37.6,32.7
104,60.2,-39.8,57.0
105,43.2,31.9,-61.8
106,37.2,23.7,-50.2
107,32.3,-2.1,40.1
108,34.2,39.2,-57.5
109,25.1,43.2,-54.5
110,18.2,42.1,-27.2
111,15.6,36.3,24.5
112,90.7,-50.7,-15.0
113,89.0,-64.8,25.2
114,88.1,-53.6,44.4
115,87.8,-48.7,49.7
116,63.7,-10.5,-56.3
117,60.6,-34.6,-14.2
118,58.9,-51.2,29.9
119,58.4,-48.7,49.7
120,40.0,26.8,-64.2
121,33.2,10.8,-56.9
122,28.8,-18.6,-11.5
123,27.3,-33.1,33.8
124,29.6,36.2,-59.4
125,17.6,36.2,-59.4
126,5.0,28.6,-49.5
127,82.9,-7.3,40.7
128,82.2,-10.6,68.7
129,63.5,47.2,-32.5
130,61.2,38.0,12.3
131,60.1,33.5,55.7
132,52.0,58.3,-38.0
133,48.7,69.3,-5.3
134,47.3,57.9,38.5
135,78.8,-25.2,-10.2
136,77.2,-38.2,32.2
137,76.5,-38.5,57.9
138,54.2,20.8,-47.8
139,49.8,-3.9,41.6
140,38.0,44.4,-53.5
141,32.6,47.9,-31.6
142,29.9,40.3,19.5
143,76.3,-40.6,-14.2
144,74.6,-56.5,28.2
145,73.9,-49.6,48.8
146,49.4,2.5,-55.8
147,45.9,-22.0,-12.0
148,44.3,-36.7,33.7
149,29.0,34.3,-60.5
150,20.5,27.0,-51.9
