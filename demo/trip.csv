second,latitude,longitude,accuracy
0,-6.19994,106.82000,6
10,-6.19994,106.82089,6
20,-6.19994,106.82184,6
30,-6.19999,106.82277,6
40,-6.19998,106.82362,6
50,-6.19996,106.82449,6
60,-6.19994,106.82543,6
70,-6.19992,106.82634,6
80,-6.20006,106.82726,6
90,-6.20002,106.82814,6
100,-6.19905,106.82816,6
110,-6.19826,106.82821,6
120,-6.19730,106.82819,6
130,-6.19642,106.82809,6
140,-6.19638,106.82901,6
150,-6.19638,106.82992,6
160,-6.19641,106.83090,6
170,-6.19639,106.83171,6
180,-6.19641,106.83268,6
380,-6.18739,106.84173,6
390,-6.18734,106.84255,6
400,-6.18748,106.84329,38
410,-6.18718,106.84449,38
420,-6.18740,106.84532,38
430,-6.18725,106.84650,38
440,-6.18730,106.84709,6
450,-6.18733,106.84797,6
