# A made-up neighborhood, with an alley, a slow lane, a one-way street and a toll road.
n1 x106.820000 y-6.200000
n2 x106.821807 y-6.200000
n3 x106.825421 y-6.200000
n4 x106.828132 y-6.200000
n5 x106.833553 y-6.200000
n6 x106.822078 y-6.199873
n7 x106.825150 y-6.199873
n8 x106.828222 y-6.198191
n9 x106.828132 y-6.196383
n10 x106.820000 y-6.196383
n11 x106.833553 y-6.196383
n12 x106.838071 y-6.196383
n13 x106.833553 y-6.187340
n14 x106.840782 y-6.187340
n15 x106.848914 y-6.187340
w1 Thighway=primary,name=Jalan%20%Melati Nn1,n2,n3,n4,n5
w2 Thighway=service,name=Jalur%20%Lambat%20%Melati Nn2,n6,n7,n3
w3 Thighway=path,motorcycle=yes,name=Gang%20%Kancil Nn4,n8,n9
w4 Thighway=secondary,oneway=yes,name=Jalan%20%Kenanga Nn10,n9,n11,n12
w5 Thighway=tertiary,name=Jalan%20%Mawar Nn5,n11,n13
w6 Thighway=motorway,name=Tol%20%Contoh Nn11,n14
w7 Thighway=secondary,name=Jalan%20%Cempaka Nn13,n14,n15
