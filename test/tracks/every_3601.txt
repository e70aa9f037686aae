0 12400000.000 19800000.000 12100000.000
3601 5051146.434 17465467.604 18893493.551
7202 -4461444.342 15845195.450 20400704.903
10803 -13465832.923 15734548.521 16196850.764
14404 -19455224.228 16247202.785 7492738.912
18005 -21402940.218 15442919.798 -3268479.472
21606 -20162502.898 11622810.146 -13159996.393
25207 -17781508.958 4463867.776 -19574164.992
28808 -16210702.578 -4655277.300 -20856403.085
32409 -16160095.924 -13274861.914 -16672128.692
36010 -16709229.026 -19063631.811 -8084871.688
