0 12400000.000 19800000.000 12100000.000
600 11408687.552 19439329.456 13532368.823
1200 10316441.659 19053568.601 14857923.122
1800 9127900.653 18653355.573 16065963.365
2400 7849248.881 18248985.518 17146706.090
3000 6488140.032 17850217.403 18091374.834
3600 5053593.094 17466090.916 18892282.507
4200 3555862.663 17104757.101 19542904.047
4800 2006285.874 16773326.130 20037938.370
5400 417108.760 16477735.312 20373358.725
6000 -1198704.718 16222639.996 20546450.729
7050 -4049760.354 15882757.861 20455379.069
7650 -5668557.015 15751688.500 20179027.974
8250 -7262572.138 15666040.083 19742133.037
8850 -8818343.889 15623699.989 19148332.070
9450 -10322930.754 15621168.781 18402540.198
10050 -11764114.864 15653635.370 17510900.808
10650 -13130591.375 15715077.290 16480725.188
11250 -14412140.433 15798383.939 15320421.776
11850 -15599778.659 15895500.167 14039416.035
12450 -16685887.565 15997587.255 12648062.101
13500 -18324643.744 16159541.489 9981732.806
14100 -19104508.784 16225423.111 8346748.782
14700 -19767876.614 16259250.070 6646824.119
15300 -20314556.860 16250991.187 4895337.024
15900 -20745942.677 16190921.293 3105987.868
16500 -21064956.273 16069807.902 1292687.186
17100 -21275969.309 15879088.208 -530555.381
17700 -21384700.043 15611033.466 -2349740.262
18300 -21398089.416 15258898.087 -4150984.394
