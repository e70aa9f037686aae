0 12400000.000 19800000.000 12100000.000
900 10874928.330 19248914.711 14209186.860
1800 9127900.653 18653355.573 16065963.365
2700 7178468.504 18048317.319 17636556.587
3600 5053593.094 17466090.916 18892282.507
4500 2786808.826 16934903.793 19810151.657
5400 417108.760 16477735.312 20373358.725
6300 -2012402.695 16111361.204 20571640.680
7200 -4456033.008 15845670.441 20401492.083
8100 -6867135.100 15683285.339 19866230.971
9000 -9199780.328 15619501.307 18975913.839
9900 -11410398.366 15642547.412 17747103.353
10800 -13459313.705 15734153.828 16202497.362
11700 -15312114.267 15870398.041 14370432.069
12600 -16940796.625 16022789.381 12284275.851
13500 -18324643.744 16159541.489 9981732.806
14400 -19450804.323 16246975.305 7504076.758
15300 -20314556.860 16250991.187 4895337.024
16200 -20919255.648 16138547.900 2201456.897
17100 -21275969.309 15879088.208 -530555.381
18000 -21402834.609 15445855.327 -3253465.220
18900 -21324158.623 14817051.124 -5920624.187
19800 -21069310.634 13976795.088 -8486743.306
20700 -20671451.253 12915852.305 -10908616.626
21600 -20166150.141 11632108.448 -13145787.043
22500 -19589945.565 10130779.624 -15161148.631
23400 -18978898.864 8424354.564 -16921481.707
24300 -18367195.179 6532275.726 -18397918.418
25200 -17785838.528 4480374.218 -19566337.821
26100 -17261484.892 2300080.948 -20407690.200
27000 -16815451.580 27442.901 -20908250.804
27900 -16462934.922 -2298021.046 -21059803.269
28800 -16212461.530 -4634585.903 -20859752.875
29700 -16065591.057 -6939665.629 -20311169.445
30600 -16016880.693 -9171192.839 -19422759.322
31500 -16054113.657 -11288987.237 -18208765.425
32400 -16158785.836 -13256066.703 -16688794.079
33300 -16306836.490 -15039856.015 -14887567.142
34200 -16469600.799 -16613250.455 -12834598.058
35100 -16614954.188 -17955495.095 -10563790.877
36000 -16708610.852 -19052845.513 -8112962.090
36900 -16715532.264 -19898981.956 -5523286.334
37800 -16601395.687 -20495156.605 -2838668.714
38700 -16334068.395 -20850062.497 -105048.532
39600 -15885030.676 -20979422.624 2630358.302
40500 -15230690.052 -20905308.504 5319868.217
41400 -14353530.957 -20655208.722 7916177.456
42300 -13243048.322 -20260879.066 10373232.438
43200 -11896420.498 -19757016.408 12647104.830
