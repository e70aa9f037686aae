{"about": "The example, given every 15 minutes.", "args": ["--step", "900", "upload.txt", "track.txt"], "files": {"upload.txt": "schedule 0 43199\nlimit 2\nset alpha\n  start 0\n  epoch 7200\n  semi_major_axis 26518748.563\n  eccentricity 0.0117901718\n  inclination 51.717647407\n  node 3.728804503\n  perigee 84.425778035\n  mean_anomaly 12.759658181\n  motion_offset 0.029374842\n  node_rate -0.044026453\n  inclination_rate 0.001244255\n  radius_sin 59.26\n  radius_cos 201.292\n  latitude_sin 0.000449939\n  latitude_cos 0.000178682\n  inclination_sin -1.44e-07\n  inclination_cos -1.3514e-05\nset bravo\n  start 14400\n  epoch 21600\n  semi_major_axis 26518773.212\n  eccentricity 0.0117923965\n  inclination 51.717971491\n  node -56.442664368\n  perigee 84.427314317\n  mean_anomaly 133.384155811\n  motion_offset 0.028359794\n  node_rate -0.041563107\n  inclination_rate 0.001245932\n  radius_sin 41.133\n  radius_cos 185.587\n  latitude_sin 0.00047348\n  latitude_cos 0.000118748\n  inclination_sin -7.923e-06\n  inclination_cos 8.269e-06\nset charlie\n  start 30600\n  epoch 36900\n  semi_major_axis 26518784.476\n  eccentricity 0.01179134627\n  inclination 51.718244126\n  node -120.374606595\n  perigee 84.435688822\n  mean_anomaly -98.459267194\n  motion_offset 0.028538303\n  node_rate -0.042289854\n  inclination_rate 0.001755272\n  radius_sin 61.741\n  radius_cos 175.097\n  latitude_sin 0.000509981\n  latitude_cos 0.000193019\n  inclination_sin 1.3551e-05\n  inclination_cos 1.0755e-05\n", "track.txt": "0 12400000.000 19800000.000 12100000.000\n900 10874928.330 19248914.711 14209186.860\n1800 9127900.653 18653355.573 16065963.365\n2700 7178468.504 18048317.319 17636556.587\n3600 5053593.094 17466090.916 18892282.507\n4500 2786808.826 16934903.793 19810151.657\n5400 417108.760 16477735.312 20373358.725\n6300 -2012402.695 16111361.204 20571640.680\n7200 -4456033.008 15845670.441 20401492.083\n8100 -6867135.100 15683285.339 19866230.971\n9000 -9199780.328 15619501.307 18975913.839\n9900 -11410398.366 15642547.412 17747103.353\n10800 -13459313.705 15734153.828 16202497.362\n11700 -15312114.267 15870398.041 14370432.069\n12600 -16940796.625 16022789.381 12284275.851\n13500 -18324643.744 16159541.489 9981732.806\n14400 -19450804.323 16246975.305 7504076.758\n15300 -20314556.860 16250991.187 4895337.024\n16200 -20919255.648 16138547.900 2201456.897\n17100 -21275969.309 15879088.208 -530555.381\n18000 -21402834.609 15445855.327 -3253465.220\n18900 -21324158.623 14817051.124 -5920624.187\n19800 -21069310.634 13976795.088 -8486743.306\n20700 -20671451.253 12915852.305 -10908616.626\n21600 -20166150.141 11632108.448 -13145787.043\n22500 -19589945.565 10130779.624 -15161148.631\n23400 -18978898.864 8424354.564 -16921481.707\n24300 -18367195.179 6532275.726 -18397918.418\n25200 -17785838.528 4480374.218 -19566337.821\n26100 -17261484.892 2300080.948 -20407690.200\n27000 -16815451.580 27442.901 -20908250.804\n27900 -16462934.922 -2298021.046 -21059803.269\n28800 -16212461.530 -4634585.903 -20859752.875\n29700 -16065591.057 -6939665.629 -20311169.445\n30600 -16016880.693 -9171192.839 -19422759.322\n31500 -16054113.657 -11288987.237 -18208765.425\n32400 -16158785.836 -13256066.703 -16688794.079\n33300 -16306836.490 -15039856.015 -14887567.142\n34200 -16469600.799 -16613250.455 -12834598.058\n35100 -16614954.188 -17955495.095 -10563790.877\n36000 -16708610.852 -19052845.513 -8112962.090\n36900 -16715532.264 -19898981.956 -5523286.334\n37800 -16601395.687 -20495156.605 -2838668.714\n38700 -16334068.395 -20850062.497 -105048.532\n39600 -15885030.676 -20979422.624 2630358.302\n40500 -15230690.052 -20905308.504 5319868.217\n41400 -14353530.957 -20655208.722 7916177.456\n42300 -13243048.322 -20260879.066 10373232.438\n43200 -11896420.498 -19757016.408 12647104.830\n"}, "exit": 1, "output": "Sets, with a limit of 2 m\n  alpha: usable 0 to 15212 (4:13:33)\n    largest errors: 1.994 m (up 1.355, forward 1.419, sideways 0.354)\n    largest doubt: 0.264 m\n    may be over the limit at 15213: 1.996 m (up -1.357, forward -1.420, sideways -0.354), doubt 0.004 m\n  bravo: usable 14400 to 30000 (4:20:01)\n    largest errors: 1.990 m (up 0.981, forward 1.731, sideways 0.058)\n    largest doubt: 0.014 m\n    may be over the limit at 30001: 1.992 m (up -0.982, forward -1.733, sideways 0.039), doubt 0.008 m\n  charlie: usable 30600 to 43199 (3:30:00)\n    largest errors: 0.555 m (up 0.102, forward 0.544, sideways 0.103)\n    largest doubt: 0.221 m\n    the schedule ends\n\nSchedule, 0 to 43199 (12:00:00)\n  covered   0 to 15212 (4:13:33) by alpha\n  covered   15213 to 30000 (4:06:28) by bravo\n  uncovered 30001 to 30599 (0:09:59)\n  covered   30600 to 43199 (3:30:00) by charlie\n\nFAIL: 42601 s covered, 599 s uncovered, 1 gap, 0 unusable sets\n"}
{"about": "A run begins at any second and reaches outside the schedule, and sets start at filled seconds.", "args": ["--step", "300", "upload.txt", "-"], "files": {"upload.txt": "schedule 14410 20000\nlimit 2\nset alpha\n  start 14410\n  epoch 7200\n  semi_major_axis 26518748.563\n  eccentricity 0.0117901718\n  inclination 51.717647407\n  node 3.728804503\n  perigee 84.425778035\n  mean_anomaly 12.759658181\n  motion_offset 0.029374842\n  node_rate -0.044026453\n  inclination_rate 0.001244255\n  radius_sin 59.26\n  radius_cos 201.292\n  latitude_sin 0.000449939\n  latitude_cos 0.000178682\n  inclination_sin -1.44e-07\n  inclination_cos -1.3514e-05\nset bravo\n  start 15000\n  epoch 21600\n  semi_major_axis 26518773.212\n  eccentricity 0.0117923965\n  inclination 51.717971491\n  node -56.442664368\n  perigee 84.427314317\n  mean_anomaly 133.384155811\n  motion_offset 0.028359794\n  node_rate -0.041563107\n  inclination_rate 0.001245932\n  radius_sin 41.133\n  radius_cos 185.587\n  latitude_sin 0.00047348\n  latitude_cos 0.000118748\n  inclination_sin -7.923e-06\n  inclination_cos 8.269e-06\n"}, "input": "12007 -15894061.237 15922107.278 13685564.004\n12307 -16436599.772 15973300.470 12989100.469\n12607 -16952526.458 16023956.164 12267150.740\n12907 -17441169.585 16072861.221 11521162.903\n13207 -17901955.172 16118779.150 10752629.123\n13507 -18334408.486 16160456.146 9963082.337\n13807 -18738155.122 16196627.203 9154092.886\n14107 -19112921.636 16226022.250 8327265.095\n14407 -19458535.747 16247372.311 7484233.828\n14707 -19774926.093 16259415.630 6626661.007\n15007 -20062121.556 16260903.762 5756232.113\n15307 -20320250.169 16250607.573 4874652.684\n15607 -20549537.600 16227323.154 3983644.802\n15907 -20750305.225 16189877.597 3084943.596\n16207 -20922967.826 16137134.623 2180293.756\n16507 -21068030.885 16068000.031 1271446.072\n16807 -21186087.536 15981426.952 360153.997\n17107 -21277815.156 15876420.880 -551829.743\n17407 -21343971.631 15752044.464 -1462756.503\n17707 -21385391.312 15607422.041 -2370885.026\n18007 -21402980.683 15441743.892 -3274484.689\n18307 -21397713.755 15254270.206 -4171838.690\n18607 -21370627.220 15044334.735 -5061247.176\n18907 -21322815.374 14811348.134 -5941030.297\n19207 -21255424.848 14554800.961 -6809531.185\n19507 -21169649.155 14274266.343 -7665118.864\n19807 -21066723.082 13969402.289 -8506191.071\n20107 -20947916.969 13639953.643 -9331177.002\n20407 -20814530.860 13285753.681 -10138539.964\n20707 -20667888.599 12906725.331 -10926779.951\n21007 -20509331.854 12502882.036 -11694436.118\n21307 -20340214.122 12074328.236 -12440089.169\n21607 -20161894.718 11621259.486 -13162363.657\n", "exit": 0, "output": "Sets, with a limit of 2 m\n  alpha: usable 14410 to 15214 (0:13:25)\n    largest errors: 1.998 m (up 1.358, forward 1.422, sideways 0.355)\n    largest doubt: 0.000 m\n    may be over the limit at 15215: 1.999 m (up -1.359, forward -1.423, sideways -0.355), doubt 0.000 m\n  bravo: usable 15000 to 20000 (1:23:21)\n    largest errors: 0.168 m (up 0.071, forward 0.163, sideways 0.026)\n    largest doubt: 0.000 m\n    the schedule ends\n\nSchedule, 14410 to 20000 (1:33:11)\n  covered   14410 to 15214 (0:13:25) by alpha\n  covered   15215 to 20000 (1:19:46) by bravo\n\nPASS: 5591 s covered, 0 s uncovered, 0 gaps, 0 unusable sets\n"}
{"about": "Runs of eleven, ten and nine positions have holes between them.", "args": ["--step", "600", "upload.txt", "track.txt"], "files": {"upload.txt": "schedule 5000 14000\nlimit 2\nset a\n  start 5000\n  epoch 7200\n  semi_major_axis 26518748.563\n  eccentricity 0.0117901718\n  inclination 51.717647407\n  node 3.728804503\n  perigee 84.425778035\n  mean_anomaly 12.759658181\n  motion_offset 0.029374842\n  node_rate -0.044026453\n  inclination_rate 0.001244255\n  radius_sin 59.26\n  radius_cos 201.292\n  latitude_sin 0.000449939\n  latitude_cos 0.000178682\n  inclination_sin -1.44e-07\n  inclination_cos -1.3514e-05\nset b\n  start 6500\n  epoch 7200\n  semi_major_axis 26518748.563\n  eccentricity 0.0117901718\n  inclination 51.717647407\n  node 3.728804503\n  perigee 84.425778035\n  mean_anomaly 12.759658181\n  motion_offset 0.029374842\n  node_rate -0.044026453\n  inclination_rate 0.001244255\n  radius_sin 59.26\n  radius_cos 201.292\n  latitude_sin 0.000449939\n  latitude_cos 0.000178682\n  inclination_sin -1.44e-07\n  inclination_cos -1.3514e-05\nset c\n  start 7050\n  epoch 7200\n  semi_major_axis 26518748.563\n  eccentricity 0.0117901718\n  inclination 51.717647407\n  node 3.728804503\n  perigee 84.425778035\n  mean_anomaly 12.759658181\n  motion_offset 0.029374842\n  node_rate -0.044026453\n  inclination_rate 0.001244255\n  radius_sin 59.26\n  radius_cos 201.292\n  latitude_sin 0.000449939\n  latitude_cos 0.000178682\n  inclination_sin -1.44e-07\n  inclination_cos -1.3514e-05\nset d\n  start 13500\n  epoch 7200\n  semi_major_axis 26518748.563\n  eccentricity 0.0117901718\n  inclination 51.717647407\n  node 3.728804503\n  perigee 84.425778035\n  mean_anomaly 12.759658181\n  motion_offset 0.029374842\n  node_rate -0.044026453\n  inclination_rate 0.001244255\n  radius_sin 59.26\n  radius_cos 201.292\n  latitude_sin 0.000449939\n  latitude_cos 0.000178682\n  inclination_sin -1.44e-07\n  inclination_cos -1.3514e-05\n", "track.txt": "0 12400000.000 19800000.000 12100000.000\n600 11408687.552 19439329.456 13532368.823\n1200 10316441.659 19053568.601 14857923.122\n1800 9127900.653 18653355.573 16065963.365\n2400 7849248.881 18248985.518 17146706.090\n3000 6488140.032 17850217.403 18091374.834\n3600 5053593.094 17466090.916 18892282.507\n4200 3555862.663 17104757.101 19542904.047\n4800 2006285.874 16773326.130 20037938.370\n5400 417108.760 16477735.312 20373358.725\n6000 -1198704.718 16222639.996 20546450.729\n7050 -4049760.354 15882757.861 20455379.069\n7650 -5668557.015 15751688.500 20179027.974\n8250 -7262572.138 15666040.083 19742133.037\n8850 -8818343.889 15623699.989 19148332.070\n9450 -10322930.754 15621168.781 18402540.198\n10050 -11764114.864 15653635.370 17510900.808\n10650 -13130591.375 15715077.290 16480725.188\n11250 -14412140.433 15798383.939 15320421.776\n11850 -15599778.659 15895500.167 14039416.035\n12450 -16685887.565 15997587.255 12648062.101\n13500 -18324643.744 16159541.489 9981732.806\n14100 -19104508.784 16225423.111 8346748.782\n14700 -19767876.614 16259250.070 6646824.119\n15300 -20314556.860 16250991.187 4895337.024\n15900 -20745942.677 16190921.293 3105987.868\n16500 -21064956.273 16069807.902 1292687.186\n17100 -21275969.309 15879088.208 -530555.381\n17700 -21384700.043 15611033.466 -2349740.262\n18300 -21398089.416 15258898.087 -4150984.394\n"}, "exit": 1, "output": "Sets, with a limit of 2 m\n  a: usable 5000 to 6000 (0:16:41)\n    largest errors: 0.100 m (up 0.043, forward 0.094, sideways 0.017)\n    largest doubt: 0.011 m\n    the track has no position at 6001\n  b: not usable\n    the track has no position at 6500\n  c: usable 7050 to 12450 (1:30:01)\n    largest errors: 0.273 m (up 0.130, forward 0.244, sideways 0.030)\n    largest doubt: 0.011 m\n    the track has no position at 12451\n  d: usable 13500 to 13500 (0:00:01)\n    largest errors: 0.068 m (up 0.012, forward 0.064, sideways 0.021)\n    largest doubt: 0.000 m\n    the track has no position at 13501\n\nSchedule, 5000 to 14000 (2:30:01)\n  covered   5000 to 6000 (0:16:41) by a\n  uncovered 6001 to 7049 (0:17:29)\n  covered   7050 to 12450 (1:30:01) by c\n  uncovered 12451 to 13499 (0:17:29)\n  covered   13500 to 13500 (0:00:01) by d\n  uncovered 13501 to 14000 (0:08:20)\n\nFAIL: 6403 s covered, 2598 s uncovered, 3 gaps, 1 unusable set\n"}
{"about": "A low orbit turns too far in a step for the filling to be any good.", "args": ["--step", "900", "upload.txt", "track.txt"], "files": {"upload.txt": "schedule 4500 5399\nlimit 2\nset low\n  start 4500\n  epoch 4500\n  semi_major_axis 7200000.0\n  eccentricity 0.001\n  inclination 50\n  node 10\n  perigee 20\n  mean_anomaly 30\n", "track.txt": "0 -6406779.404 -390378.722 3270807.213\n900 -5680920.658 -4136319.036 -1600493.729\n1800 -711162.036 -4948559.304 -5187730.742\n2700 4933906.730 -2497302.367 -4608262.020\n3600 7039070.848 1446929.144 -320476.231\n4500 3932759.176 4293354.372 4225019.385\n5400 -2148080.190 4293469.357 5364686.260\n6300 -6688636.217 1547287.705 2187104.442\n7200 -6301127.173 -2165258.901 -2747662.687\n8100 -1271772.668 -4501831.897 -5477500.960\n9000 4656638.789 -3952690.346 -3806031.684\n9900 7089751.704 -780671.899 929519.234\n"}, "exit": 1, "output": "Sets, with a limit of 2 m\n  low: usable 4500 to 4500 (0:00:01)\n    largest errors: 0.000 m (up 0.000, forward 0.000, sideways 0.000)\n    largest doubt: 0.000 m\n    may be over the limit at 4501: 2.081 m (up 1.493, forward 0.974, sideways 1.075), doubt 8.651 m\n\nSchedule, 4500 to 5399 (0:15:00)\n  covered   4500 to 4500 (0:00:01) by low\n  uncovered 4501 to 5399 (0:14:59)\n\nFAIL: 1 s covered, 899 s uncovered, 1 gap, 0 unusable sets\n"}
{"about": "A given second and a filled one are both over the limit.", "args": ["--step", "900", "upload.txt", "track.txt"], "files": {"upload.txt": "schedule 27000 28799\nlimit 2\nset given\n  start 27000\n  epoch 7200\n  semi_major_axis 26518748.563\n  eccentricity 0.0117901718\n  inclination 51.717647407\n  node 3.728804503\n  perigee 84.425778035\n  mean_anomaly 12.759658181\n  motion_offset 0.029374842\n  node_rate -0.044026453\n  inclination_rate 0.001244255\n  radius_sin 59.26\n  radius_cos 201.292\n  latitude_sin 0.000449939\n  latitude_cos 0.000178682\n  inclination_sin -1.44e-07\n  inclination_cos -1.3514e-05\nset filled\n  start 27450\n  epoch 7200\n  semi_major_axis 26518748.563\n  eccentricity 0.0117901718\n  inclination 51.717647407\n  node 3.728804503\n  perigee 84.425778035\n  mean_anomaly 12.759658181\n  motion_offset 0.029374842\n  node_rate -0.044026453\n  inclination_rate 0.001244255\n  radius_sin 59.26\n  radius_cos 201.292\n  latitude_sin 0.000449939\n  latitude_cos 0.000178682\n  inclination_sin -1.44e-07\n  inclination_cos -1.3514e-05\nset bravo\n  start 27000\n  epoch 21600\n  semi_major_axis 26518773.212\n  eccentricity 0.0117923965\n  inclination 51.717971491\n  node -56.442664368\n  perigee 84.427314317\n  mean_anomaly 133.384155811\n  motion_offset 0.028359794\n  node_rate -0.041563107\n  inclination_rate 0.001245932\n  radius_sin 41.133\n  radius_cos 185.587\n  latitude_sin 0.00047348\n  latitude_cos 0.000118748\n  inclination_sin -7.923e-06\n  inclination_cos 8.269e-06\n", "track.txt": "18000 -21402834.609 15445855.327 -3253465.220\n18900 -21324158.623 14817051.124 -5920624.187\n19800 -21069310.634 13976795.088 -8486743.306\n20700 -20671451.253 12915852.305 -10908616.626\n21600 -20166150.141 11632108.448 -13145787.043\n22500 -19589945.565 10130779.624 -15161148.631\n23400 -18978898.864 8424354.564 -16921481.707\n24300 -18367195.179 6532275.726 -18397918.418\n25200 -17785838.528 4480374.218 -19566337.821\n26100 -17261484.892 2300080.948 -20407690.200\n27000 -16815451.580 27442.901 -20908250.804\n27900 -16462934.922 -2298021.046 -21059803.269\n28800 -16212461.530 -4634585.903 -20859752.875\n29700 -16065591.057 -6939665.629 -20311169.445\n30600 -16016880.693 -9171192.839 -19422759.322\n31500 -16054113.657 -11288987.237 -18208765.425\n32400 -16158785.836 -13256066.703 -16688794.079\n33300 -16306836.490 -15039856.015 -14887567.142\n34200 -16469600.799 -16613250.455 -12834598.058\n35100 -16614954.188 -17955495.095 -10563790.877\n36000 -16708610.852 -19052845.513 -8112962.090\n"}, "exit": 1, "output": "Sets, with a limit of 2 m\n  given: not usable\n    over the limit at 27000: 117.020 m (up -94.551, forward 61.744, sideways 30.684)\n  filled: not usable\n    over the limit at 27450: 126.753 m (up -97.873, forward 71.144, sideways 37.759), doubt 0.009 m\n  bravo: usable 27000 to 28799 (0:30:00)\n    largest errors: 0.637 m (up 0.240, forward 0.590, sideways 0.014)\n    largest doubt: 0.009 m\n    the schedule ends\n\nSchedule, 27000 to 28799 (0:30:00)\n  covered   27000 to 28799 (0:30:00) by bravo\n\nFAIL: 1800 s covered, 0 s uncovered, 0 gaps, 2 unusable sets\n"}
{"about": "Nothing is filled without --step.", "args": ["upload.txt", "track.txt"], "files": {"upload.txt": "schedule 0 1799\nlimit 2\nset alpha\n  start 0\n  epoch 7200\n  semi_major_axis 26518748.563\n  eccentricity 0.0117901718\n  inclination 51.717647407\n  node 3.728804503\n  perigee 84.425778035\n  mean_anomaly 12.759658181\n  motion_offset 0.029374842\n  node_rate -0.044026453\n  inclination_rate 0.001244255\n  radius_sin 59.26\n  radius_cos 201.292\n  latitude_sin 0.000449939\n  latitude_cos 0.000178682\n  inclination_sin -1.44e-07\n  inclination_cos -1.3514e-05\n", "track.txt": "0 12400000.000 19800000.000 12100000.000\n900 10874928.330 19248914.711 14209186.860\n1800 9127900.653 18653355.573 16065963.365\n2700 7178468.504 18048317.319 17636556.587\n3600 5053593.094 17466090.916 18892282.507\n4500 2786808.826 16934903.793 19810151.657\n5400 417108.760 16477735.312 20373358.725\n6300 -2012402.695 16111361.204 20571640.680\n7200 -4456033.008 15845670.441 20401492.083\n8100 -6867135.100 15683285.339 19866230.971\n9000 -9199780.328 15619501.307 18975913.839\n"}, "exit": 1, "output": "Sets, with a limit of 2 m\n  alpha: usable 0 to 0 (0:00:01)\n    largest errors: 0.178 m (up 0.141, forward 0.063, sideways 0.089)\n    the track has no position at 1\n\nSchedule, 0 to 1799 (0:30:00)\n  covered   0 to 0 (0:00:01) by alpha\n  uncovered 1 to 1799 (0:29:59)\n\nFAIL: 1 s covered, 1799 s uncovered, 1 gap, 0 unusable sets\n"}
{"about": "A position comes less than a step after the one before it.", "args": ["--step", "900", "upload.txt", "track.txt"], "files": {"upload.txt": "schedule 0 1799\nlimit 2\nset alpha\n  start 0\n  epoch 7200\n  semi_major_axis 26518748.563\n  eccentricity 0.0117901718\n  inclination 51.717647407\n  node 3.728804503\n  perigee 84.425778035\n  mean_anomaly 12.759658181\n  motion_offset 0.029374842\n  node_rate -0.044026453\n  inclination_rate 0.001244255\n  radius_sin 59.26\n  radius_cos 201.292\n  latitude_sin 0.000449939\n  latitude_cos 0.000178682\n  inclination_sin -1.44e-07\n  inclination_cos -1.3514e-05\n", "track.txt": "0 12400000.000 19800000.000 12100000.000\n900 10874928.330 19248914.711 14209186.860\n1800 9127900.653 18653355.573 16065963.365\n2700 7178468.504 18048317.319 17636556.587\n3600 5053593.094 17466090.916 18892282.507\n4500 2786808.826 16934903.793 19810151.657\n5400 417108.760 16477735.312 20373358.725\n6300 -2012402.695 16111361.204 20571640.680\n7200 -4456033.008 15845670.441 20401492.083\n8100 -6867135.100 15683285.339 19866230.971\n9000 -9199780.328 15619501.307 18975913.839\n9899 -11408024.952 15642479.817 17748648.691\n"}, "exit": 2, "output": "", "error_has": "line 12"}
{"about": "The step is too long.", "args": ["--step", "3601", "upload.txt", "track.txt"], "files": {"upload.txt": "schedule 0 1799\nlimit 2\nset alpha\n  start 0\n  epoch 7200\n  semi_major_axis 26518748.563\n  eccentricity 0.0117901718\n  inclination 51.717647407\n  node 3.728804503\n  perigee 84.425778035\n  mean_anomaly 12.759658181\n  motion_offset 0.029374842\n  node_rate -0.044026453\n  inclination_rate 0.001244255\n  radius_sin 59.26\n  radius_cos 201.292\n  latitude_sin 0.000449939\n  latitude_cos 0.000178682\n  inclination_sin -1.44e-07\n  inclination_cos -1.3514e-05\n", "track.txt": "0 12400000.000 19800000.000 12100000.000\n3601 5051146.434 17465467.604 18893493.551\n7202 -4461444.342 15845195.450 20400704.903\n10803 -13465832.923 15734548.521 16196850.764\n14404 -19455224.228 16247202.785 7492738.912\n18005 -21402940.218 15442919.798 -3268479.472\n21606 -20162502.898 11622810.146 -13159996.393\n25207 -17781508.958 4463867.776 -19574164.992\n28808 -16210702.578 -4655277.300 -20856403.085\n32409 -16160095.924 -13274861.914 -16672128.692\n36010 -16709229.026 -19063631.811 -8084871.688\n"}, "exit": 2, "output": "", "error_has": "--step"}
{"about": "The example, given every 15 minutes, with frames.", "args": ["--step", "900", "--frame", "30", "upload.txt", "track.txt"], "files": {"upload.txt": "schedule 0 43199\nlimit 2\nset alpha\n  start 0\n  epoch 7200\n  semi_major_axis 26518748.563\n  eccentricity 0.0117901718\n  inclination 51.717647407\n  node 3.728804503\n  perigee 84.425778035\n  mean_anomaly 12.759658181\n  motion_offset 0.029374842\n  node_rate -0.044026453\n  inclination_rate 0.001244255\n  radius_sin 59.26\n  radius_cos 201.292\n  latitude_sin 0.000449939\n  latitude_cos 0.000178682\n  inclination_sin -1.44e-07\n  inclination_cos -1.3514e-05\nset bravo\n  start 14400\n  epoch 21600\n  semi_major_axis 26518773.212\n  eccentricity 0.0117923965\n  inclination 51.717971491\n  node -56.442664368\n  perigee 84.427314317\n  mean_anomaly 133.384155811\n  motion_offset 0.028359794\n  node_rate -0.041563107\n  inclination_rate 0.001245932\n  radius_sin 41.133\n  radius_cos 185.587\n  latitude_sin 0.00047348\n  latitude_cos 0.000118748\n  inclination_sin -7.923e-06\n  inclination_cos 8.269e-06\nset charlie\n  start 30600\n  epoch 36900\n  semi_major_axis 26518784.476\n  eccentricity 0.01179134627\n  inclination 51.718244126\n  node -120.374606595\n  perigee 84.435688822\n  mean_anomaly -98.459267194\n  motion_offset 0.028538303\n  node_rate -0.042289854\n  inclination_rate 0.001755272\n  radius_sin 61.741\n  radius_cos 175.097\n  latitude_sin 0.000509981\n  latitude_cos 0.000193019\n  inclination_sin 1.3551e-05\n  inclination_cos 1.0755e-05\n", "track.txt": "0 12400000.000 19800000.000 12100000.000\n900 10874928.330 19248914.711 14209186.860\n1800 9127900.653 18653355.573 16065963.365\n2700 7178468.504 18048317.319 17636556.587\n3600 5053593.094 17466090.916 18892282.507\n4500 2786808.826 16934903.793 19810151.657\n5400 417108.760 16477735.312 20373358.725\n6300 -2012402.695 16111361.204 20571640.680\n7200 -4456033.008 15845670.441 20401492.083\n8100 -6867135.100 15683285.339 19866230.971\n9000 -9199780.328 15619501.307 18975913.839\n9900 -11410398.366 15642547.412 17747103.353\n10800 -13459313.705 15734153.828 16202497.362\n11700 -15312114.267 15870398.041 14370432.069\n12600 -16940796.625 16022789.381 12284275.851\n13500 -18324643.744 16159541.489 9981732.806\n14400 -19450804.323 16246975.305 7504076.758\n15300 -20314556.860 16250991.187 4895337.024\n16200 -20919255.648 16138547.900 2201456.897\n17100 -21275969.309 15879088.208 -530555.381\n18000 -21402834.609 15445855.327 -3253465.220\n18900 -21324158.623 14817051.124 -5920624.187\n19800 -21069310.634 13976795.088 -8486743.306\n20700 -20671451.253 12915852.305 -10908616.626\n21600 -20166150.141 11632108.448 -13145787.043\n22500 -19589945.565 10130779.624 -15161148.631\n23400 -18978898.864 8424354.564 -16921481.707\n24300 -18367195.179 6532275.726 -18397918.418\n25200 -17785838.528 4480374.218 -19566337.821\n26100 -17261484.892 2300080.948 -20407690.200\n27000 -16815451.580 27442.901 -20908250.804\n27900 -16462934.922 -2298021.046 -21059803.269\n28800 -16212461.530 -4634585.903 -20859752.875\n29700 -16065591.057 -6939665.629 -20311169.445\n30600 -16016880.693 -9171192.839 -19422759.322\n31500 -16054113.657 -11288987.237 -18208765.425\n32400 -16158785.836 -13256066.703 -16688794.079\n33300 -16306836.490 -15039856.015 -14887567.142\n34200 -16469600.799 -16613250.455 -12834598.058\n35100 -16614954.188 -17955495.095 -10563790.877\n36000 -16708610.852 -19052845.513 -8112962.090\n36900 -16715532.264 -19898981.956 -5523286.334\n37800 -16601395.687 -20495156.605 -2838668.714\n38700 -16334068.395 -20850062.497 -105048.532\n39600 -15885030.676 -20979422.624 2630358.302\n40500 -15230690.052 -20905308.504 5319868.217\n41400 -14353530.957 -20655208.722 7916177.456\n42300 -13243048.322 -20260879.066 10373232.438\n43200 -11896420.498 -19757016.408 12647104.830\n"}, "exit": 1, "output": "Sets, with a limit of 2 m\n  alpha: usable 0 to 15212 (4:13:33)\n    largest errors: 1.994 m (up 1.355, forward 1.419, sideways 0.354)\n    largest doubt: 0.264 m\n    may be over the limit at 15213: 1.996 m (up -1.357, forward -1.420, sideways -0.354), doubt 0.004 m\n  bravo: usable 14400 to 30000 (4:20:01)\n    largest errors: 1.990 m (up 0.981, forward 1.731, sideways 0.058)\n    largest doubt: 0.014 m\n    may be over the limit at 30001: 1.992 m (up -0.982, forward -1.733, sideways 0.039), doubt 0.008 m\n  charlie: usable 30600 to 43199 (3:30:00)\n    largest errors: 0.555 m (up 0.102, forward 0.544, sideways 0.103)\n    largest doubt: 0.221 m\n    the schedule ends\n\nSchedule, 0 to 43199 (12:00:00)\n  covered   0 to 15209 (4:13:30) by alpha\n  covered   15210 to 30000 (4:06:31) by bravo\n  uncovered 30001 to 30599 (0:09:59)\n  covered   30600 to 43199 (3:30:00) by charlie\n\nFAIL: 42601 s covered, 599 s uncovered, 1 gap, 0 unusable sets\n"}
{"about": "Frames begin at multiples of their length, wherever the schedule begins.", "args": ["--frame", "30", "upload.txt", "track.txt"], "files": {"upload.txt": "schedule 1007 1096\nlimit 2\nset a\n  start 1007\n  epoch 1007\n  semi_major_axis 26560000\n  eccentricity 0\n  inclination 55\n  node 10\n  perigee 0\n  mean_anomaly 0\n  radius_cos 0.93\nset b\n  start 1030\n  epoch 1007\n  semi_major_axis 26560000\n  eccentricity 0\n  inclination 55\n  node 10\n  perigee 0\n  mean_anomaly 0\n  radius_cos 2.88\n", "track.txt": "1007 26156493.9200 4612095.5988 0.0000\n1008 26156444.2522 4612376.4662 3173.3604\n1009 26156394.2080 4612657.2673 6346.7208\n1010 26156343.7874 4612938.0022 9520.0811\n1011 26156292.9903 4613218.6708 12693.4411\n1012 26156241.8168 4613499.2732 15866.8010\n1013 26156190.2669 4613779.8095 19040.1604\n1014 26156138.3405 4614060.2798 22213.5195\n1015 26156086.0376 4614340.6840 25386.8782\n1016 26156033.3582 4614621.0223 28560.2363\n1017 26155980.3024 4614901.2947 31733.5938\n1018 26155926.8701 4615181.5012 34906.9506\n1019 26155873.0612 4615461.6419 38080.3067\n1020 26155818.8759 4615741.7168 41253.6620\n1021 26155764.3140 4616021.7260 44427.0165\n1022 26155709.3756 4616301.6695 47600.3700\n1023 26155654.0607 4616581.5474 50773.7225\n1024 26155598.3692 4616861.3598 53947.0740\n1025 26155542.3011 4617141.1066 57120.4243\n1026 26155485.8565 4617420.7880 60293.7734\n1027 26155429.0354 4617700.4040 63467.1212\n1028 26155371.8376 4617979.9546 66640.4677\n1029 26155314.2632 4618259.4399 69813.8128\n1030 26155256.3123 4618538.8600 72987.1564\n1031 26155197.9847 4618818.2148 76160.4985\n1032 26155139.2806 4619097.5045 79333.8390\n1033 26155080.1998 4619376.7291 82507.1778\n1034 26155020.7423 4619655.8886 85680.5148\n1035 26154960.9083 4619934.9831 88853.8501\n1036 26154900.6976 4620214.0126 92027.1834\n1037 26154840.1102 4620492.9773 95200.5148\n1038 26154779.1461 4620771.8770 98373.8442\n1039 26154717.8054 4621050.7120 101547.1716\n1040 26154656.0880 4621329.4822 104720.4967\n1041 26154593.9939 4621608.1878 107893.8197\n1042 26154531.5231 4621886.8286 111067.1404\n1043 26154468.6756 4622165.4049 114240.4587\n1044 26154405.4514 4622443.9166 117413.7746\n1045 26154341.8504 4622722.3638 120587.0880\n1046 26154277.8727 4623000.7466 123760.3989\n1047 26154213.5183 4623279.0649 126933.7071\n1048 26154148.7871 4623557.3189 130107.0127\n1049 26154083.6792 4623835.5086 133280.3155\n1050 26154018.1945 4624113.6341 136453.6154\n1051 26153952.3330 4624391.6953 139626.9125\n1052 26153886.0947 4624669.6924 142800.2067\n1053 26153819.4797 4624947.6254 145973.4978\n1054 26153752.4878 4625225.4944 149146.7858\n1055 26153685.1192 4625503.2993 152320.0706\n1056 26153617.3737 4625781.0403 155493.3522\n1057 26153549.2514 4626058.7175 158666.6306\n1058 26153480.7522 4626336.3307 161839.9055\n1059 26153411.8762 4626613.8802 165013.1770\n1060 26153342.6234 4626891.3659 168186.4451\n1061 26153272.9937 4627168.7880 171359.7095\n1062 26153202.9871 4627446.1463 174532.9704\n1063 26153132.6037 4627723.4411 177706.2275\n1064 26153061.8433 4628000.6724 180879.4808\n1065 26152990.7061 4628277.8402 184052.7304\n1066 26152919.1920 4628554.9445 187225.9760\n1067 26152847.3010 4628831.9854 190399.2176\n1068 26152775.0330 4629108.9630 193572.4552\n1069 26152702.3882 4629385.8773 196745.6887\n1070 26152629.3664 4629662.7284 199918.9181\n1071 26152555.9677 4629939.5162 203092.1432\n1072 26152482.1920 4630216.2410 206265.3639\n1073 26152408.0393 4630492.9026 209438.5804\n1074 26152333.5097 4630769.5012 212611.7923\n1075 26152258.6032 4631046.0368 215784.9998\n1076 26152183.3196 4631322.5095 218958.2026\n1077 26152107.6591 4631598.9193 222131.4009\n1078 26152031.6215 4631875.2663 225304.5944\n1079 26151955.2070 4632151.5504 228477.7831\n1080 26151878.4154 4632427.7719 231650.9670\n1081 26151801.2469 4632703.9307 234824.1459\n1082 26151723.7013 4632980.0268 237997.3199\n1083 26151645.7786 4633256.0603 241170.4888\n1084 26151567.4789 4633532.0314 244343.6527\n1085 26151488.8022 4633807.9399 247516.8113\n1086 26151409.7484 4634083.7860 250689.9646\n1087 26151330.3176 4634359.5697 253863.1127\n1088 26151250.5096 4634635.2911 257036.2554\n1089 26151170.3246 4634910.9502 260209.3926\n1090 26151089.7625 4635186.5471 263382.5242\n1091 26151008.8233 4635462.0818 266555.6503\n1092 26150927.5070 4635737.5544 269728.7708\n1093 26150845.8136 4636012.9649 272901.8855\n1094 26150763.7430 4636288.3134 276074.9944\n1095 26150681.2954 4636563.5999 279248.0974\n1096 26150598.4706 4636838.8245 282421.1945\n"}, "exit": 0, "output": "Sets, with a limit of 2 m\n  a: usable 1007 to 1065 (0:00:59)\n    largest errors: 1.970 m (up 1.970, forward 0.000, sideways 0.000)\n    over the limit at 1066: 2.020 m (up -2.020, forward 0.000, sideways 0.000)\n  b: usable 1030 to 1096 (0:01:07)\n    largest errors: 1.730 m (up 1.730, forward 0.000, sideways 0.000)\n    the schedule ends\n\nSchedule, 1007 to 1096 (0:01:30)\n  covered   1007 to 1049 (0:00:43) by a\n  covered   1050 to 1096 (0:00:47) by b\n\nPASS: 90 s covered, 0 s uncovered, 0 gaps, 0 unusable sets\n"}
{"about": "A handover that's at a frame's first second stays.", "args": ["--frame", "6", "upload.txt", "-"], "files": {"upload.txt": "schedule 1000 1099\nlimit 2\nset a\n  start 1000\n  epoch 1000\n  semi_major_axis 26560000\n  eccentricity 0\n  inclination 55\n  node 10\n  perigee 0\n  mean_anomaly 0\n  radius_cos 0.48\nset b\n  start 1015\n  epoch 1000\n  semi_major_axis 26560000\n  eccentricity 0\n  inclination 55\n  node 10\n  perigee 0\n  mean_anomaly 0\n  radius_cos 1.93\nset c\n  start 1040\n  epoch 1000\n  semi_major_axis 26560000\n  eccentricity 0\n  inclination 55\n  node 10\n  perigee 0\n  mean_anomaly 0\n  radius_cos 3.58\n"}, "input": "1000 26156493.9200 4612095.5988 0.0000\n1001 26156444.2522 4612376.4662 3173.3604\n1002 26156394.2080 4612657.2673 6346.7208\n1003 26156343.7874 4612938.0022 9520.0811\n1004 26156292.9903 4613218.6708 12693.4411\n1005 26156241.8168 4613499.2732 15866.8010\n1006 26156190.2669 4613779.8095 19040.1604\n1007 26156138.3405 4614060.2798 22213.5195\n1008 26156086.0376 4614340.6840 25386.8782\n1009 26156033.3582 4614621.0223 28560.2363\n1010 26155980.3024 4614901.2947 31733.5938\n1011 26155926.8701 4615181.5012 34906.9506\n1012 26155873.0612 4615461.6419 38080.3067\n1013 26155818.8759 4615741.7168 41253.6620\n1014 26155764.3140 4616021.7260 44427.0165\n1015 26155709.3756 4616301.6695 47600.3700\n1016 26155654.0607 4616581.5474 50773.7225\n1017 26155598.3692 4616861.3598 53947.0740\n1018 26155542.3011 4617141.1066 57120.4243\n1019 26155485.8565 4617420.7880 60293.7734\n1020 26155429.0354 4617700.4040 63467.1212\n1021 26155371.8376 4617979.9546 66640.4677\n1022 26155314.2632 4618259.4399 69813.8128\n1023 26155256.3123 4618538.8600 72987.1564\n1024 26155197.9847 4618818.2148 76160.4985\n1025 26155139.2806 4619097.5045 79333.8390\n1026 26155080.1998 4619376.7291 82507.1778\n1027 26155020.7423 4619655.8886 85680.5148\n1028 26154960.9083 4619934.9831 88853.8501\n1029 26154900.6976 4620214.0126 92027.1834\n1030 26154840.1102 4620492.9773 95200.5148\n1031 26154779.1461 4620771.8770 98373.8442\n1032 26154717.8054 4621050.7120 101547.1716\n1033 26154656.0880 4621329.4822 104720.4967\n1034 26154593.9939 4621608.1878 107893.8197\n1035 26154531.5231 4621886.8286 111067.1404\n1036 26154468.6756 4622165.4049 114240.4587\n1037 26154405.4514 4622443.9166 117413.7746\n1038 26154341.8504 4622722.3638 120587.0880\n1039 26154277.8727 4623000.7466 123760.3989\n1040 26154213.5183 4623279.0649 126933.7071\n1041 26154148.7871 4623557.3189 130107.0127\n1042 26154083.6792 4623835.5086 133280.3155\n1043 26154018.1945 4624113.6341 136453.6154\n1044 26153952.3330 4624391.6953 139626.9125\n1045 26153886.0947 4624669.6924 142800.2067\n1046 26153819.4797 4624947.6254 145973.4978\n1047 26153752.4878 4625225.4944 149146.7858\n1048 26153685.1192 4625503.2993 152320.0706\n1049 26153617.3737 4625781.0403 155493.3522\n1050 26153549.2514 4626058.7175 158666.6306\n1051 26153480.7522 4626336.3307 161839.9055\n1052 26153411.8762 4626613.8802 165013.1770\n1053 26153342.6234 4626891.3659 168186.4451\n1054 26153272.9937 4627168.7880 171359.7095\n1055 26153202.9871 4627446.1463 174532.9704\n1056 26153132.6037 4627723.4411 177706.2275\n1057 26153061.8433 4628000.6724 180879.4808\n1058 26152990.7061 4628277.8402 184052.7304\n1059 26152919.1920 4628554.9445 187225.9760\n1060 26152847.3010 4628831.9854 190399.2176\n1061 26152775.0330 4629108.9630 193572.4552\n1062 26152702.3882 4629385.8773 196745.6887\n1063 26152629.3664 4629662.7284 199918.9181\n1064 26152555.9677 4629939.5162 203092.1432\n1065 26152482.1920 4630216.2410 206265.3639\n1066 26152408.0393 4630492.9026 209438.5804\n1067 26152333.5097 4630769.5012 212611.7923\n1068 26152258.6032 4631046.0368 215784.9998\n1069 26152183.3196 4631322.5095 218958.2026\n1070 26152107.6591 4631598.9193 222131.4009\n1071 26152031.6215 4631875.2663 225304.5944\n1072 26151955.2070 4632151.5504 228477.7831\n1073 26151878.4154 4632427.7719 231650.9670\n1074 26151801.2469 4632703.9307 234824.1459\n1075 26151723.7013 4632980.0268 237997.3199\n1076 26151645.7786 4633256.0603 241170.4888\n1077 26151567.4789 4633532.0314 244343.6527\n1078 26151488.8022 4633807.9399 247516.8113\n1079 26151409.7484 4634083.7860 250689.9646\n1080 26151330.3176 4634359.5697 253863.1127\n1081 26151250.5096 4634635.2911 257036.2554\n1082 26151170.3246 4634910.9502 260209.3926\n1083 26151089.7625 4635186.5471 263382.5242\n1084 26151008.8233 4635462.0818 266555.6503\n1085 26150927.5070 4635737.5544 269728.7708\n1086 26150845.8136 4636012.9649 272901.8855\n1087 26150763.7430 4636288.3134 276074.9944\n1088 26150681.2954 4636563.5999 279248.0974\n1089 26150598.4706 4636838.8245 282421.1945\n1090 26150515.2686 4637113.9872 285594.2857\n1091 26150431.6895 4637389.0881 288767.3707\n1092 26150347.7332 4637664.1272 291940.4496\n1093 26150263.3998 4637939.1046 295113.5224\n1094 26150178.6892 4638214.0203 298286.5888\n1095 26150093.6014 4638488.8744 301459.6490\n1096 26150008.1364 4638763.6670 304632.7027\n1097 26149922.2942 4639038.3980 307805.7500\n1098 26149836.0748 4639313.0675 310978.7907\n1099 26149749.4782 4639587.6757 314151.8248\n", "exit": 0, "output": "Sets, with a limit of 2 m\n  a: usable 1000 to 1049 (0:00:50)\n    largest errors: 1.970 m (up 1.970, forward 0.000, sideways 0.000)\n    over the limit at 1050: 2.020 m (up -2.020, forward 0.000, sideways 0.000)\n  b: usable 1015 to 1078 (0:01:04)\n    largest errors: 1.970 m (up 1.970, forward 0.000, sideways 0.000)\n    over the limit at 1079: 2.020 m (up -2.020, forward 0.000, sideways 0.000)\n  c: usable 1040 to 1099 (0:01:00)\n    largest errors: 1.580 m (up 1.580, forward 0.000, sideways 0.000)\n    the schedule ends\n\nSchedule, 1000 to 1099 (0:01:40)\n  covered   1000 to 1049 (0:00:50) by a\n  covered   1050 to 1073 (0:00:24) by b\n  covered   1074 to 1099 (0:00:26) by c\n\nPASS: 100 s covered, 0 s uncovered, 0 gaps, 0 unusable sets\n"}
{"about": "Two handovers fall in one frame.", "args": ["--frame", "30", "upload.txt", "track.txt"], "files": {"upload.txt": "schedule 1000 1089\nlimit 2\nset a\n  start 1000\n  epoch 1000\n  semi_major_axis 26560000\n  eccentricity 0\n  inclination 55\n  node 10\n  perigee 0\n  mean_anomaly 0\n  radius_cos 0.73\nset b\n  start 1010\n  epoch 1000\n  semi_major_axis 26560000\n  eccentricity 0\n  inclination 55\n  node 10\n  perigee 0\n  mean_anomaly 0\n  radius_cos 1.48\nset c\n  start 1030\n  epoch 1000\n  semi_major_axis 26560000\n  eccentricity 0\n  inclination 55\n  node 10\n  perigee 0\n  mean_anomaly 0\n  radius_cos 2.98\n", "track.txt": "1000 26156493.9200 4612095.5988 0.0000\n1001 26156444.2522 4612376.4662 3173.3604\n1002 26156394.2080 4612657.2673 6346.7208\n1003 26156343.7874 4612938.0022 9520.0811\n1004 26156292.9903 4613218.6708 12693.4411\n1005 26156241.8168 4613499.2732 15866.8010\n1006 26156190.2669 4613779.8095 19040.1604\n1007 26156138.3405 4614060.2798 22213.5195\n1008 26156086.0376 4614340.6840 25386.8782\n1009 26156033.3582 4614621.0223 28560.2363\n1010 26155980.3024 4614901.2947 31733.5938\n1011 26155926.8701 4615181.5012 34906.9506\n1012 26155873.0612 4615461.6419 38080.3067\n1013 26155818.8759 4615741.7168 41253.6620\n1014 26155764.3140 4616021.7260 44427.0165\n1015 26155709.3756 4616301.6695 47600.3700\n1016 26155654.0607 4616581.5474 50773.7225\n1017 26155598.3692 4616861.3598 53947.0740\n1018 26155542.3011 4617141.1066 57120.4243\n1019 26155485.8565 4617420.7880 60293.7734\n1020 26155429.0354 4617700.4040 63467.1212\n1021 26155371.8376 4617979.9546 66640.4677\n1022 26155314.2632 4618259.4399 69813.8128\n1023 26155256.3123 4618538.8600 72987.1564\n1024 26155197.9847 4618818.2148 76160.4985\n1025 26155139.2806 4619097.5045 79333.8390\n1026 26155080.1998 4619376.7291 82507.1778\n1027 26155020.7423 4619655.8886 85680.5148\n1028 26154960.9083 4619934.9831 88853.8501\n1029 26154900.6976 4620214.0126 92027.1834\n1030 26154840.1102 4620492.9773 95200.5148\n1031 26154779.1461 4620771.8770 98373.8442\n1032 26154717.8054 4621050.7120 101547.1716\n1033 26154656.0880 4621329.4822 104720.4967\n1034 26154593.9939 4621608.1878 107893.8197\n1035 26154531.5231 4621886.8286 111067.1404\n1036 26154468.6756 4622165.4049 114240.4587\n1037 26154405.4514 4622443.9166 117413.7746\n1038 26154341.8504 4622722.3638 120587.0880\n1039 26154277.8727 4623000.7466 123760.3989\n1040 26154213.5183 4623279.0649 126933.7071\n1041 26154148.7871 4623557.3189 130107.0127\n1042 26154083.6792 4623835.5086 133280.3155\n1043 26154018.1945 4624113.6341 136453.6154\n1044 26153952.3330 4624391.6953 139626.9125\n1045 26153886.0947 4624669.6924 142800.2067\n1046 26153819.4797 4624947.6254 145973.4978\n1047 26153752.4878 4625225.4944 149146.7858\n1048 26153685.1192 4625503.2993 152320.0706\n1049 26153617.3737 4625781.0403 155493.3522\n1050 26153549.2514 4626058.7175 158666.6306\n1051 26153480.7522 4626336.3307 161839.9055\n1052 26153411.8762 4626613.8802 165013.1770\n1053 26153342.6234 4626891.3659 168186.4451\n1054 26153272.9937 4627168.7880 171359.7095\n1055 26153202.9871 4627446.1463 174532.9704\n1056 26153132.6037 4627723.4411 177706.2275\n1057 26153061.8433 4628000.6724 180879.4808\n1058 26152990.7061 4628277.8402 184052.7304\n1059 26152919.1920 4628554.9445 187225.9760\n1060 26152847.3010 4628831.9854 190399.2176\n1061 26152775.0330 4629108.9630 193572.4552\n1062 26152702.3882 4629385.8773 196745.6887\n1063 26152629.3664 4629662.7284 199918.9181\n1064 26152555.9677 4629939.5162 203092.1432\n1065 26152482.1920 4630216.2410 206265.3639\n1066 26152408.0393 4630492.9026 209438.5804\n1067 26152333.5097 4630769.5012 212611.7923\n1068 26152258.6032 4631046.0368 215784.9998\n1069 26152183.3196 4631322.5095 218958.2026\n1070 26152107.6591 4631598.9193 222131.4009\n1071 26152031.6215 4631875.2663 225304.5944\n1072 26151955.2070 4632151.5504 228477.7831\n1073 26151878.4154 4632427.7719 231650.9670\n1074 26151801.2469 4632703.9307 234824.1459\n1075 26151723.7013 4632980.0268 237997.3199\n1076 26151645.7786 4633256.0603 241170.4888\n1077 26151567.4789 4633532.0314 244343.6527\n1078 26151488.8022 4633807.9399 247516.8113\n1079 26151409.7484 4634083.7860 250689.9646\n1080 26151330.3176 4634359.5697 253863.1127\n1081 26151250.5096 4634635.2911 257036.2554\n1082 26151170.3246 4634910.9502 260209.3926\n1083 26151089.7625 4635186.5471 263382.5242\n1084 26151008.8233 4635462.0818 266555.6503\n1085 26150927.5070 4635737.5544 269728.7708\n1086 26150845.8136 4636012.9649 272901.8855\n1087 26150763.7430 4636288.3134 276074.9944\n1088 26150681.2954 4636563.5999 279248.0974\n1089 26150598.4706 4636838.8245 282421.1945\n"}, "exit": 0, "output": "Sets, with a limit of 2 m\n  a: usable 1000 to 1054 (0:00:55)\n    largest errors: 1.970 m (up 1.970, forward 0.000, sideways 0.000)\n    over the limit at 1055: 2.020 m (up -2.020, forward 0.000, sideways 0.000)\n  b: usable 1010 to 1069 (0:01:00)\n    largest errors: 1.970 m (up 1.970, forward 0.000, sideways 0.000)\n    over the limit at 1070: 2.020 m (up -2.020, forward 0.000, sideways 0.000)\n  c: usable 1030 to 1089 (0:01:00)\n    largest errors: 1.480 m (up 1.480, forward 0.000, sideways 0.000)\n    the schedule ends\n\nSchedule, 1000 to 1089 (0:01:30)\n  covered   1000 to 1049 (0:00:50) by a\n  covered   1050 to 1089 (0:00:40) by c\n\nPASS: 90 s covered, 0 s uncovered, 0 gaps, 0 unusable sets\n"}
{"about": "The edges of a gap stay.", "args": ["--frame", "30", "upload.txt", "track.txt"], "files": {"upload.txt": "schedule 1003 1112\nlimit 2\nset a\n  start 1003\n  epoch 1003\n  semi_major_axis 26560000\n  eccentricity 0\n  inclination 55\n  node 10\n  perigee 0\n  mean_anomaly 0\n  radius_cos 1.33\nset b\n  start 1043\n  epoch 1003\n  semi_major_axis 26560000\n  eccentricity 0\n  inclination 55\n  node 10\n  perigee 0\n  mean_anomaly 0\n  radius_cos 2.23\nset c\n  start 1055\n  epoch 1003\n  semi_major_axis 26560000\n  eccentricity 0\n  inclination 55\n  node 10\n  perigee 0\n  mean_anomaly 0\n  radius_cos 4.08\n", "track.txt": "1003 26156493.9200 4612095.5988 0.0000\n1004 26156444.2522 4612376.4662 3173.3604\n1005 26156394.2080 4612657.2673 6346.7208\n1006 26156343.7874 4612938.0022 9520.0811\n1007 26156292.9903 4613218.6708 12693.4411\n1008 26156241.8168 4613499.2732 15866.8010\n1009 26156190.2669 4613779.8095 19040.1604\n1010 26156138.3405 4614060.2798 22213.5195\n1011 26156086.0376 4614340.6840 25386.8782\n1012 26156033.3582 4614621.0223 28560.2363\n1013 26155980.3024 4614901.2947 31733.5938\n1014 26155926.8701 4615181.5012 34906.9506\n1015 26155873.0612 4615461.6419 38080.3067\n1016 26155818.8759 4615741.7168 41253.6620\n1017 26155764.3140 4616021.7260 44427.0165\n1018 26155709.3756 4616301.6695 47600.3700\n1019 26155654.0607 4616581.5474 50773.7225\n1020 26155598.3692 4616861.3598 53947.0740\n1021 26155542.3011 4617141.1066 57120.4243\n1022 26155485.8565 4617420.7880 60293.7734\n1023 26155429.0354 4617700.4040 63467.1212\n1024 26155371.8376 4617979.9546 66640.4677\n1025 26155314.2632 4618259.4399 69813.8128\n1026 26155256.3123 4618538.8600 72987.1564\n1027 26155197.9847 4618818.2148 76160.4985\n1028 26155139.2806 4619097.5045 79333.8390\n1029 26155080.1998 4619376.7291 82507.1778\n1030 26155020.7423 4619655.8886 85680.5148\n1031 26154960.9083 4619934.9831 88853.8501\n1032 26154900.6976 4620214.0126 92027.1834\n1033 26154840.1102 4620492.9773 95200.5148\n1034 26154779.1461 4620771.8770 98373.8442\n1035 26154717.8054 4621050.7120 101547.1716\n1036 26154656.0880 4621329.4822 104720.4967\n1043 26154213.5183 4623279.0649 126933.7071\n1044 26154148.7871 4623557.3189 130107.0127\n1045 26154083.6792 4623835.5086 133280.3155\n1046 26154018.1945 4624113.6341 136453.6154\n1047 26153952.3330 4624391.6953 139626.9125\n1048 26153886.0947 4624669.6924 142800.2067\n1049 26153819.4797 4624947.6254 145973.4978\n1050 26153752.4878 4625225.4944 149146.7858\n1051 26153685.1192 4625503.2993 152320.0706\n1052 26153617.3737 4625781.0403 155493.3522\n1053 26153549.2514 4626058.7175 158666.6306\n1054 26153480.7522 4626336.3307 161839.9055\n1055 26153411.8762 4626613.8802 165013.1770\n1056 26153342.6234 4626891.3659 168186.4451\n1057 26153272.9937 4627168.7880 171359.7095\n1058 26153202.9871 4627446.1463 174532.9704\n1059 26153132.6037 4627723.4411 177706.2275\n1060 26153061.8433 4628000.6724 180879.4808\n1061 26152990.7061 4628277.8402 184052.7304\n1062 26152919.1920 4628554.9445 187225.9760\n1063 26152847.3010 4628831.9854 190399.2176\n1064 26152775.0330 4629108.9630 193572.4552\n1065 26152702.3882 4629385.8773 196745.6887\n1066 26152629.3664 4629662.7284 199918.9181\n1067 26152555.9677 4629939.5162 203092.1432\n1068 26152482.1920 4630216.2410 206265.3639\n1069 26152408.0393 4630492.9026 209438.5804\n1070 26152333.5097 4630769.5012 212611.7923\n1071 26152258.6032 4631046.0368 215784.9998\n1072 26152183.3196 4631322.5095 218958.2026\n1073 26152107.6591 4631598.9193 222131.4009\n1074 26152031.6215 4631875.2663 225304.5944\n1075 26151955.2070 4632151.5504 228477.7831\n1076 26151878.4154 4632427.7719 231650.9670\n1077 26151801.2469 4632703.9307 234824.1459\n1078 26151723.7013 4632980.0268 237997.3199\n1079 26151645.7786 4633256.0603 241170.4888\n1080 26151567.4789 4633532.0314 244343.6527\n1081 26151488.8022 4633807.9399 247516.8113\n1082 26151409.7484 4634083.7860 250689.9646\n1083 26151330.3176 4634359.5697 253863.1127\n1084 26151250.5096 4634635.2911 257036.2554\n1085 26151170.3246 4634910.9502 260209.3926\n1086 26151089.7625 4635186.5471 263382.5242\n1087 26151008.8233 4635462.0818 266555.6503\n1088 26150927.5070 4635737.5544 269728.7708\n1089 26150845.8136 4636012.9649 272901.8855\n1090 26150763.7430 4636288.3134 276074.9944\n1091 26150681.2954 4636563.5999 279248.0974\n1092 26150598.4706 4636838.8245 282421.1945\n1093 26150515.2686 4637113.9872 285594.2857\n1094 26150431.6895 4637389.0881 288767.3707\n1095 26150347.7332 4637664.1272 291940.4496\n1096 26150263.3998 4637939.1046 295113.5224\n1097 26150178.6892 4638214.0203 298286.5888\n1098 26150093.6014 4638488.8744 301459.6490\n1099 26150008.1364 4638763.6670 304632.7027\n1100 26149922.2942 4639038.3980 307805.7500\n1101 26149836.0748 4639313.0675 310978.7907\n1102 26149749.4782 4639587.6757 314151.8248\n1103 26149662.5044 4639862.2224 317324.8522\n1104 26149575.1534 4640136.7079 320497.8730\n1105 26149487.4251 4640411.1320 323670.8869\n1106 26149399.3196 4640685.4950 326843.8939\n1107 26149310.8368 4640959.7968 330016.8940\n1108 26149221.9767 4641234.0375 333189.8870\n1109 26149132.7394 4641508.2171 336362.8730\n1110 26149043.1249 4641782.3357 339535.8519\n1111 26148953.1330 4642056.3933 342708.8235\n1112 26148862.7638 4642330.3901 345881.7879\n"}, "exit": 1, "output": "Sets, with a limit of 2 m\n  a: usable 1003 to 1036 (0:00:34)\n    largest errors: 1.330 m (up 1.330, forward 0.000, sideways 0.000)\n    the track has no position at 1037\n  b: usable 1043 to 1087 (0:00:45)\n    largest errors: 1.971 m (up 1.971, forward 0.000, sideways 0.000)\n    over the limit at 1088: 2.021 m (up -2.021, forward 0.000, sideways 0.000)\n  c: usable 1055 to 1112 (0:00:58)\n    largest errors: 1.480 m (up 1.480, forward 0.000, sideways 0.000)\n    the schedule ends\n\nSchedule, 1003 to 1112 (0:01:50)\n  covered   1003 to 1036 (0:00:34) by a\n  uncovered 1037 to 1042 (0:00:06)\n  covered   1043 to 1079 (0:00:37) by b\n  covered   1080 to 1112 (0:00:33) by c\n\nFAIL: 104 s covered, 6 s uncovered, 1 gap, 0 unusable sets\n"}
{"about": "Nothing moves without --frame.", "args": ["upload.txt", "track.txt"], "files": {"upload.txt": "schedule 1007 1096\nlimit 2\nset a\n  start 1007\n  epoch 1007\n  semi_major_axis 26560000\n  eccentricity 0\n  inclination 55\n  node 10\n  perigee 0\n  mean_anomaly 0\n  radius_cos 0.93\nset b\n  start 1030\n  epoch 1007\n  semi_major_axis 26560000\n  eccentricity 0\n  inclination 55\n  node 10\n  perigee 0\n  mean_anomaly 0\n  radius_cos 2.88\n", "track.txt": "1007 26156493.9200 4612095.5988 0.0000\n1008 26156444.2522 4612376.4662 3173.3604\n1009 26156394.2080 4612657.2673 6346.7208\n1010 26156343.7874 4612938.0022 9520.0811\n1011 26156292.9903 4613218.6708 12693.4411\n1012 26156241.8168 4613499.2732 15866.8010\n1013 26156190.2669 4613779.8095 19040.1604\n1014 26156138.3405 4614060.2798 22213.5195\n1015 26156086.0376 4614340.6840 25386.8782\n1016 26156033.3582 4614621.0223 28560.2363\n1017 26155980.3024 4614901.2947 31733.5938\n1018 26155926.8701 4615181.5012 34906.9506\n1019 26155873.0612 4615461.6419 38080.3067\n1020 26155818.8759 4615741.7168 41253.6620\n1021 26155764.3140 4616021.7260 44427.0165\n1022 26155709.3756 4616301.6695 47600.3700\n1023 26155654.0607 4616581.5474 50773.7225\n1024 26155598.3692 4616861.3598 53947.0740\n1025 26155542.3011 4617141.1066 57120.4243\n1026 26155485.8565 4617420.7880 60293.7734\n1027 26155429.0354 4617700.4040 63467.1212\n1028 26155371.8376 4617979.9546 66640.4677\n1029 26155314.2632 4618259.4399 69813.8128\n1030 26155256.3123 4618538.8600 72987.1564\n1031 26155197.9847 4618818.2148 76160.4985\n1032 26155139.2806 4619097.5045 79333.8390\n1033 26155080.1998 4619376.7291 82507.1778\n1034 26155020.7423 4619655.8886 85680.5148\n1035 26154960.9083 4619934.9831 88853.8501\n1036 26154900.6976 4620214.0126 92027.1834\n1037 26154840.1102 4620492.9773 95200.5148\n1038 26154779.1461 4620771.8770 98373.8442\n1039 26154717.8054 4621050.7120 101547.1716\n1040 26154656.0880 4621329.4822 104720.4967\n1041 26154593.9939 4621608.1878 107893.8197\n1042 26154531.5231 4621886.8286 111067.1404\n1043 26154468.6756 4622165.4049 114240.4587\n1044 26154405.4514 4622443.9166 117413.7746\n1045 26154341.8504 4622722.3638 120587.0880\n1046 26154277.8727 4623000.7466 123760.3989\n1047 26154213.5183 4623279.0649 126933.7071\n1048 26154148.7871 4623557.3189 130107.0127\n1049 26154083.6792 4623835.5086 133280.3155\n1050 26154018.1945 4624113.6341 136453.6154\n1051 26153952.3330 4624391.6953 139626.9125\n1052 26153886.0947 4624669.6924 142800.2067\n1053 26153819.4797 4624947.6254 145973.4978\n1054 26153752.4878 4625225.4944 149146.7858\n1055 26153685.1192 4625503.2993 152320.0706\n1056 26153617.3737 4625781.0403 155493.3522\n1057 26153549.2514 4626058.7175 158666.6306\n1058 26153480.7522 4626336.3307 161839.9055\n1059 26153411.8762 4626613.8802 165013.1770\n1060 26153342.6234 4626891.3659 168186.4451\n1061 26153272.9937 4627168.7880 171359.7095\n1062 26153202.9871 4627446.1463 174532.9704\n1063 26153132.6037 4627723.4411 177706.2275\n1064 26153061.8433 4628000.6724 180879.4808\n1065 26152990.7061 4628277.8402 184052.7304\n1066 26152919.1920 4628554.9445 187225.9760\n1067 26152847.3010 4628831.9854 190399.2176\n1068 26152775.0330 4629108.9630 193572.4552\n1069 26152702.3882 4629385.8773 196745.6887\n1070 26152629.3664 4629662.7284 199918.9181\n1071 26152555.9677 4629939.5162 203092.1432\n1072 26152482.1920 4630216.2410 206265.3639\n1073 26152408.0393 4630492.9026 209438.5804\n1074 26152333.5097 4630769.5012 212611.7923\n1075 26152258.6032 4631046.0368 215784.9998\n1076 26152183.3196 4631322.5095 218958.2026\n1077 26152107.6591 4631598.9193 222131.4009\n1078 26152031.6215 4631875.2663 225304.5944\n1079 26151955.2070 4632151.5504 228477.7831\n1080 26151878.4154 4632427.7719 231650.9670\n1081 26151801.2469 4632703.9307 234824.1459\n1082 26151723.7013 4632980.0268 237997.3199\n1083 26151645.7786 4633256.0603 241170.4888\n1084 26151567.4789 4633532.0314 244343.6527\n1085 26151488.8022 4633807.9399 247516.8113\n1086 26151409.7484 4634083.7860 250689.9646\n1087 26151330.3176 4634359.5697 253863.1127\n1088 26151250.5096 4634635.2911 257036.2554\n1089 26151170.3246 4634910.9502 260209.3926\n1090 26151089.7625 4635186.5471 263382.5242\n1091 26151008.8233 4635462.0818 266555.6503\n1092 26150927.5070 4635737.5544 269728.7708\n1093 26150845.8136 4636012.9649 272901.8855\n1094 26150763.7430 4636288.3134 276074.9944\n1095 26150681.2954 4636563.5999 279248.0974\n1096 26150598.4706 4636838.8245 282421.1945\n"}, "exit": 0, "output": "Sets, with a limit of 2 m\n  a: usable 1007 to 1065 (0:00:59)\n    largest errors: 1.970 m (up 1.970, forward 0.000, sideways 0.000)\n    over the limit at 1066: 2.020 m (up -2.020, forward 0.000, sideways 0.000)\n  b: usable 1030 to 1096 (0:01:07)\n    largest errors: 1.730 m (up 1.730, forward 0.000, sideways 0.000)\n    the schedule ends\n\nSchedule, 1007 to 1096 (0:01:30)\n  covered   1007 to 1065 (0:00:59) by a\n  covered   1066 to 1096 (0:00:31) by b\n\nPASS: 90 s covered, 0 s uncovered, 0 gaps, 0 unusable sets\n"}
{"about": "The frame is too short.", "args": ["--frame", "0", "upload.txt", "track.txt"], "files": {"upload.txt": "schedule 1000 1002\nlimit 2\nset a\n  start 1000\n  epoch 1000\n  semi_major_axis 26560000\n  eccentricity 0\n  inclination 55\n  node 10\n  perigee 0\n  mean_anomaly 0\n  radius_cos 0.48\n", "track.txt": "1000 26156493.9200 4612095.5988 0.0000\n1001 26156444.2522 4612376.4662 3173.3604\n1002 26156394.2080 4612657.2673 6346.7208\n"}, "exit": 2, "output": "", "error_has": "--frame"}
{"about": "The frame is too long.", "args": ["--frame", "3601", "upload.txt", "track.txt"], "files": {"upload.txt": "schedule 1000 1002\nlimit 2\nset a\n  start 1000\n  epoch 1000\n  semi_major_axis 26560000\n  eccentricity 0\n  inclination 55\n  node 10\n  perigee 0\n  mean_anomaly 0\n  radius_cos 0.48\n", "track.txt": "1000 26156493.9200 4612095.5988 0.0000\n1001 26156444.2522 4612376.4662 3173.3604\n1002 26156394.2080 4612657.2673 6346.7208\n"}, "exit": 2, "output": "", "error_has": "--frame"}
{"about": "A handover that can't move is flagged.", "args": ["--step", "900", "--frame", "30", "upload.txt", "track.txt"], "files": {"upload.txt": "schedule 0 29999\nlimit 2\nset alpha\n  start 0\n  epoch 7200\n  semi_major_axis 26518748.563\n  eccentricity 0.0117901718\n  inclination 51.717647407\n  node 3.728804503\n  perigee 84.425778035\n  mean_anomaly 12.759658181\n  motion_offset 0.029374842\n  node_rate -0.044026453\n  inclination_rate 0.001244255\n  radius_sin 59.26\n  radius_cos 201.292\n  latitude_sin 0.000449939\n  latitude_cos 0.000178682\n  inclination_sin -1.44e-07\n  inclination_cos -1.3514e-05\nset bravo\n  start 15212\n  epoch 21600\n  semi_major_axis 26518773.212\n  eccentricity 0.0117923965\n  inclination 51.717971491\n  node -56.442664368\n  perigee 84.427314317\n  mean_anomaly 133.384155811\n  motion_offset 0.028359794\n  node_rate -0.041563107\n  inclination_rate 0.001245932\n  radius_sin 41.133\n  radius_cos 185.587\n  latitude_sin 0.00047348\n  latitude_cos 0.000118748\n  inclination_sin -7.923e-06\n  inclination_cos 8.269e-06\n", "track.txt": "0 12400000.000 19800000.000 12100000.000\n900 10874928.330 19248914.711 14209186.860\n1800 9127900.653 18653355.573 16065963.365\n2700 7178468.504 18048317.319 17636556.587\n3600 5053593.094 17466090.916 18892282.507\n4500 2786808.826 16934903.793 19810151.657\n5400 417108.760 16477735.312 20373358.725\n6300 -2012402.695 16111361.204 20571640.680\n7200 -4456033.008 15845670.441 20401492.083\n8100 -6867135.100 15683285.339 19866230.971\n9000 -9199780.328 15619501.307 18975913.839\n9900 -11410398.366 15642547.412 17747103.353\n10800 -13459313.705 15734153.828 16202497.362\n11700 -15312114.267 15870398.041 14370432.069\n12600 -16940796.625 16022789.381 12284275.851\n13500 -18324643.744 16159541.489 9981732.806\n14400 -19450804.323 16246975.305 7504076.758\n15300 -20314556.860 16250991.187 4895337.024\n16200 -20919255.648 16138547.900 2201456.897\n17100 -21275969.309 15879088.208 -530555.381\n18000 -21402834.609 15445855.327 -3253465.220\n18900 -21324158.623 14817051.124 -5920624.187\n19800 -21069310.634 13976795.088 -8486743.306\n20700 -20671451.253 12915852.305 -10908616.626\n21600 -20166150.141 11632108.448 -13145787.043\n22500 -19589945.565 10130779.624 -15161148.631\n23400 -18978898.864 8424354.564 -16921481.707\n24300 -18367195.179 6532275.726 -18397918.418\n25200 -17785838.528 4480374.218 -19566337.821\n26100 -17261484.892 2300080.948 -20407690.200\n27000 -16815451.580 27442.901 -20908250.804\n27900 -16462934.922 -2298021.046 -21059803.269\n28800 -16212461.530 -4634585.903 -20859752.875\n29700 -16065591.057 -6939665.629 -20311169.445\n30600 -16016880.693 -9171192.839 -19422759.322\n31500 -16054113.657 -11288987.237 -18208765.425\n32400 -16158785.836 -13256066.703 -16688794.079\n33300 -16306836.490 -15039856.015 -14887567.142\n34200 -16469600.799 -16613250.455 -12834598.058\n35100 -16614954.188 -17955495.095 -10563790.877\n36000 -16708610.852 -19052845.513 -8112962.090\n36900 -16715532.264 -19898981.956 -5523286.334\n37800 -16601395.687 -20495156.605 -2838668.714\n38700 -16334068.395 -20850062.497 -105048.532\n39600 -15885030.676 -20979422.624 2630358.302\n40500 -15230690.052 -20905308.504 5319868.217\n41400 -14353530.957 -20655208.722 7916177.456\n42300 -13243048.322 -20260879.066 10373232.438\n43200 -11896420.498 -19757016.408 12647104.830\n"}, "exit": 0, "output": "Sets, with a limit of 2 m\n  alpha: usable 0 to 15212 (4:13:33)\n    largest errors: 1.994 m (up 1.355, forward 1.419, sideways 0.354)\n    largest doubt: 0.264 m\n    may be over the limit at 15213: 1.996 m (up -1.357, forward -1.420, sideways -0.354), doubt 0.004 m\n  bravo: usable 15212 to 29999 (4:06:28)\n    largest errors: 1.989 m (up 0.980, forward 1.730, sideways 0.039)\n    largest doubt: 0.013 m\n    the schedule ends\n\nSchedule, 0 to 29999 (8:20:00)\n  covered   0 to 15212 (4:13:33) by alpha\n  covered   15213 to 29999 (4:06:27) by bravo\n    takes over in mid-frame: needs a start no later than 15210\n\nPASS: 30000 s covered, 0 s uncovered, 0 gaps, 0 unusable sets\n"}
{"about": "The new set starts one second too late.", "args": ["--frame", "30", "upload.txt", "track.txt"], "files": {"upload.txt": "schedule 1007 1096\nlimit 2\nset a\n  start 1007\n  epoch 1007\n  semi_major_axis 26560000\n  eccentricity 0\n  inclination 55\n  node 10\n  perigee 0\n  mean_anomaly 0\n  radius_cos 0.93\nset b\n  start 1051\n  epoch 1007\n  semi_major_axis 26560000\n  eccentricity 0\n  inclination 55\n  node 10\n  perigee 0\n  mean_anomaly 0\n  radius_cos 2.88\n", "track.txt": "1007 26156493.9200 4612095.5988 0.0000\n1008 26156444.2522 4612376.4662 3173.3604\n1009 26156394.2080 4612657.2673 6346.7208\n1010 26156343.7874 4612938.0022 9520.0811\n1011 26156292.9903 4613218.6708 12693.4411\n1012 26156241.8168 4613499.2732 15866.8010\n1013 26156190.2669 4613779.8095 19040.1604\n1014 26156138.3405 4614060.2798 22213.5195\n1015 26156086.0376 4614340.6840 25386.8782\n1016 26156033.3582 4614621.0223 28560.2363\n1017 26155980.3024 4614901.2947 31733.5938\n1018 26155926.8701 4615181.5012 34906.9506\n1019 26155873.0612 4615461.6419 38080.3067\n1020 26155818.8759 4615741.7168 41253.6620\n1021 26155764.3140 4616021.7260 44427.0165\n1022 26155709.3756 4616301.6695 47600.3700\n1023 26155654.0607 4616581.5474 50773.7225\n1024 26155598.3692 4616861.3598 53947.0740\n1025 26155542.3011 4617141.1066 57120.4243\n1026 26155485.8565 4617420.7880 60293.7734\n1027 26155429.0354 4617700.4040 63467.1212\n1028 26155371.8376 4617979.9546 66640.4677\n1029 26155314.2632 4618259.4399 69813.8128\n1030 26155256.3123 4618538.8600 72987.1564\n1031 26155197.9847 4618818.2148 76160.4985\n1032 26155139.2806 4619097.5045 79333.8390\n1033 26155080.1998 4619376.7291 82507.1778\n1034 26155020.7423 4619655.8886 85680.5148\n1035 26154960.9083 4619934.9831 88853.8501\n1036 26154900.6976 4620214.0126 92027.1834\n1037 26154840.1102 4620492.9773 95200.5148\n1038 26154779.1461 4620771.8770 98373.8442\n1039 26154717.8054 4621050.7120 101547.1716\n1040 26154656.0880 4621329.4822 104720.4967\n1041 26154593.9939 4621608.1878 107893.8197\n1042 26154531.5231 4621886.8286 111067.1404\n1043 26154468.6756 4622165.4049 114240.4587\n1044 26154405.4514 4622443.9166 117413.7746\n1045 26154341.8504 4622722.3638 120587.0880\n1046 26154277.8727 4623000.7466 123760.3989\n1047 26154213.5183 4623279.0649 126933.7071\n1048 26154148.7871 4623557.3189 130107.0127\n1049 26154083.6792 4623835.5086 133280.3155\n1050 26154018.1945 4624113.6341 136453.6154\n1051 26153952.3330 4624391.6953 139626.9125\n1052 26153886.0947 4624669.6924 142800.2067\n1053 26153819.4797 4624947.6254 145973.4978\n1054 26153752.4878 4625225.4944 149146.7858\n1055 26153685.1192 4625503.2993 152320.0706\n1056 26153617.3737 4625781.0403 155493.3522\n1057 26153549.2514 4626058.7175 158666.6306\n1058 26153480.7522 4626336.3307 161839.9055\n1059 26153411.8762 4626613.8802 165013.1770\n1060 26153342.6234 4626891.3659 168186.4451\n1061 26153272.9937 4627168.7880 171359.7095\n1062 26153202.9871 4627446.1463 174532.9704\n1063 26153132.6037 4627723.4411 177706.2275\n1064 26153061.8433 4628000.6724 180879.4808\n1065 26152990.7061 4628277.8402 184052.7304\n1066 26152919.1920 4628554.9445 187225.9760\n1067 26152847.3010 4628831.9854 190399.2176\n1068 26152775.0330 4629108.9630 193572.4552\n1069 26152702.3882 4629385.8773 196745.6887\n1070 26152629.3664 4629662.7284 199918.9181\n1071 26152555.9677 4629939.5162 203092.1432\n1072 26152482.1920 4630216.2410 206265.3639\n1073 26152408.0393 4630492.9026 209438.5804\n1074 26152333.5097 4630769.5012 212611.7923\n1075 26152258.6032 4631046.0368 215784.9998\n1076 26152183.3196 4631322.5095 218958.2026\n1077 26152107.6591 4631598.9193 222131.4009\n1078 26152031.6215 4631875.2663 225304.5944\n1079 26151955.2070 4632151.5504 228477.7831\n1080 26151878.4154 4632427.7719 231650.9670\n1081 26151801.2469 4632703.9307 234824.1459\n1082 26151723.7013 4632980.0268 237997.3199\n1083 26151645.7786 4633256.0603 241170.4888\n1084 26151567.4789 4633532.0314 244343.6527\n1085 26151488.8022 4633807.9399 247516.8113\n1086 26151409.7484 4634083.7860 250689.9646\n1087 26151330.3176 4634359.5697 253863.1127\n1088 26151250.5096 4634635.2911 257036.2554\n1089 26151170.3246 4634910.9502 260209.3926\n1090 26151089.7625 4635186.5471 263382.5242\n1091 26151008.8233 4635462.0818 266555.6503\n1092 26150927.5070 4635737.5544 269728.7708\n1093 26150845.8136 4636012.9649 272901.8855\n1094 26150763.7430 4636288.3134 276074.9944\n1095 26150681.2954 4636563.5999 279248.0974\n1096 26150598.4706 4636838.8245 282421.1945\n"}, "exit": 0, "output": "Sets, with a limit of 2 m\n  a: usable 1007 to 1065 (0:00:59)\n    largest errors: 1.970 m (up 1.970, forward 0.000, sideways 0.000)\n    over the limit at 1066: 2.020 m (up -2.020, forward 0.000, sideways 0.000)\n  b: usable 1051 to 1096 (0:00:46)\n    largest errors: 1.571 m (up 1.571, forward 0.000, sideways 0.000)\n    the schedule ends\n\nSchedule, 1007 to 1096 (0:01:30)\n  covered   1007 to 1065 (0:00:59) by a\n  covered   1066 to 1096 (0:00:31) by b\n    takes over in mid-frame: needs a start no later than 1050\n\nPASS: 90 s covered, 0 s uncovered, 0 gaps, 0 unusable sets\n"}
{"about": "The start that the flag names is early enough.", "args": ["--frame", "30", "upload.txt", "track.txt"], "files": {"upload.txt": "schedule 1007 1096\nlimit 2\nset a\n  start 1007\n  epoch 1007\n  semi_major_axis 26560000\n  eccentricity 0\n  inclination 55\n  node 10\n  perigee 0\n  mean_anomaly 0\n  radius_cos 0.93\nset b\n  start 1050\n  epoch 1007\n  semi_major_axis 26560000\n  eccentricity 0\n  inclination 55\n  node 10\n  perigee 0\n  mean_anomaly 0\n  radius_cos 2.88\n", "track.txt": "1007 26156493.9200 4612095.5988 0.0000\n1008 26156444.2522 4612376.4662 3173.3604\n1009 26156394.2080 4612657.2673 6346.7208\n1010 26156343.7874 4612938.0022 9520.0811\n1011 26156292.9903 4613218.6708 12693.4411\n1012 26156241.8168 4613499.2732 15866.8010\n1013 26156190.2669 4613779.8095 19040.1604\n1014 26156138.3405 4614060.2798 22213.5195\n1015 26156086.0376 4614340.6840 25386.8782\n1016 26156033.3582 4614621.0223 28560.2363\n1017 26155980.3024 4614901.2947 31733.5938\n1018 26155926.8701 4615181.5012 34906.9506\n1019 26155873.0612 4615461.6419 38080.3067\n1020 26155818.8759 4615741.7168 41253.6620\n1021 26155764.3140 4616021.7260 44427.0165\n1022 26155709.3756 4616301.6695 47600.3700\n1023 26155654.0607 4616581.5474 50773.7225\n1024 26155598.3692 4616861.3598 53947.0740\n1025 26155542.3011 4617141.1066 57120.4243\n1026 26155485.8565 4617420.7880 60293.7734\n1027 26155429.0354 4617700.4040 63467.1212\n1028 26155371.8376 4617979.9546 66640.4677\n1029 26155314.2632 4618259.4399 69813.8128\n1030 26155256.3123 4618538.8600 72987.1564\n1031 26155197.9847 4618818.2148 76160.4985\n1032 26155139.2806 4619097.5045 79333.8390\n1033 26155080.1998 4619376.7291 82507.1778\n1034 26155020.7423 4619655.8886 85680.5148\n1035 26154960.9083 4619934.9831 88853.8501\n1036 26154900.6976 4620214.0126 92027.1834\n1037 26154840.1102 4620492.9773 95200.5148\n1038 26154779.1461 4620771.8770 98373.8442\n1039 26154717.8054 4621050.7120 101547.1716\n1040 26154656.0880 4621329.4822 104720.4967\n1041 26154593.9939 4621608.1878 107893.8197\n1042 26154531.5231 4621886.8286 111067.1404\n1043 26154468.6756 4622165.4049 114240.4587\n1044 26154405.4514 4622443.9166 117413.7746\n1045 26154341.8504 4622722.3638 120587.0880\n1046 26154277.8727 4623000.7466 123760.3989\n1047 26154213.5183 4623279.0649 126933.7071\n1048 26154148.7871 4623557.3189 130107.0127\n1049 26154083.6792 4623835.5086 133280.3155\n1050 26154018.1945 4624113.6341 136453.6154\n1051 26153952.3330 4624391.6953 139626.9125\n1052 26153886.0947 4624669.6924 142800.2067\n1053 26153819.4797 4624947.6254 145973.4978\n1054 26153752.4878 4625225.4944 149146.7858\n1055 26153685.1192 4625503.2993 152320.0706\n1056 26153617.3737 4625781.0403 155493.3522\n1057 26153549.2514 4626058.7175 158666.6306\n1058 26153480.7522 4626336.3307 161839.9055\n1059 26153411.8762 4626613.8802 165013.1770\n1060 26153342.6234 4626891.3659 168186.4451\n1061 26153272.9937 4627168.7880 171359.7095\n1062 26153202.9871 4627446.1463 174532.9704\n1063 26153132.6037 4627723.4411 177706.2275\n1064 26153061.8433 4628000.6724 180879.4808\n1065 26152990.7061 4628277.8402 184052.7304\n1066 26152919.1920 4628554.9445 187225.9760\n1067 26152847.3010 4628831.9854 190399.2176\n1068 26152775.0330 4629108.9630 193572.4552\n1069 26152702.3882 4629385.8773 196745.6887\n1070 26152629.3664 4629662.7284 199918.9181\n1071 26152555.9677 4629939.5162 203092.1432\n1072 26152482.1920 4630216.2410 206265.3639\n1073 26152408.0393 4630492.9026 209438.5804\n1074 26152333.5097 4630769.5012 212611.7923\n1075 26152258.6032 4631046.0368 215784.9998\n1076 26152183.3196 4631322.5095 218958.2026\n1077 26152107.6591 4631598.9193 222131.4009\n1078 26152031.6215 4631875.2663 225304.5944\n1079 26151955.2070 4632151.5504 228477.7831\n1080 26151878.4154 4632427.7719 231650.9670\n1081 26151801.2469 4632703.9307 234824.1459\n1082 26151723.7013 4632980.0268 237997.3199\n1083 26151645.7786 4633256.0603 241170.4888\n1084 26151567.4789 4633532.0314 244343.6527\n1085 26151488.8022 4633807.9399 247516.8113\n1086 26151409.7484 4634083.7860 250689.9646\n1087 26151330.3176 4634359.5697 253863.1127\n1088 26151250.5096 4634635.2911 257036.2554\n1089 26151170.3246 4634910.9502 260209.3926\n1090 26151089.7625 4635186.5471 263382.5242\n1091 26151008.8233 4635462.0818 266555.6503\n1092 26150927.5070 4635737.5544 269728.7708\n1093 26150845.8136 4636012.9649 272901.8855\n1094 26150763.7430 4636288.3134 276074.9944\n1095 26150681.2954 4636563.5999 279248.0974\n1096 26150598.4706 4636838.8245 282421.1945\n"}, "exit": 0, "output": "Sets, with a limit of 2 m\n  a: usable 1007 to 1065 (0:00:59)\n    largest errors: 1.970 m (up 1.970, forward 0.000, sideways 0.000)\n    over the limit at 1066: 2.020 m (up -2.020, forward 0.000, sideways 0.000)\n  b: usable 1050 to 1096 (0:00:47)\n    largest errors: 1.571 m (up 1.571, forward 0.000, sideways 0.000)\n    the schedule ends\n\nSchedule, 1007 to 1096 (0:01:30)\n  covered   1007 to 1049 (0:00:43) by a\n  covered   1050 to 1096 (0:00:47) by b\n\nPASS: 90 s covered, 0 s uncovered, 0 gaps, 0 unusable sets\n"}
{"about": "Nothing is flagged without --frame.", "args": ["upload.txt", "track.txt"], "files": {"upload.txt": "schedule 1007 1096\nlimit 2\nset a\n  start 1007\n  epoch 1007\n  semi_major_axis 26560000\n  eccentricity 0\n  inclination 55\n  node 10\n  perigee 0\n  mean_anomaly 0\n  radius_cos 0.93\nset b\n  start 1051\n  epoch 1007\n  semi_major_axis 26560000\n  eccentricity 0\n  inclination 55\n  node 10\n  perigee 0\n  mean_anomaly 0\n  radius_cos 2.88\n", "track.txt": "1007 26156493.9200 4612095.5988 0.0000\n1008 26156444.2522 4612376.4662 3173.3604\n1009 26156394.2080 4612657.2673 6346.7208\n1010 26156343.7874 4612938.0022 9520.0811\n1011 26156292.9903 4613218.6708 12693.4411\n1012 26156241.8168 4613499.2732 15866.8010\n1013 26156190.2669 4613779.8095 19040.1604\n1014 26156138.3405 4614060.2798 22213.5195\n1015 26156086.0376 4614340.6840 25386.8782\n1016 26156033.3582 4614621.0223 28560.2363\n1017 26155980.3024 4614901.2947 31733.5938\n1018 26155926.8701 4615181.5012 34906.9506\n1019 26155873.0612 4615461.6419 38080.3067\n1020 26155818.8759 4615741.7168 41253.6620\n1021 26155764.3140 4616021.7260 44427.0165\n1022 26155709.3756 4616301.6695 47600.3700\n1023 26155654.0607 4616581.5474 50773.7225\n1024 26155598.3692 4616861.3598 53947.0740\n1025 26155542.3011 4617141.1066 57120.4243\n1026 26155485.8565 4617420.7880 60293.7734\n1027 26155429.0354 4617700.4040 63467.1212\n1028 26155371.8376 4617979.9546 66640.4677\n1029 26155314.2632 4618259.4399 69813.8128\n1030 26155256.3123 4618538.8600 72987.1564\n1031 26155197.9847 4618818.2148 76160.4985\n1032 26155139.2806 4619097.5045 79333.8390\n1033 26155080.1998 4619376.7291 82507.1778\n1034 26155020.7423 4619655.8886 85680.5148\n1035 26154960.9083 4619934.9831 88853.8501\n1036 26154900.6976 4620214.0126 92027.1834\n1037 26154840.1102 4620492.9773 95200.5148\n1038 26154779.1461 4620771.8770 98373.8442\n1039 26154717.8054 4621050.7120 101547.1716\n1040 26154656.0880 4621329.4822 104720.4967\n1041 26154593.9939 4621608.1878 107893.8197\n1042 26154531.5231 4621886.8286 111067.1404\n1043 26154468.6756 4622165.4049 114240.4587\n1044 26154405.4514 4622443.9166 117413.7746\n1045 26154341.8504 4622722.3638 120587.0880\n1046 26154277.8727 4623000.7466 123760.3989\n1047 26154213.5183 4623279.0649 126933.7071\n1048 26154148.7871 4623557.3189 130107.0127\n1049 26154083.6792 4623835.5086 133280.3155\n1050 26154018.1945 4624113.6341 136453.6154\n1051 26153952.3330 4624391.6953 139626.9125\n1052 26153886.0947 4624669.6924 142800.2067\n1053 26153819.4797 4624947.6254 145973.4978\n1054 26153752.4878 4625225.4944 149146.7858\n1055 26153685.1192 4625503.2993 152320.0706\n1056 26153617.3737 4625781.0403 155493.3522\n1057 26153549.2514 4626058.7175 158666.6306\n1058 26153480.7522 4626336.3307 161839.9055\n1059 26153411.8762 4626613.8802 165013.1770\n1060 26153342.6234 4626891.3659 168186.4451\n1061 26153272.9937 4627168.7880 171359.7095\n1062 26153202.9871 4627446.1463 174532.9704\n1063 26153132.6037 4627723.4411 177706.2275\n1064 26153061.8433 4628000.6724 180879.4808\n1065 26152990.7061 4628277.8402 184052.7304\n1066 26152919.1920 4628554.9445 187225.9760\n1067 26152847.3010 4628831.9854 190399.2176\n1068 26152775.0330 4629108.9630 193572.4552\n1069 26152702.3882 4629385.8773 196745.6887\n1070 26152629.3664 4629662.7284 199918.9181\n1071 26152555.9677 4629939.5162 203092.1432\n1072 26152482.1920 4630216.2410 206265.3639\n1073 26152408.0393 4630492.9026 209438.5804\n1074 26152333.5097 4630769.5012 212611.7923\n1075 26152258.6032 4631046.0368 215784.9998\n1076 26152183.3196 4631322.5095 218958.2026\n1077 26152107.6591 4631598.9193 222131.4009\n1078 26152031.6215 4631875.2663 225304.5944\n1079 26151955.2070 4632151.5504 228477.7831\n1080 26151878.4154 4632427.7719 231650.9670\n1081 26151801.2469 4632703.9307 234824.1459\n1082 26151723.7013 4632980.0268 237997.3199\n1083 26151645.7786 4633256.0603 241170.4888\n1084 26151567.4789 4633532.0314 244343.6527\n1085 26151488.8022 4633807.9399 247516.8113\n1086 26151409.7484 4634083.7860 250689.9646\n1087 26151330.3176 4634359.5697 253863.1127\n1088 26151250.5096 4634635.2911 257036.2554\n1089 26151170.3246 4634910.9502 260209.3926\n1090 26151089.7625 4635186.5471 263382.5242\n1091 26151008.8233 4635462.0818 266555.6503\n1092 26150927.5070 4635737.5544 269728.7708\n1093 26150845.8136 4636012.9649 272901.8855\n1094 26150763.7430 4636288.3134 276074.9944\n1095 26150681.2954 4636563.5999 279248.0974\n1096 26150598.4706 4636838.8245 282421.1945\n"}, "exit": 0, "output": "Sets, with a limit of 2 m\n  a: usable 1007 to 1065 (0:00:59)\n    largest errors: 1.970 m (up 1.970, forward 0.000, sideways 0.000)\n    over the limit at 1066: 2.020 m (up -2.020, forward 0.000, sideways 0.000)\n  b: usable 1051 to 1096 (0:00:46)\n    largest errors: 1.571 m (up 1.571, forward 0.000, sideways 0.000)\n    the schedule ends\n\nSchedule, 1007 to 1096 (0:01:30)\n  covered   1007 to 1065 (0:00:59) by a\n  covered   1066 to 1096 (0:00:31) by b\n\nPASS: 90 s covered, 0 s uncovered, 0 gaps, 0 unusable sets\n"}
{"about": "Two handovers stay in one frame, and the next is at a frame's first second by chance.", "args": ["--frame", "30", "upload.txt", "-"], "files": {"upload.txt": "schedule 1000 1109\nlimit 2\nset a\n  start 1000\n  epoch 1000\n  semi_major_axis 26560000\n  eccentricity 0\n  inclination 55\n  node 10\n  perigee 0\n  mean_anomaly 0\n  radius_cos 0.73\nset b\n  start 1020\n  epoch 1000\n  semi_major_axis 26560000\n  eccentricity 0\n  inclination 55\n  node 10\n  perigee 0\n  mean_anomaly 0\n  radius_cos 1.08\nset c\n  start 1058\n  epoch 1000\n  semi_major_axis 26560000\n  eccentricity 0\n  inclination 55\n  node 10\n  perigee 0\n  mean_anomaly 0\n  radius_cos 1.48\nset d\n  start 1070\n  epoch 1000\n  semi_major_axis 26560000\n  eccentricity 0\n  inclination 55\n  node 10\n  perigee 0\n  mean_anomaly 0\n  radius_cos 1.98\nset e\n  start 1080\n  epoch 1000\n  semi_major_axis 26560000\n  eccentricity 0\n  inclination 55\n  node 10\n  perigee 0\n  mean_anomaly 0\n  radius_cos 3.98\n"}, "input": "1000 26156493.9200 4612095.5988 0.0000\n1001 26156444.2522 4612376.4662 3173.3604\n1002 26156394.2080 4612657.2673 6346.7208\n1003 26156343.7874 4612938.0022 9520.0811\n1004 26156292.9903 4613218.6708 12693.4411\n1005 26156241.8168 4613499.2732 15866.8010\n1006 26156190.2669 4613779.8095 19040.1604\n1007 26156138.3405 4614060.2798 22213.5195\n1008 26156086.0376 4614340.6840 25386.8782\n1009 26156033.3582 4614621.0223 28560.2363\n1010 26155980.3024 4614901.2947 31733.5938\n1011 26155926.8701 4615181.5012 34906.9506\n1012 26155873.0612 4615461.6419 38080.3067\n1013 26155818.8759 4615741.7168 41253.6620\n1014 26155764.3140 4616021.7260 44427.0165\n1015 26155709.3756 4616301.6695 47600.3700\n1016 26155654.0607 4616581.5474 50773.7225\n1017 26155598.3692 4616861.3598 53947.0740\n1018 26155542.3011 4617141.1066 57120.4243\n1019 26155485.8565 4617420.7880 60293.7734\n1020 26155429.0354 4617700.4040 63467.1212\n1021 26155371.8376 4617979.9546 66640.4677\n1022 26155314.2632 4618259.4399 69813.8128\n1023 26155256.3123 4618538.8600 72987.1564\n1024 26155197.9847 4618818.2148 76160.4985\n1025 26155139.2806 4619097.5045 79333.8390\n1026 26155080.1998 4619376.7291 82507.1778\n1027 26155020.7423 4619655.8886 85680.5148\n1028 26154960.9083 4619934.9831 88853.8501\n1029 26154900.6976 4620214.0126 92027.1834\n1030 26154840.1102 4620492.9773 95200.5148\n1031 26154779.1461 4620771.8770 98373.8442\n1032 26154717.8054 4621050.7120 101547.1716\n1033 26154656.0880 4621329.4822 104720.4967\n1034 26154593.9939 4621608.1878 107893.8197\n1035 26154531.5231 4621886.8286 111067.1404\n1036 26154468.6756 4622165.4049 114240.4587\n1037 26154405.4514 4622443.9166 117413.7746\n1038 26154341.8504 4622722.3638 120587.0880\n1039 26154277.8727 4623000.7466 123760.3989\n1040 26154213.5183 4623279.0649 126933.7071\n1041 26154148.7871 4623557.3189 130107.0127\n1042 26154083.6792 4623835.5086 133280.3155\n1043 26154018.1945 4624113.6341 136453.6154\n1044 26153952.3330 4624391.6953 139626.9125\n1045 26153886.0947 4624669.6924 142800.2067\n1046 26153819.4797 4624947.6254 145973.4978\n1047 26153752.4878 4625225.4944 149146.7858\n1048 26153685.1192 4625503.2993 152320.0706\n1049 26153617.3737 4625781.0403 155493.3522\n1050 26153549.2514 4626058.7175 158666.6306\n1051 26153480.7522 4626336.3307 161839.9055\n1052 26153411.8762 4626613.8802 165013.1770\n1053 26153342.6234 4626891.3659 168186.4451\n1054 26153272.9937 4627168.7880 171359.7095\n1055 26153202.9871 4627446.1463 174532.9704\n1056 26153132.6037 4627723.4411 177706.2275\n1057 26153061.8433 4628000.6724 180879.4808\n1058 26152990.7061 4628277.8402 184052.7304\n1059 26152919.1920 4628554.9445 187225.9760\n1060 26152847.3010 4628831.9854 190399.2176\n1061 26152775.0330 4629108.9630 193572.4552\n1062 26152702.3882 4629385.8773 196745.6887\n1063 26152629.3664 4629662.7284 199918.9181\n1064 26152555.9677 4629939.5162 203092.1432\n1065 26152482.1920 4630216.2410 206265.3639\n1066 26152408.0393 4630492.9026 209438.5804\n1067 26152333.5097 4630769.5012 212611.7923\n1068 26152258.6032 4631046.0368 215784.9998\n1069 26152183.3196 4631322.5095 218958.2026\n1070 26152107.6591 4631598.9193 222131.4009\n1071 26152031.6215 4631875.2663 225304.5944\n1072 26151955.2070 4632151.5504 228477.7831\n1073 26151878.4154 4632427.7719 231650.9670\n1074 26151801.2469 4632703.9307 234824.1459\n1075 26151723.7013 4632980.0268 237997.3199\n1076 26151645.7786 4633256.0603 241170.4888\n1077 26151567.4789 4633532.0314 244343.6527\n1078 26151488.8022 4633807.9399 247516.8113\n1079 26151409.7484 4634083.7860 250689.9646\n1080 26151330.3176 4634359.5697 253863.1127\n1081 26151250.5096 4634635.2911 257036.2554\n1082 26151170.3246 4634910.9502 260209.3926\n1083 26151089.7625 4635186.5471 263382.5242\n1084 26151008.8233 4635462.0818 266555.6503\n1085 26150927.5070 4635737.5544 269728.7708\n1086 26150845.8136 4636012.9649 272901.8855\n1087 26150763.7430 4636288.3134 276074.9944\n1088 26150681.2954 4636563.5999 279248.0974\n1089 26150598.4706 4636838.8245 282421.1945\n1090 26150515.2686 4637113.9872 285594.2857\n1091 26150431.6895 4637389.0881 288767.3707\n1092 26150347.7332 4637664.1272 291940.4496\n1093 26150263.3998 4637939.1046 295113.5224\n1094 26150178.6892 4638214.0203 298286.5888\n1095 26150093.6014 4638488.8744 301459.6490\n1096 26150008.1364 4638763.6670 304632.7027\n1097 26149922.2942 4639038.3980 307805.7500\n1098 26149836.0748 4639313.0675 310978.7907\n1099 26149749.4782 4639587.6757 314151.8248\n1100 26149662.5044 4639862.2224 317324.8522\n1101 26149575.1534 4640136.7079 320497.8730\n1102 26149487.4251 4640411.1320 323670.8869\n1103 26149399.3196 4640685.4950 326843.8939\n1104 26149310.8368 4640959.7968 330016.8940\n1105 26149221.9767 4641234.0375 333189.8870\n1106 26149132.7394 4641508.2171 336362.8730\n1107 26149043.1249 4641782.3357 339535.8519\n1108 26148953.1330 4642056.3933 342708.8235\n1109 26148862.7638 4642330.3901 345881.7879\n", "exit": 0, "output": "Sets, with a limit of 2 m\n  a: usable 1000 to 1054 (0:00:55)\n    largest errors: 1.970 m (up 1.970, forward 0.000, sideways 0.000)\n    over the limit at 1055: 2.020 m (up -2.020, forward 0.000, sideways 0.000)\n  b: usable 1020 to 1061 (0:00:42)\n    largest errors: 1.970 m (up 1.970, forward 0.000, sideways 0.000)\n    over the limit at 1062: 2.020 m (up -2.020, forward 0.000, sideways 0.000)\n  c: usable 1058 to 1069 (0:00:12)\n    largest errors: 1.970 m (up 1.970, forward 0.000, sideways 0.000)\n    over the limit at 1070: 2.020 m (up -2.020, forward 0.000, sideways 0.000)\n  d: usable 1070 to 1079 (0:00:10)\n    largest errors: 1.971 m (up 1.971, forward 0.000, sideways 0.000)\n    over the limit at 1080: 2.021 m (up -2.021, forward 0.000, sideways 0.000)\n  e: usable 1080 to 1109 (0:00:30)\n    largest errors: 1.472 m (up 1.472, forward 0.000, sideways 0.000)\n    the schedule ends\n\nSchedule, 1000 to 1109 (0:01:50)\n  covered   1000 to 1049 (0:00:50) by a\n  covered   1050 to 1061 (0:00:12) by b\n  covered   1062 to 1069 (0:00:08) by c\n    takes over in mid-frame: needs a start no later than 1050\n  covered   1070 to 1079 (0:00:10) by d\n    takes over in mid-frame: needs a start no later than 1050\n  covered   1080 to 1109 (0:00:30) by e\n\nPASS: 110 s covered, 0 s uncovered, 0 gaps, 0 unusable sets\n"}
{"about": "A flag names no second before the schedule or in a gap.", "args": ["--frame", "30", "upload.txt", "track.txt"], "files": {"upload.txt": "schedule 1003 1079\nlimit 2\nset a\n  start 1003\n  epoch 1003\n  semi_major_axis 26560000\n  eccentricity 0\n  inclination 55\n  node 10\n  perigee 0\n  mean_anomaly 0\n  radius_cos -1.57\nset b\n  start 1008\n  epoch 1003\n  semi_major_axis 26560000\n  eccentricity 0\n  inclination 55\n  node 10\n  perigee 0\n  mean_anomaly 0\n  radius_cos 0.83\nset c\n  start 1043\n  epoch 1003\n  semi_major_axis 26560000\n  eccentricity 0\n  inclination 55\n  node 10\n  perigee 0\n  mean_anomaly 0\n  radius_cos 0.18\nset d\n  start 1045\n  epoch 1003\n  semi_major_axis 26560000\n  eccentricity 0\n  inclination 55\n  node 10\n  perigee 0\n  mean_anomaly 0\n  radius_cos 2.33\n", "track.txt": "1003 26156493.9200 4612095.5988 0.0000\n1004 26156444.2522 4612376.4662 3173.3604\n1005 26156394.2080 4612657.2673 6346.7208\n1006 26156343.7874 4612938.0022 9520.0811\n1007 26156292.9903 4613218.6708 12693.4411\n1008 26156241.8168 4613499.2732 15866.8010\n1009 26156190.2669 4613779.8095 19040.1604\n1010 26156138.3405 4614060.2798 22213.5195\n1011 26156086.0376 4614340.6840 25386.8782\n1012 26156033.3582 4614621.0223 28560.2363\n1013 26155980.3024 4614901.2947 31733.5938\n1014 26155926.8701 4615181.5012 34906.9506\n1015 26155873.0612 4615461.6419 38080.3067\n1016 26155818.8759 4615741.7168 41253.6620\n1017 26155764.3140 4616021.7260 44427.0165\n1018 26155709.3756 4616301.6695 47600.3700\n1019 26155654.0607 4616581.5474 50773.7225\n1020 26155598.3692 4616861.3598 53947.0740\n1021 26155542.3011 4617141.1066 57120.4243\n1022 26155485.8565 4617420.7880 60293.7734\n1023 26155429.0354 4617700.4040 63467.1212\n1024 26155371.8376 4617979.9546 66640.4677\n1025 26155314.2632 4618259.4399 69813.8128\n1026 26155256.3123 4618538.8600 72987.1564\n1027 26155197.9847 4618818.2148 76160.4985\n1028 26155139.2806 4619097.5045 79333.8390\n1029 26155080.1998 4619376.7291 82507.1778\n1030 26155020.7423 4619655.8886 85680.5148\n1031 26154960.9083 4619934.9831 88853.8501\n1032 26154900.6976 4620214.0126 92027.1834\n1033 26154840.1102 4620492.9773 95200.5148\n1034 26154779.1461 4620771.8770 98373.8442\n1035 26154717.8054 4621050.7120 101547.1716\n1036 26154656.0880 4621329.4822 104720.4967\n1043 26154213.5183 4623279.0649 126933.7071\n1044 26154148.7871 4623557.3189 130107.0127\n1045 26154083.6792 4623835.5086 133280.3155\n1046 26154018.1945 4624113.6341 136453.6154\n1047 26153952.3330 4624391.6953 139626.9125\n1048 26153886.0947 4624669.6924 142800.2067\n1049 26153819.4797 4624947.6254 145973.4978\n1050 26153752.4878 4625225.4944 149146.7858\n1051 26153685.1192 4625503.2993 152320.0706\n1052 26153617.3737 4625781.0403 155493.3522\n1053 26153549.2514 4626058.7175 158666.6306\n1054 26153480.7522 4626336.3307 161839.9055\n1055 26153411.8762 4626613.8802 165013.1770\n1056 26153342.6234 4626891.3659 168186.4451\n1057 26153272.9937 4627168.7880 171359.7095\n1058 26153202.9871 4627446.1463 174532.9704\n1059 26153132.6037 4627723.4411 177706.2275\n1060 26153061.8433 4628000.6724 180879.4808\n1061 26152990.7061 4628277.8402 184052.7304\n1062 26152919.1920 4628554.9445 187225.9760\n1063 26152847.3010 4628831.9854 190399.2176\n1064 26152775.0330 4629108.9630 193572.4552\n1065 26152702.3882 4629385.8773 196745.6887\n1066 26152629.3664 4629662.7284 199918.9181\n1067 26152555.9677 4629939.5162 203092.1432\n1068 26152482.1920 4630216.2410 206265.3639\n1069 26152408.0393 4630492.9026 209438.5804\n1070 26152333.5097 4630769.5012 212611.7923\n1071 26152258.6032 4631046.0368 215784.9998\n1072 26152183.3196 4631322.5095 218958.2026\n1073 26152107.6591 4631598.9193 222131.4009\n1074 26152031.6215 4631875.2663 225304.5944\n1075 26151955.2070 4632151.5504 228477.7831\n1076 26151878.4154 4632427.7719 231650.9670\n1077 26151801.2469 4632703.9307 234824.1459\n1078 26151723.7013 4632980.0268 237997.3199\n1079 26151645.7786 4633256.0603 241170.4888\n"}, "exit": 1, "output": "Sets, with a limit of 2 m\n  a: usable 1003 to 1011 (0:00:09)\n    largest errors: 1.970 m (up 1.970, forward 0.000, sideways 0.000)\n    over the limit at 1012: 2.020 m (up -2.020, forward 0.000, sideways 0.000)\n  b: usable 1008 to 1036 (0:00:29)\n    largest errors: 0.820 m (up 0.820, forward 0.000, sideways 0.000)\n    the track has no position at 1037\n  c: usable 1043 to 1046 (0:00:04)\n    largest errors: 1.970 m (up 1.970, forward 0.000, sideways 0.000)\n    over the limit at 1047: 2.020 m (up -2.020, forward 0.000, sideways 0.000)\n  d: usable 1045 to 1079 (0:00:35)\n    largest errors: 1.471 m (up 1.471, forward 0.000, sideways 0.000)\n    the schedule ends\n\nSchedule, 1003 to 1079 (0:01:17)\n  covered   1003 to 1011 (0:00:09) by a\n  covered   1012 to 1036 (0:00:25) by b\n    takes over in mid-frame: needs a start no later than 1003\n  uncovered 1037 to 1042 (0:00:06)\n  covered   1043 to 1046 (0:00:04) by c\n  covered   1047 to 1079 (0:00:33) by d\n    takes over in mid-frame: needs a start no later than 1043\n\nFAIL: 71 s covered, 6 s uncovered, 1 gap, 0 unusable sets\n"}
{"about": "A set expires 30 days after its epoch.", "args": ["upload.txt", "track.txt"], "files": {"upload.txt": "schedule 2591995 2592005\nlimit 2\nset old\n  start 2591995\n  epoch 0\n  semi_major_axis 26560000\n  eccentricity 0.01\n  inclination 55\n  node 10\n  perigee 20\n  mean_anomaly 30\n  radius_cos 0.0\n", "track.txt": "2591995 -4826753.40894 16664672.21531 20121498.31945\n2591996 -4829202.32464 16665448.81154 20120318.60451\n2591997 -4831651.05011 16666225.49932 20119138.46195\n2591998 -4834099.58530 16667002.27861 20117957.89177\n2591999 -4836547.93016 16667779.14939 20116776.89402\n2592000 -4838996.08463 16668556.11161 20115595.46872\n2592001 -4841444.04868 16669333.16522 20114413.61589\n2592002 -4843891.82223 16670110.31021 20113231.33556\n2592003 -4846339.40525 16670887.54651 20112048.62776\n2592004 -4848786.79768 16671664.87410 20110865.49252\n2592005 -4851233.99946 16672442.29294 20109681.92986\n"}, "exit": 1, "output": "Sets, with a limit of 2 m\n  old: usable 2591995 to 2592000 (0:00:06)\n    largest errors: 1.300 m (up 0.300, forward 0.400, sideways 1.200)\n    2592001 is more than 30 days after the epoch\n\nSchedule, 2591995 to 2592005 (0:00:11)\n  covered   2591995 to 2592000 (0:00:06) by old\n  uncovered 2592001 to 2592005 (0:00:05)\n\nFAIL: 6 s covered, 5 s uncovered, 1 gap, 0 unusable sets\n"}
{"about": "Errors are just under, within 1 mm of and just over the limit.", "args": ["upload.txt", "track.txt"], "files": {"upload.txt": "schedule 0 11\nlimit 2\nset a\n  start 0\n  epoch 0\n  semi_major_axis 26560000\n  eccentricity 0.01\n  inclination 55\n  node 10\n  perigee 20\n  mean_anomaly 30\n  radius_cos 0.0\nset b\n  start 5\n  epoch 0\n  semi_major_axis 26560000\n  eccentricity 0.01\n  inclination 55\n  node 10\n  perigee 20\n  mean_anomaly 30\n  radius_cos 0.0\nset c\n  start 9\n  epoch 0\n  semi_major_axis 26560000\n  eccentricity 0.01\n  inclination 55\n  node 10\n  perigee 20\n  mean_anomaly 30\n  radius_cos 0.0\n", "track.txt": "0 14440306.88617 14393037.03051 16661977.27822\n1 14438147.27928 14392872.26905 16664022.13651\n2 14435987.40989 14392707.58484 16666066.63094\n3 14433827.49096 14392541.76886 16668111.62108\n4 14431667.09671 14392377.23877 16670155.38801\n5 14429506.22717 14392213.99612 16672197.93064\n6 14427345.30824 14392049.62131 16674240.96920\n7 14425184.12704 14391885.32397 16676283.64368\n8 14423022.89639 14391719.89337 16678326.81481\n9 14420860.97804 14391556.96181 16680367.90024\n10 14418699.01033 14391392.89709 16682409.48223\n11 14416536.78054 14391228.90998 16684450.69997\n"}, "exit": 1, "output": "Sets, with a limit of 2 m\n  a: usable 0 to 3 (0:00:04)\n    largest errors: 1.999 m (up 0.000, forward 0.000, sideways 1.999)\n    within 0.001 m of the limit at 4: 1.999 m (up 0.000, forward 0.000, sideways -1.999)\n  b: usable 5 to 7 (0:00:03)\n    largest errors: 0.500 m (up 0.000, forward 0.000, sideways 0.500)\n    over the limit at 8: 2.001 m (up 0.000, forward 0.000, sideways -2.001)\n  c: usable 9 to 11 (0:00:03)\n    largest errors: 0.500 m (up 0.000, forward 0.000, sideways 0.500)\n    the schedule ends\n\nSchedule, 0 to 11 (0:00:12)\n  covered   0 to 3 (0:00:04) by a\n  uncovered 4 to 4 (0:00:01)\n  covered   5 to 7 (0:00:03) by b\n  uncovered 8 to 8 (0:00:01)\n  covered   9 to 11 (0:00:03) by c\n\nFAIL: 10 s covered, 2 s uncovered, 2 gaps, 0 unusable sets\n"}
{"about": "The set that started first takes over, and a tie goes to the first in the upload.", "args": ["upload.txt", "-"], "files": {"upload.txt": "schedule 100 139\nlimit 2\nset late\n  start 110\n  epoch 100\n  semi_major_axis 26560000\n  eccentricity 0.01\n  inclination 55\n  node 10\n  perigee 20\n  mean_anomaly 30\n  radius_cos -15.0\nset tie-1\n  start 100\n  epoch 100\n  semi_major_axis 26560000\n  eccentricity 0.01\n  inclination 55\n  node 10\n  perigee 20\n  mean_anomaly 30\n  radius_cos 0.0\nset tie-2\n  start 100\n  epoch 100\n  semi_major_axis 26560000\n  eccentricity 0.01\n  inclination 55\n  node 10\n  perigee 20\n  mean_anomaly 30\n  radius_cos -6.0\nset spare\n  start 105\n  epoch 100\n  semi_major_axis 26560000\n  eccentricity 0.01\n  inclination 55\n  node 10\n  perigee 20\n  mean_anomaly 30\n  radius_cos -2.0\n"}, "input": "100 14440306.84247 14393037.46119 16661977.02307\n101 14438147.29044 14392872.75440 16664021.94465\n102 14435987.47590 14392708.12486 16666066.50239\n103 14433827.39887 14392543.57260 16668110.69624\n104 14431667.05943 14392379.09768 16670154.52615\n105 14429506.45760 14392214.70012 16672197.99210\n106 14427345.59345 14392050.37998 16674241.09403\n107 14425184.46701 14391886.13729 16676283.83190\n108 14423023.07834 14391721.97210 16678326.20566\n109 14420861.42748 14391557.88445 16680368.21527\n110 14418699.51448 14391393.87438 16682409.86069\n111 14416537.33938 14391229.94193 16684451.14187\n112 14414374.90225 14391066.08714 16686492.05878\n113 14412212.20311 14390902.31006 16688532.61136\n114 14410049.24203 14390738.61073 16690572.79957\n115 14407886.01905 14390574.98918 16692612.62337\n116 14405722.53421 14390411.44546 16694652.08271\n117 14403558.78757 14390247.97962 16696691.17756\n118 14401394.77917 14390084.59168 16698729.90786\n119 14399230.50906 14389921.28170 16700768.27358\n120 14397065.97729 14389758.04972 16702806.27467\n121 14394901.18391 14389594.89577 16704843.91108\n122 14392736.12896 14389431.81991 16706881.18278\n123 14390570.81249 14389268.82216 16708918.08971\n124 14388405.23455 14389105.90258 16710954.63184\n125 14386239.39518 14388943.06120 16712990.80913\n126 14384073.29445 14388780.29806 16715026.62152\n127 14381906.93238 14388617.61322 16717062.06897\n128 14379740.30904 14388455.00670 16719097.15145\n129 14377573.42446 14388292.47855 16721131.86890\n130 14375406.27871 14388130.02881 16723166.22129\n131 14373238.87181 14387967.65752 16725200.20856\n132 14371071.20383 14387805.36473 16727233.83069\n133 14368903.27481 14387643.15048 16729267.08761\n134 14366735.08480 14387481.01480 16731299.97930\n135 14364566.63385 14387318.95774 16733332.50570\n136 14362397.92200 14387156.97934 16735364.66678\n137 14360228.94931 14386995.07964 16737396.46248\n138 14358059.71581 14386833.25868 16739427.89277\n139 14355890.22156 14386671.51651 16741458.95759\n", "exit": 0, "output": "Sets, with a limit of 2 m\n  late: usable 110 to 139 (0:00:30)\n    largest errors: 1.897 m (up 1.897, forward 0.000, sideways 0.000)\n    the schedule ends\n  tie-1: usable 100 to 119 (0:00:20)\n    largest errors: 1.950 m (up 1.950, forward 0.000, sideways 0.000)\n    over the limit at 120: 2.050 m (up -2.050, forward 0.000, sideways 0.000)\n  tie-2: usable 100 to 131 (0:00:32)\n    largest errors: 1.935 m (up 1.935, forward 0.000, sideways 0.000)\n    over the limit at 132: 2.033 m (up -2.033, forward 0.000, sideways 0.000)\n  spare: usable 105 to 123 (0:00:19)\n    largest errors: 1.950 m (up 1.950, forward 0.000, sideways 0.000)\n    over the limit at 124: 2.049 m (up -2.049, forward 0.000, sideways 0.000)\n\nSchedule, 100 to 139 (0:00:40)\n  covered   100 to 119 (0:00:20) by tie-1\n  covered   120 to 131 (0:00:12) by tie-2\n  covered   132 to 139 (0:00:08) by late\n\nPASS: 40 s covered, 0 s uncovered, 0 gaps, 0 unusable sets\n"}
{"about": "A handover moves back to the schedule's start, and leaves the old set no stretch.", "args": ["--frame", "60", "upload.txt", "track.txt"], "files": {"upload.txt": "schedule 121 139\nlimit 2\nset a\n  start 121\n  epoch 100\n  semi_major_axis 26560000\n  eccentricity 0.01\n  inclination 55\n  node 10\n  perigee 20\n  mean_anomaly 30\n  radius_cos -3.0\nset b\n  start 121\n  epoch 100\n  semi_major_axis 26560000\n  eccentricity 0.01\n  inclination 55\n  node 10\n  perigee 20\n  mean_anomaly 30\n  radius_cos -15.0\n", "track.txt": "100 14440306.84247 14393037.46119 16661977.02307\n101 14438147.29044 14392872.75440 16664021.94465\n102 14435987.47590 14392708.12486 16666066.50239\n103 14433827.39887 14392543.57260 16668110.69624\n104 14431667.05943 14392379.09768 16670154.52615\n105 14429506.45760 14392214.70012 16672197.99210\n106 14427345.59345 14392050.37998 16674241.09403\n107 14425184.46701 14391886.13729 16676283.83190\n108 14423023.07834 14391721.97210 16678326.20566\n109 14420861.42748 14391557.88445 16680368.21527\n110 14418699.51448 14391393.87438 16682409.86069\n111 14416537.33938 14391229.94193 16684451.14187\n112 14414374.90225 14391066.08714 16686492.05878\n113 14412212.20311 14390902.31006 16688532.61136\n114 14410049.24203 14390738.61073 16690572.79957\n115 14407886.01905 14390574.98918 16692612.62337\n116 14405722.53421 14390411.44546 16694652.08271\n117 14403558.78757 14390247.97962 16696691.17756\n118 14401394.77917 14390084.59168 16698729.90786\n119 14399230.50906 14389921.28170 16700768.27358\n120 14397065.97729 14389758.04972 16702806.27467\n121 14394901.18391 14389594.89577 16704843.91108\n122 14392736.12896 14389431.81991 16706881.18278\n123 14390570.81249 14389268.82216 16708918.08971\n124 14388405.23455 14389105.90258 16710954.63184\n125 14386239.39518 14388943.06120 16712990.80913\n126 14384073.29445 14388780.29806 16715026.62152\n127 14381906.93238 14388617.61322 16717062.06897\n128 14379740.30904 14388455.00670 16719097.15145\n129 14377573.42446 14388292.47855 16721131.86890\n130 14375406.27871 14388130.02881 16723166.22129\n131 14373238.87181 14387967.65752 16725200.20856\n132 14371071.20383 14387805.36473 16727233.83069\n133 14368903.27481 14387643.15048 16729267.08761\n134 14366735.08480 14387481.01480 16731299.97930\n135 14364566.63385 14387318.95774 16733332.50570\n136 14362397.92200 14387156.97934 16735364.66678\n137 14360228.94931 14386995.07964 16737396.46248\n138 14358059.71581 14386833.25868 16739427.89277\n139 14355890.22156 14386671.51651 16741458.95759\n"}, "exit": 0, "output": "Sets, with a limit of 2 m\n  a: usable 121 to 125 (0:00:05)\n    largest errors: 1.948 m (up 1.948, forward 0.000, sideways 0.000)\n    over the limit at 126: 2.047 m (up -2.047, forward 0.000, sideways 0.000)\n  b: usable 121 to 139 (0:00:19)\n    largest errors: 0.877 m (up 0.877, forward 0.000, sideways 0.000)\n    the schedule ends\n\nSchedule, 121 to 139 (0:00:19)\n  covered   121 to 139 (0:00:19) by b\n\nPASS: 19 s covered, 0 s uncovered, 0 gaps, 0 unusable sets\n"}
{"about": "An upload has no sets, and no line break at its end.", "args": ["upload.txt", "track.txt"], "files": {"upload.txt": "limit 1.5\nschedule 5 7", "track.txt": "5 14644265.45652 14409035.84368 16466062.75434\n"}, "exit": 1, "output": "Sets, with a limit of 1.5 m\n\nSchedule, 5 to 7 (0:00:03)\n  uncovered 5 to 7 (0:00:03)\n\nFAIL: 0 s covered, 3 s uncovered, 1 gap, 0 unusable sets\n"}
{"about": "Both files have comments, tabs, CR LF and numbers in several forms.", "args": ["upload.txt", "track.txt"], "files": {"upload.txt": "# proposed\r\nlimit\t2e0\r\nschedule 10 12 # both ends\r\n\r\nset A.1_b\r\n\tmean_anomaly +30\r\n\tperigee 20.\r\n\tnode 10\r\n\tinclination 55\r\n\teccentricity .01\r\n\tsemi_major_axis 2.656e7\r\n\tepoch 0\r\n\tstart 10", "track.txt": "# second x y z\r\n9 14420861.12242 14391558.33859 16680367.53469\r\n\r\n  10\t14418699.15473\t14391394.27388\t16682409.11672 # tabs\r\n11 1.441653692497e+07 1.439123028678e+07 1.668445033451e+07\r\n12 +14414374.43318  +14391066.37735  +16686491.18800\r\n13 14412211.67942 14390902.54563 16688531.67714\r\n"}, "exit": 0, "output": "Sets, with a limit of 2 m\n  A.1_b: usable 10 to 12 (0:00:03)\n    largest errors: 1.000 m (up 0.600, forward 0.000, sideways 0.800)\n    the schedule ends\n\nSchedule, 10 to 12 (0:00:03)\n  covered   10 to 12 (0:00:03) by A.1_b\n\nPASS: 3 s covered, 0 s uncovered, 0 gaps, 0 unusable sets\n"}
{"about": "The track's last line has no ending.", "args": ["upload.txt", "track.txt"], "files": {"upload.txt": "schedule 10 12\nlimit 2\nset A.1_b\n  start 10\n  epoch 0\n  semi_major_axis 26560000\n  eccentricity 0.01\n  inclination 55\n  node 10\n  perigee 20\n  mean_anomaly 30\n  radius_cos 0.0\n", "track.txt": "9 14420861.12242 14391558.33859 16680367.53469\n10 14418699.15473 14391394.27388 16682409.11672\n11 14416536.92497 14391230.28678 16684450.33451\n12 14414374.43318 14391066.37735 16686491.18800\n13 14412211.67942 14390902.54563 16688531.677"}, "exit": 2, "error_has": "line 5"}
{"about": "A bad line comes before an earlier set's missing key, and the upload before the track.", "args": ["upload.txt", "track.txt"], "files": {"upload.txt": "schedule 10 12\nlimit 2\nset A.1_b\n  start 10\n  semi_major_axis 26560000\n  eccentricity 0.01\n  inclination 55\n  node 10\n  perigee 20\n  mean_anomaly 30\n  radius_cos 0.0\nset b\n  start 11\n  epoch 0\n  semi_major_axis 26560000\n  eccentricity 0.01\n  inclination 55\n  node 10\n  perigee 20\n  mean_anomaly 30\n  radius_cos 0.0\n  node 10\n", "track.txt": "x\n"}, "exit": 2, "error_has": "upload: line 22"}
