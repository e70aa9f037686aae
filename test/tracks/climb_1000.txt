1000 26156493.9200 4612095.5988 0.0000
1001 26156444.2522 4612376.4662 3173.3604
1002 26156394.2080 4612657.2673 6346.7208
1003 26156343.7874 4612938.0022 9520.0811
1004 26156292.9903 4613218.6708 12693.4411
1005 26156241.8168 4613499.2732 15866.8010
1006 26156190.2669 4613779.8095 19040.1604
1007 26156138.3405 4614060.2798 22213.5195
1008 26156086.0376 4614340.6840 25386.8782
1009 26156033.3582 4614621.0223 28560.2363
1010 26155980.3024 4614901.2947 31733.5938
1011 26155926.8701 4615181.5012 34906.9506
1012 26155873.0612 4615461.6419 38080.3067
1013 26155818.8759 4615741.7168 41253.6620
1014 26155764.3140 4616021.7260 44427.0165
1015 26155709.3756 4616301.6695 47600.3700
1016 26155654.0607 4616581.5474 50773.7225
1017 26155598.3692 4616861.3598 53947.0740
1018 26155542.3011 4617141.1066 57120.4243
1019 26155485.8565 4617420.7880 60293.7734
1020 26155429.0354 4617700.4040 63467.1212
1021 26155371.8376 4617979.9546 66640.4677
1022 26155314.2632 4618259.4399 69813.8128
1023 26155256.3123 4618538.8600 72987.1564
1024 26155197.9847 4618818.2148 76160.4985
1025 26155139.2806 4619097.5045 79333.8390
1026 26155080.1998 4619376.7291 82507.1778
1027 26155020.7423 4619655.8886 85680.5148
1028 26154960.9083 4619934.9831 88853.8501
1029 26154900.6976 4620214.0126 92027.1834
1030 26154840.1102 4620492.9773 95200.5148
1031 26154779.1461 4620771.8770 98373.8442
1032 26154717.8054 4621050.7120 101547.1716
1033 26154656.0880 4621329.4822 104720.4967
1034 26154593.9939 4621608.1878 107893.8197
1035 26154531.5231 4621886.8286 111067.1404
1036 26154468.6756 4622165.4049 114240.4587
1037 26154405.4514 4622443.9166 117413.7746
1038 26154341.8504 4622722.3638 120587.0880
1039 26154277.8727 4623000.7466 123760.3989
1040 26154213.5183 4623279.0649 126933.7071
1041 26154148.7871 4623557.3189 130107.0127
1042 26154083.6792 4623835.5086 133280.3155
1043 26154018.1945 4624113.6341 136453.6154
1044 26153952.3330 4624391.6953 139626.9125
1045 26153886.0947 4624669.6924 142800.2067
1046 26153819.4797 4624947.6254 145973.4978
1047 26153752.4878 4625225.4944 149146.7858
1048 26153685.1192 4625503.2993 152320.0706
1049 26153617.3737 4625781.0403 155493.3522
1050 26153549.2514 4626058.7175 158666.6306
1051 26153480.7522 4626336.3307 161839.9055
1052 26153411.8762 4626613.8802 165013.1770
1053 26153342.6234 4626891.3659 168186.4451
1054 26153272.9937 4627168.7880 171359.7095
1055 26153202.9871 4627446.1463 174532.9704
1056 26153132.6037 4627723.4411 177706.2275
1057 26153061.8433 4628000.6724 180879.4808
1058 26152990.7061 4628277.8402 184052.7304
1059 26152919.1920 4628554.9445 187225.9760
1060 26152847.3010 4628831.9854 190399.2176
1061 26152775.0330 4629108.9630 193572.4552
1062 26152702.3882 4629385.8773 196745.6887
1063 26152629.3664 4629662.7284 199918.9181
1064 26152555.9677 4629939.5162 203092.1432
1065 26152482.1920 4630216.2410 206265.3639
1066 26152408.0393 4630492.9026 209438.5804
1067 26152333.5097 4630769.5012 212611.7923
1068 26152258.6032 4631046.0368 215784.9998
1069 26152183.3196 4631322.5095 218958.2026
1070 26152107.6591 4631598.9193 222131.4009
1071 26152031.6215 4631875.2663 225304.5944
1072 26151955.2070 4632151.5504 228477.7831
1073 26151878.4154 4632427.7719 231650.9670
1074 26151801.2469 4632703.9307 234824.1459
1075 26151723.7013 4632980.0268 237997.3199
1076 26151645.7786 4633256.0603 241170.4888
1077 26151567.4789 4633532.0314 244343.6527
1078 26151488.8022 4633807.9399 247516.8113
1079 26151409.7484 4634083.7860 250689.9646
1080 26151330.3176 4634359.5697 253863.1127
1081 26151250.5096 4634635.2911 257036.2554
1082 26151170.3246 4634910.9502 260209.3926
1083 26151089.7625 4635186.5471 263382.5242
1084 26151008.8233 4635462.0818 266555.6503
1085 26150927.5070 4635737.5544 269728.7708
1086 26150845.8136 4636012.9649 272901.8855
1087 26150763.7430 4636288.3134 276074.9944
1088 26150681.2954 4636563.5999 279248.0974
1089 26150598.4706 4636838.8245 282421.1945
1090 26150515.2686 4637113.9872 285594.2857
1091 26150431.6895 4637389.0881 288767.3707
1092 26150347.7332 4637664.1272 291940.4496
1093 26150263.3998 4637939.1046 295113.5224
1094 26150178.6892 4638214.0203 298286.5888
1095 26150093.6014 4638488.8744 301459.6490
1096 26150008.1364 4638763.6670 304632.7027
1097 26149922.2942 4639038.3980 307805.7500
1098 26149836.0748 4639313.0675 310978.7907
1099 26149749.4782 4639587.6757 314151.8248
1100 26149662.5044 4639862.2224 317324.8522
1101 26149575.1534 4640136.7079 320497.8730
1102 26149487.4251 4640411.1320 323670.8869
1103 26149399.3196 4640685.4950 326843.8939
1104 26149310.8368 4640959.7968 330016.8940
1105 26149221.9767 4641234.0375 333189.8870
1106 26149132.7394 4641508.2171 336362.8730
1107 26149043.1249 4641782.3357 339535.8519
1108 26148953.1330 4642056.3933 342708.8235
1109 26148862.7638 4642330.3901 345881.7879
