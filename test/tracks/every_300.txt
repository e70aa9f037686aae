12007 -15894061.237 15922107.278 13685564.004
12307 -16436599.772 15973300.470 12989100.469
12607 -16952526.458 16023956.164 12267150.740
12907 -17441169.585 16072861.221 11521162.903
13207 -17901955.172 16118779.150 10752629.123
13507 -18334408.486 16160456.146 9963082.337
13807 -18738155.122 16196627.203 9154092.886
14107 -19112921.636 16226022.250 8327265.095
14407 -19458535.747 16247372.311 7484233.828
14707 -19774926.093 16259415.630 6626661.007
15007 -20062121.556 16260903.762 5756232.113
15307 -20320250.169 16250607.573 4874652.684
15607 -20549537.600 16227323.154 3983644.802
15907 -20750305.225 16189877.597 3084943.596
16207 -20922967.826 16137134.623 2180293.756
16507 -21068030.885 16068000.031 1271446.072
16807 -21186087.536 15981426.952 360153.997
17107 -21277815.156 15876420.880 -551829.743
17407 -21343971.631 15752044.464 -1462756.503
17707 -21385391.312 15607422.041 -2370885.026
18007 -21402980.683 15441743.892 -3274484.689
18307 -21397713.755 15254270.206 -4171838.690
18607 -21370627.220 15044334.735 -5061247.176
18907 -21322815.374 14811348.134 -5941030.297
19207 -21255424.848 14554800.961 -6809531.185
19507 -21169649.155 14274266.343 -7665118.864
19807 -21066723.082 13969402.289 -8506191.071
20107 -20947916.969 13639953.643 -9331177.002
20407 -20814530.860 13285753.681 -10138539.964
20707 -20667888.599 12906725.331 -10926779.951
21007 -20509331.854 12502882.036 -11694436.118
21307 -20340214.122 12074328.236 -12440089.169
21607 -20161894.718 11621259.486 -13162363.657
