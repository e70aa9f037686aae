0 -6406779.404 -390378.722 3270807.213
900 -5680920.658 -4136319.036 -1600493.729
1800 -711162.036 -4948559.304 -5187730.742
2700 4933906.730 -2497302.367 -4608262.020
3600 7039070.848 1446929.144 -320476.231
4500 3932759.176 4293354.372 4225019.385
5400 -2148080.190 4293469.357 5364686.260
6300 -6688636.217 1547287.705 2187104.442
7200 -6301127.173 -2165258.901 -2747662.687
8100 -1271772.668 -4501831.897 -5477500.960
9000 4656638.789 -3952690.346 -3806031.684
9900 7089751.704 -780671.899 929519.234
