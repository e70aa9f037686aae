# Three sets for the satellite in track.py, each fitted to a few hours of its track.
schedule 0 43199
limit 2

set alpha
  start 0
  epoch 7200
  semi_major_axis 26518748.563
  eccentricity 0.01179017180
  inclination 51.717647407
  node 3.728804503
  perigee 84.425778035
  mean_anomaly 12.759658181
  motion_offset 0.029374842
  node_rate -0.044026453
  inclination_rate 0.001244255
  radius_sin 59.260
  radius_cos 201.292
  latitude_sin 0.000449939
  latitude_cos 0.000178682
  inclination_sin -0.000000144
  inclination_cos -0.000013514

set bravo
  start 14400
  epoch 21600
  semi_major_axis 26518773.212
  eccentricity 0.01179239650
  inclination 51.717971491
  node -56.442664368
  perigee 84.427314317
  mean_anomaly 133.384155811
  motion_offset 0.028359794
  node_rate -0.041563107
  inclination_rate 0.001245932
  radius_sin 41.133
  radius_cos 185.587
  latitude_sin 0.000473480
  latitude_cos 0.000118748
  inclination_sin -0.000007923
  inclination_cos 0.000008269

set charlie
  start 30600
  epoch 36900
  semi_major_axis 26518784.476
  eccentricity 0.01179134627
  inclination 51.718244126
  node -120.374606595
  perigee 84.435688822
  mean_anomaly -98.459267194
  motion_offset 0.028538303
  node_rate -0.042289854
  inclination_rate 0.001755272
  radius_sin 61.741
  radius_cos 175.097
  latitude_sin 0.000509981
  latitude_cos 0.000193019
  inclination_sin 0.000013551
  inclination_cos 0.000010755
