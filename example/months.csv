month,air_arrivals,cruise_calls,hotel_nights
2022-01,16428,22,78360
2022-02,18505,18,90664
2022-03,17752,16,83331
2022-04,15954,9,58736
2022-05,11550,5,47900
2022-06,11241,4,47557
2022-07,13740,0,61258
2022-08,13401,0,62586
2022-09,7726,0,34299
2022-10,8999,9,46479
2022-11,12412,17,61004
2022-12,19363,23,89986
2023-01,19753,19,97336
2023-02,19643,14,106902
2023-03,20643,15,94979
2023-04,16752,12,68527
2023-05,12963,4,67920
2023-06,12241,3,56447
2023-07,14265,0,68581
2023-08,13728,5,56881
2023-09,8561,0,45202
2023-10,10100,7,43697
2023-11,13482,17,78030
2023-12,17953,17,84560
2024-01,20018,16,81852
2024-02,20167,17,91956
2024-03,20449,15,100850
2024-04,17325,14,80158
2024-05,12729,6,63095
2024-06,12582,6,51874
2024-07,14696,4,72020
2024-08,14621,5,61494
2024-09,8519,2,35681
2024-10,9974,4,50045
2024-11,14275,14,76200
2024-12,22678,21,91972
2025-01,22504,17,91542
2025-02,22218,20,99273
2025-03,22338,20,124451
2025-04,17875,12,82239
2025-05,13634,3,70114
2025-06,13231,3,69506
2025-07,15162,1,61312
2025-08,13871,3,72002
2025-09,9146,4,41873
2025-10,10828,6,41970
2025-11,15753,16,76521
2025-12,22321,22,97560
2026-01,21696,21,95173
2026-02,21840,20,85388
2026-03,23647,19,98278
2026-04,17770,9,79207
2026-05,12918,5,45290
2026-06,12907,5,57163
2026-07,15191,4,71864
2026-08,15182,4,71072
2026-09,9647,5,43814
2026-10,10346,6,51139
2026-11,16186,15,82303
