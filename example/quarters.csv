quarter,spending
2022-Q1,60851923
2022-Q2,38862640
2022-Q3,36257362
2022-Q4,48459622
2023-Q1,69484896
2023-Q2,45141075
2023-Q3,38410382
2023-Q4,47964204
2024-Q1,65772821
2024-Q2,46979808
2024-Q3,39877715
2024-Q4,52402207
2025-Q1,74831826
2025-Q2,50871190
2025-Q3,40043954
2025-Q4,54244967
2026-Q1,70127815
2026-Q2,44255732
2026-Q3,42952884
