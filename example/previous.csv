month,spending,status,method
2022-01,19380726,surveyed,chow-lin
2022-02,21466613,surveyed,chow-lin
2022-03,20004584,surveyed,chow-lin
2022-04,15380070,surveyed,chow-lin
2022-05,11869540,surveyed,chow-lin
2022-06,11613030,surveyed,chow-lin
2022-07,14047625,surveyed,chow-lin
2022-08,14098605,surveyed,chow-lin
2022-09,8111132,surveyed,chow-lin
2022-10,11105675,surveyed,chow-lin
2022-11,15114260,surveyed,chow-lin
2022-12,22239687,surveyed,chow-lin
2023-01,23018134,surveyed,chow-lin
2023-02,23808226,surveyed,chow-lin
2023-03,22658536,surveyed,chow-lin
2023-04,17205715,surveyed,chow-lin
2023-05,14932261,surveyed,chow-lin
2023-06,13003099,surveyed,chow-lin
2023-07,15033288,surveyed,chow-lin
2023-08,13699557,surveyed,chow-lin
2023-09,9677537,surveyed,chow-lin
2023-10,10553740,surveyed,chow-lin
2023-11,17406285,surveyed,chow-lin
2023-12,20004179,surveyed,chow-lin
2024-01,20520448,surveyed,chow-lin
2024-02,22053153,surveyed,chow-lin
2024-03,23199220,surveyed,chow-lin
2024-04,19375673,surveyed,chow-lin
2024-05,14593431,surveyed,chow-lin
2024-06,13010704,surveyed,chow-lin
2024-07,16238929,surveyed,chow-lin
2024-08,14868795,surveyed,chow-lin
2024-09,8769991,surveyed,chow-lin
2024-10,11406760,surveyed,chow-lin
2024-11,17507995,surveyed,chow-lin
2024-12,23487452,surveyed,chow-lin
2025-01,22975366,surveyed,chow-lin
2025-02,24191613,surveyed,chow-lin
2025-03,27664847,surveyed,chow-lin
2025-04,19758819,surveyed,chow-lin
2025-05,15685773,surveyed,chow-lin
2025-06,15426598,surveyed,chow-lin
2025-07,14521224,surveyed,chow-lin
2025-08,15640392,surveyed,chow-lin
2025-09,9882338,surveyed,chow-lin
2025-10,11117105,surveyed,chow-lin
2025-11,18623051,surveyed,chow-lin
2025-12,24504811,surveyed,chow-lin
2026-01,23520270,surveyed,chow-lin
2026-02,22133558,surveyed,chow-lin
2026-03,24473987,surveyed,chow-lin
2026-04,18754674,surveyed,chow-lin
2026-05,11947245,surveyed,chow-lin
2026-06,13553813,surveyed,chow-lin
2026-07,16358691,provisional,chow-lin
2026-08,16250740,provisional,chow-lin
