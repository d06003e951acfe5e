bill,ann,2026-01-01,2026-01-31
bill,ann,2026-02-01,2026-02-28
bill,ann,2026-03-01,2026-03-31
plan,2026-01-01 00:00,basic
fee,2026-01-01,basic,9.30
fee,2026-02-01,basic,9.30
fee,2026-03-01,basic,9.30
data,2026-01-10 09:00,s1,1,420000000,0.00
addon,2026-02-05 12:00,a1,data-boost,4.00
data,2026-02-10 09:00,s2,1,150000000,0.00
data,2026-03-10 09:00,s3,1,1300000000,13.60
