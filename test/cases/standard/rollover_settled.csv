bill,ann,2026-01-01,2026-01-31
fee,2026-01-01,basic,9.30
bill,ann,2026-02-01,2026-02-28
fee,2026-02-01,basic,9.30
bill,ann,2026-03-01,2026-03-31
fee,2026-03-01,basic,9.30
plan,2025-06-01 00:00,basic
data,2026-01-10 12:00,s1,1,20000000,0.00
data,2026-02-10 12:00,s2,1,600000000,0.00
data,2026-03-10 12:00,s3,1,1300000000,1.20
