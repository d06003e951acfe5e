bill,ann,2026-02-01,2026-02-28
bill,ann,2026-03-01,2026-03-31
plan,2026-01-01 00:00,basic
fee,2026-02-01,basic,9.30
fee,2026-03-01,basic,9.30
data,2026-02-28 23:00,s1,2,618500000,0.00
data,2026-03-01 00:30,s1,3,4000000,0.00
data,2026-03-01 00:30,s1,3,4000000,0.00
