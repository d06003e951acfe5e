bill,ann,2026-03-01,2026-03-31
plan,2026-01-01 00:00,basic
fee,basic,9.30
data,2026-03-03 08:00,s1,1,3000000,0.00
data,2026-03-03 11:00,s1,4,3000000,0.00
