bill,ann,2026-02-01,2026-02-28
bill,ann,2026-03-01,2026-03-31
bill,ann,2026-04-01,2026-04-30
plan,2026-01-01 00:00,basic
plan,2026-03-01 00:00,plus
plan,2026-04-11 12:00,basic
fee,2026-02-01,basic,9.50
fee,2026-03-01,plus,15.50
fee,2026-04-01,plus,5.17
fee,2026-04-01,basic,6.20
data,2026-03-20 09:00,s1,1,2600000000,0.00
data,2026-04-05 09:00,s2,1,100000000,0.00
data,2026-04-11 12:00,s3,1,450000000,0.73
