bill,ann,2026-03-01,2026-03-31
bill,ann,2026-02-01,2026-02-28
plan,2026-01-01 00:00,basic
fee,2026-02-28,basic,9.30
fee,2026-03-15,basic,9.30
addon,2026-02-26 10:00,a1,week-pass,3.00
data,2026-02-27 09:00,s1,1,670000000,0.00
addon,2026-02-28 18:00,a2,day-pass,1.50
data,2026-03-01 09:00,s2,1,900000000,0.00
data,2026-03-02 09:00,s3,1,100000000,0.00
data,2026-03-05 10:00,s4,1,30000000,0.00
