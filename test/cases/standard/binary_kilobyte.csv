bill,ann,2026-02-01,2026-02-28
plan,2026-02-14 12:00,basic
fee,basic,4.99
data,2026-02-20 09:00,s1,1,2097153,0.01
