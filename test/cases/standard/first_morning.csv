bill,ann,2026-03-01,2026-03-31
plan,2026-01-01 00:00,basic
plan,2026-03-01 12:00,plus
fee,plus,15.50
data,2026-03-01 08:00,s1,1,3000000,0.00
call,2026-03-01 09:00,c1,+442079460000,120,0.00
