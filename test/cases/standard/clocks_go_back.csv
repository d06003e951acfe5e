bill,ann,2026-10-01,2026-10-31
fee,basic,9.30
plan,2026-10-01 00:00,basic
call,2026-10-23 18:59:59,c1,02079460000,120,0.40
call,2026-10-23T18:00:00Z,c2,02079460000,180,0.05
call,2026-10-26 06:59,c3,02079460000,60,0.05
addon,2026-10-25 01:10+00:00,a1,day-pass,1.50
data,2026-10-25 01:30+01:00,s1,1,5000000,0.10
data,2026-10-25 01:30+00:00,s1,2,5000000,0.00
