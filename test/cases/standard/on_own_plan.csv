bill,ann,2026-03-01,2026-03-31
fee,2026-03-01,basic,9.30
plan,2025-06-01 00:00,basic
call,2026-03-10 12:00,c1,+33142685300,600,6.00
call,2026-03-10 12:00,c2,+33142685300,600,6.00
data,2026-03-11 12:00,s1,1,720000000,2.50
