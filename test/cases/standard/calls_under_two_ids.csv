bill,ann,2026-03-01,2026-03-31
fee,2026-03-01,basic,9.30
plan,2025-06-01 00:00,basic
call,2026-03-10 12:00,c1,+33142685300,600,6.00
call,2026-03-10 12:00,c2,+33142685300,600,6.00
call,2026-03-10 12:00,c3,0033142685300,600,6.00
call,2026-03-10 12:00,c4,+33142685300,599,6.00
call,2026-03-11 12:00,c5,+33142685300,0,0.00
call,2026-03-11 12:00,c6,+33142685300,0,0.00
message,2026-03-12 12:00,m1,07700900456,1,0.10
message,2026-03-12 12:00,m2,07700900456,1,0.10
