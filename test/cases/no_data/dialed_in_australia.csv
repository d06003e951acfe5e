bill,ann,2026-03-01,2026-03-31
plan,2026-01-01 00:00,basic
fee,basic,9.30
call,2026-03-02 09:00,c1,001133142685300,60,0.60
call,2026-03-03 09:00,c2,0491570006,660,0.25
call,2026-03-04 09:00,c3,0255501234,60,0.25
