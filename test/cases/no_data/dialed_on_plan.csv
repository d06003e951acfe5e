bill,ann,2026-03-01,2026-03-31
plan,2026-01-01 00:00,basic
fee,basic,9.30
call,2026-03-02 09:00,c1,0033142685300,95,1.20
message,2026-03-03 09:00,m1,07700900456,3,0.30
