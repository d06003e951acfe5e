bill,ann,2026-03-01,2026-03-31
fee,2026-03-01,basic,9.30
plan,2025-06-01 00:00,basic
message,2026-03-02 09:00,m1,07700900456,2,0.00
message,2026-03-03 09:00,m2,07700900456,2,0.13
message,2026-03-04 09:00,m3,07700900456,3,0.36
