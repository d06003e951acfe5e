bill,ann,2026-03-01,2026-03-31
fee,2026-03-01,basic,9.30
plan,2025-06-01 00:00,basic
call,2026-03-02 09:00,c1,09091234567,600,9.00
call,2026-03-03 09:00,c2,+449091234567,60,0.90
call,2026-03-04 09:00,c3,07700900456,60,0.00
call,2026-03-05 09:00,c4,02079460000,60,0.00
call,2026-03-06 09:00,c5,08001234567,4200,0.00
call,2026-03-07 09:00,c6,+493023125000,60,0.60
