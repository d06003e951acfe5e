bill,ann,2026-03-01,2026-03-31
fee,2026-03-01,basic,9.30
plan,2025-06-01 00:00,basic
call,2026-03-02 10:00,c1,02079460000,3720,0.00
addon,2026-03-20 09:00,a1,talk-30,3.00
addon,2026-03-26 09:00,a2,mobile-week,1.00
call,2026-03-26 10:00,c2,07700900456,6000,0.00
call,2026-03-27 10:00,c3,02079460000,6000,0.00
