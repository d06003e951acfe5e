bill,ann,2026-03-01,2026-03-31
plan,2026-01-01 00:00,basic
fee,basic,9.30
call,2026-03-02 09:00,c1,+442079460000,240,0.00
call,2026-03-03 09:00,c2,02079460000,240,0.00
call,2026-03-04 09:00,c3,00442079460000,240,0.10
call,2026-03-05 09:00,c4,07700900456,61,0.50
call,2026-03-06 09:00,c5,07010000000,45,0.90
call,2026-03-07 09:00,c6,123,20,0.45
message,2026-03-08 09:00,m1,0033612345678,2,0.50
