bill,ann,2026-03-01,2026-03-31
plan,2026-01-01 00:00,basic
fee,basic,9.30
call,2026-03-02 09:00,c1,00442079460000,60,0.00
