bill,ann,2026-04-01,2026-04-30
plan,2026-01-01 00:00,basic
plan,2026-04-15 10:00,plus
plan,2026-04-15 16:00,basic
fee,basic,9.30
call,2026-04-15 11:00,c1,+442079460000,680,0.10
