bill,ann,2026-03-01,2026-03-31
plan,2026-01-01 00:00,basic
plan,2026-03-02 12:00,plus
fee,basic,0.30
fee,plus,15.00
call,2026-03-02 09:00,c1,+442079460000,180,0.05
