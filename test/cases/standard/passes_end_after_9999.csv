bill,ann,2026-03-01,2026-03-31
fee,2026-03-01,basic,9.30
plan,2025-06-01 00:00,basic
addon,2026-03-02 09:00,a1,longer,1.00
addon,2026-03-03 09:00,a2,shorter,1.00
call,2026-03-04 09:00,c1,+33142685300,660,0.00
