bill,+447700900123,2026-01-01,2026-01-31
bill,+447700900123,2026-02-01,2026-02-28
plan,2025-11-04 10:00:00,basic

# fee,DAY,PLAN,BILLED
fee,2026-01-01,basic,9.30
fee,2026-02-01,basic,9.30

data,2026-01-10 20:00:00,s1,1,420000000,0.00
addon,2026-01-31 18:00:00,a1,day-pass,1.50
data,2026-01-31 23:00:00,s2,1,300400000,0.00
data,2026-02-01 17:00:00,s2,2,900000000,0.00
data,2026-02-01 19:00:00,s2,3,850000000,0.61
