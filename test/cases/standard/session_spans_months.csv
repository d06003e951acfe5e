bill,ann,2026-03-01,2026-03-31
bill,ann,2026-04-01,2026-04-30
plan,2026-01-01 00:00,lite
fee,2026-03-01,lite,3.00
fee,2026-04-01,lite,3.00
data,2026-03-31 23:00,s1,1,1250000,0.04
data,2026-04-01 00:00,s1,2,1100000,0.02
data,2026-04-01 01:00,s1,3,300000,0.02
