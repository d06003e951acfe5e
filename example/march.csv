bill,+447700900123,2026-03-01,2026-03-31
plan,2025-11-04 10:00:00,basic
plan,2026-03-21 12:00:00,plus
fee,basic,6.00
fee,plus,5.50

# call,TIME,ID,NUMBER,SECONDS,BILLED
call,2026-03-02 09:15:00,c1,+442079460000,1490,0.00
call,2026-03-05 18:20:00,c2,+447700900456,1030,0.75
call,2026-03-07 11:00:00,c3,+442079460000,200,0.80
call,2026-03-09 14:05:00,c4,+447010000000,45,0.90
call,2026-03-24 20:30:00,c5,+442079460000,1800,0.00
call,2026-03-26 08:10:00,c6,+33142685300,95,0.48
call,2026-03-26 08:10:00,c6,+33142685300,95,0.48

# message,TIME,ID,NUMBER,COUNT,BILLED
message,2026-03-03 12:00:00,m1,+447700900456,2,0.00
message,2026-03-12 19:45:00,m2,+33612345678,1,0.25

# data,TIME,SESSION,PART,BYTES,BILLED
data,2026-03-04 20:00:00,s1,1,380000000,0.00
data,2026-03-14 08:00:00,s2,1,45200000,0.52
data,2026-03-14 09:00:00,s2,2,10100000,0.22
addon,2026-03-14 09:30:00,a1,data-boost,4.00
data,2026-03-14 10:00:00,s2,3,120300000,0.00
