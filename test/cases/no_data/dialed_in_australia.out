Bill for ann, 2026-03-01 to 2026-03-31 (times are Australia/Sydney)

Billed    10.40
Repriced  10.20
In all, 0.20 too much was billed, and 1 item differs.

DIFFERENCES                     billed  repriced
call c3 to 0255501234 (line 6)    0.25      0.05  0.20 too much

ALLOWANCES
basic minutes: 10 min, from 2026-03-01 00:00:00 until 2026-04-01 00:00:00
    RAN OUT in call c2 (line 5) of 2026-03-03 09:00:00, after 10 min

ITEMS
monthly fee for basic (line 3)
    from 2026-03-01 00:00:00, 31 of 31 days at 9.30 a month: 9.30
    repriced 9.30, billed 9.30

2026-03-02 09:00:00  call c1 to 001133142685300 (line 4)
    in full, the number is +33142685300
    its longest prefix is +33: france
    used 1 min
    1 min charged at 0.60 a minute (basic, all)
    repriced 0.60, billed 0.60

2026-03-03 09:00:00  call c2 to 0491570006 (line 5)
    in full, the number is +61491570006
    its longest prefix is +614: mobile
    used 11 min
    10 min free from basic minutes, which RAN OUT here
    1 min charged at 0.25 a minute (basic, all)
    repriced 0.25, billed 0.25

2026-03-04 09:00:00  call c3 to 0255501234 (line 6)
    in full, the number is +61255501234
    its longest prefix is +61: landline
    used 1 min
    1 min charged at 0.05 a minute (basic, all)
    repriced 0.05, billed 0.25  <<< 0.20 too much
