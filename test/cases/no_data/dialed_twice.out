Bill for ann, 2026-03-01 to 2026-03-31 (times are Europe/London)

Billed    11.90
Repriced  10.60
In all, 1.30 too much was billed, and 2 items differ.

DIFFERENCES                           billed  repriced
call c1 to 0033142685300 (line 4)       2.40      1.20  1.20 too much
message m1 to +447700900456 (line 6)    0.20      0.10  0.10 too much

ALLOWANCES
basic minutes: 10 min, from 2026-03-01 00:00:00 until 2026-04-01 00:00:00
    used 0 s, leaving 10 min

ITEMS
monthly fee for basic (line 3)
    from 2026-03-01 00:00:00, 31 of 31 days at 9.30 a month: 9.30
    repriced 9.30, billed 9.30

2026-03-02 09:00:00  call c1 to 0033142685300 (line 4)
    in full, the number is +33142685300
    its longest prefix is +33: france
    repeated on line 5, but counted once
    used 1 min 35 s, rounded up to 2 min (in steps of 1 min)
    2 min charged at 0.60 a minute (basic, all)
    repriced 1.20, billed 2.40  <<< 1.20 too much

2026-03-03 09:00:00  message m1 to +447700900456 (line 6)
    its longest prefix is +447: mobile
    repeated on line 7, but counted once
    used 1 message
    1 message charged at 0.10 a message (basic, all)
    repriced 0.10, billed 0.20  <<< 0.10 too much
