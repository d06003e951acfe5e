Bill for ann, 2026-03-01 to 2026-03-31 (times are Europe/London)

Billed    33.50
Repriced  33.50
No item differs, but the bill can't be confirmed.
WARNING: call c2 to +33142685300 (line 5) may repeat call c1 (line 4).
WARNING: call c3 to 0033142685300 (line 6) may repeat call c1 (line 4).

ALLOWANCES
basic minutes: 62 min, from 2026-03-01 00:00:00 until 2026-04-01 00:00:00
    used 0 s, leaving 62 min
basic data: 620 MB, from 2026-03-01 00:00:00 until 2026-04-01 00:00:00
    used 0 B, leaving 620 MB

ITEMS
monthly fee for basic (line 2)
    from 2026-03-01 00:00:00, 31 of 31 days at 9.30 a month: 9.30
    repriced 9.30, billed 9.30

2026-03-10 12:00:00  call c1 to +33142685300 (line 4)
    its longest prefix is +33: abroad
    used 10 min
    10 min charged at 0.60 a minute (basic, all)
    repriced 6.00, billed 6.00

2026-03-10 12:00:00  call c2 to +33142685300 (line 5)
    its longest prefix is +33: abroad
    used 10 min
    10 min charged at 0.60 a minute (basic, all)
    repriced 6.00, billed 6.00

2026-03-10 12:00:00  call c3 to 0033142685300 (line 6)
    in full, the number is +33142685300
    its longest prefix is +33: abroad
    used 10 min
    10 min charged at 0.60 a minute (basic, all)
    repriced 6.00, billed 6.00

2026-03-10 12:00:00  call c4 to +33142685300 (line 7)
    its longest prefix is +33: abroad
    used 9 min 59 s, rounded up to 10 min (in steps of 1 min)
    10 min charged at 0.60 a minute (basic, all)
    repriced 6.00, billed 6.00

2026-03-11 12:00:00  call c5 to +33142685300 (line 8)
    its longest prefix is +33: abroad
    used 0 s
    repriced 0.00, billed 0.00

2026-03-11 12:00:00  call c6 to +33142685300 (line 9)
    its longest prefix is +33: abroad
    used 0 s
    repriced 0.00, billed 0.00

2026-03-12 12:00:00  message m1 to 07700900456 (line 10)
    in full, the number is +447700900456
    its longest prefix is +447: mobile
    used 1 message
    1 message charged at 0.10 a message (basic, all)
    repriced 0.10, billed 0.10

2026-03-12 12:00:00  message m2 to 07700900456 (line 11)
    in full, the number is +447700900456
    its longest prefix is +447: mobile
    used 1 message
    1 message charged at 0.10 a message (basic, all)
    repriced 0.10, billed 0.10
