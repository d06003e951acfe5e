Bill for ann, 2026-03-01 to 2026-03-31 (times are Europe/London)

Billed    19.80
Repriced  19.80
Every item matches the bill.

ALLOWANCES
basic minutes: 62 min, from 2026-03-01 00:00:00 until 2026-04-01 00:00:00
    used 2 min, leaving 60 min
basic data: 620 MB, from 2026-03-01 00:00:00 until 2026-04-01 00:00:00
    used 0 B, leaving 620 MB

ITEMS
monthly fee for basic (line 2)
    from 2026-03-01 00:00:00, 31 of 31 days at 9.30 a month: 9.30
    repriced 9.30, billed 9.30

2026-03-02 09:00:00  call c1 to 09091234567 (line 4)
    in full, the number is +449091234567
    its longest prefix is +449: premium
    used 10 min
    10 min charged at 0.90 a minute (basic, all)
    repriced 9.00, billed 9.00

2026-03-03 09:00:00  call c2 to +449091234567 (line 5)
    its longest prefix is +449: premium
    used 1 min
    1 min charged at 0.90 a minute (basic, all)
    repriced 0.90, billed 0.90

2026-03-04 09:00:00  call c3 to 07700900456 (line 6)
    in full, the number is +447700900456
    its longest prefix is +447: mobile
    used 1 min
    1 min free from basic minutes, leaving 61 min
    repriced 0.00, billed 0.00

2026-03-05 09:00:00  call c4 to 02079460000 (line 7)
    in full, the number is +442079460000
    its longest prefix is +44: landline
    used 1 min
    1 min free from basic minutes, leaving 60 min
    repriced 0.00, billed 0.00

2026-03-06 09:00:00  call c5 to 08001234567 (line 8)
    in full, the number is +448001234567
    its longest prefix is +44800: freephone
    used 70 min
    70 min charged at 0.00 a minute (basic, all)
    repriced 0.00, billed 0.00

2026-03-07 09:00:00  call c6 to +493023125000 (line 9)
    its longest prefix is +: abroad
    used 1 min
    1 min charged at 0.60 a minute (basic, all)
    repriced 0.60, billed 0.60
