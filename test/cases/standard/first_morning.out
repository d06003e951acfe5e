Bill for ann, 2026-03-01 to 2026-03-31 (times are Europe/London)

Billed    15.50
Repriced  15.50
Every item matches the bill.

ALLOWANCES
basic minutes: 2 min, from 2026-03-01 00:00:00 until 2026-03-01 12:00:00
    RAN OUT in call c1 (line 6) of 2026-03-01 09:00:00, after 2 min
basic data: 20 MB, from 2026-03-01 00:00:00 until 2026-03-01 12:00:00
    used 3 MB, leaving 17 MB
plus minutes: 310 min, from 2026-03-01 12:00:00 until 2026-04-01 00:00:00
    used 0 s, leaving 310 min
plus data: 3,100 MB, from 2026-03-01 12:00:00 until 2026-04-01 00:00:00
    used 0 B, leaving 3,100 MB

ITEMS
monthly fee for basic (no line in the file)
    from 2026-03-01 00:00:00, 0 of 31 days at 9.30 a month: 0.00
    repriced 0.00, billed 0.00

monthly fee for plus (line 4)
    from 2026-03-01 12:00:00, 31 of 31 days at 15.50 a month: 15.50
    repriced 15.50, billed 15.50

2026-03-01 08:00:00  data session s1 (line 5)
    used 3 MB
    3 MB free from basic data, leaving 17 MB
    repriced 0.00, billed 0.00

2026-03-01 09:00:00  call c1 to +442079460000 (line 6)
    its longest prefix is +44: landline
    used 2 min
    2 min free from basic minutes, which RAN OUT here
    repriced 0.00, billed 0.00
