Bill for ann, 2026-03-01 to 2026-03-31 (times are Europe/London)

Billed    15.65
Repriced  15.65
Every item matches the bill.

ALLOWANCES
basic minutes: 2 min, from 2026-03-01 00:00:00 until 2026-03-01 12:00:00
    RAN OUT in call c1 (line 5) of 2026-03-01 09:00:00, after 2 min
basic data: 20 MB, from 2026-03-01 00:00:00 until 2026-03-01 12:00:00
    used 5 MB, leaving 15 MB
plus minutes: 310 min, from 2026-03-01 12:00:00 until 2026-04-01 00:00:00
    used 0 s, leaving 310 min
plus data: 3,100 MB, from 2026-03-01 12:00:00 until 2026-04-01 00:00:00
    used 2 MB, leaving 3,098 MB

ITEMS
monthly fee for basic (no line in the file)
    from 2026-03-01 00:00:00, 0 of 31 days at 9.30 a month: 0.00
    repriced 0.00, billed 0.00

monthly fee for plus (line 4)
    from 2026-03-01 12:00:00, 31 of 31 days at 15.50 a month: 15.50
    repriced 15.50, billed 15.50

2026-03-01 09:00:00  call c1 to +442079460000 (line 5)
    its longest prefix is +44: landline
    used 4 min 50 s, rounded up to 5 min (in steps of 1 min)
    2 min free from basic minutes, which RAN OUT here
    3 min charged at 0.05 a minute (basic, all)
    repriced 0.15, billed 0.15

2026-03-01 11:00:00  data session s1 (2 parts from line 6)
    used 6,500 kB, rounded up once to 7 MB (in steps of 1 MB)
    part 1 at 2026-03-01 11:00:00 (line 6): 5 MB
        5 MB free from basic data, leaving 15 MB
    part 2 at 2026-03-01 12:00:00 (line 7): 1,500 kB + 500 kB of rounding
        2 MB free from plus data, leaving 3,098 MB
    in all, 7 MB free + 0 B charged = 7 MB
    repriced 0.00, billed 0.00
