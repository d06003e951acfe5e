Bill for ann, 2026-03-01 to 2026-03-31 (times are Europe/London)

Billed    3.04
Repriced  3.03
In all, 0.01 too much was billed, and 1 item differs.

DIFFERENCES               billed  repriced
data session s1 (line 6)    0.04      0.03  0.01 too much

ALLOWANCES
none

ITEMS
monthly fee for lite (line 4)
    from 2026-03-01 00:00:00, 31 of 31 days at 3.00 a month: 3.00
    repriced 3.00, billed 3.00

2026-03-31 23:00:00  data session s1 (line 6)
    used 2,650 kB, rounded up once to 3 MB (in steps of 1 MB)
    this month has 1 of its 3 parts
    part 1 at 2026-03-31 23:00:00 (line 6): 1,250 kB
        1,250 kB charged at 0.02 a MB (lite, all)
    in this month, 0 B free + 1,250 kB charged = 1,250 kB
    repriced 0.03, billed 0.04  <<< 0.01 too much

Bill for ann, 2026-04-01 to 2026-04-30 (times are Europe/London)

Billed    3.04
Repriced  3.03
In all, 0.01 too much was billed, and 1 item differs.

DIFFERENCES                            billed  repriced
data session s1 (2 parts from line 7)    0.04      0.03  0.01 too much

ALLOWANCES
none

ITEMS
monthly fee for lite (line 5)
    from 2026-04-01 00:00:00, 30 of 30 days at 3.00 a month: 3.00
    repriced 3.00, billed 3.00

2026-04-01 00:00:00  data session s1 (2 parts from line 7)
    used 2,650 kB, rounded up once to 3 MB (in steps of 1 MB)
    this month has 2 of its 3 parts
    part 2 at 2026-04-01 00:00:00 (line 7): 1,100 kB
        1,100 kB charged at 0.02 a MB (lite, all)
    part 3 at 2026-04-01 01:00:00 (line 8): 300 kB + 350 kB of rounding
        650 kB charged at 0.02 a MB (lite, all)
    in this month, 0 B free + 1,750 kB charged = 1,750 kB
    so far it costs 0.06, less 0.03 in earlier months
    repriced 0.03, billed 0.04  <<< 0.01 too much
