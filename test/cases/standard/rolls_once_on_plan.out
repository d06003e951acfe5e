Bill for ann, 2026-03-01 to 2026-03-31 (times are Europe/London)

Billed    22.90
Repriced  10.50
On plus   15.50
On plus, the month would have cost 5.00 more. The rest of this is for plus.

ALLOWANCES
plus data (rolled over): 3,100 MB, from 2026-03-01 00:00:00 until 2026-04-01 00:00:00
    used 1,300 MB, leaving 1,800 MB
plus minutes: 310 min, from 2026-03-01 00:00:00 until 2026-04-01 00:00:00
    used 0 s, leaving 310 min
plus data: 3,100 MB, from 2026-03-01 00:00:00 until 2026-04-01 00:00:00
    used 0 B, leaving 3,100 MB

ITEMS
monthly fee for plus (no line in the file)
    from 2026-03-01 00:00:00, 31 of 31 days at 15.50 a month: 15.50
    would cost 15.50, billed 0.00

monthly fee for basic (line 7)
    this plan isn't part of the month
    would cost 0.00, billed 9.30

2026-03-10 09:00:00  data session s3 (line 11)
    used 1,300 MB
    1,300 MB free from plus data (rolled over), leaving 1,800 MB
    would cost 0.00, billed 13.60
