Bill for ann, 2026-02-01 to 2026-02-28 (times are Europe/London)

Billed    9.30
Repriced  9.30
Every item matches the bill.

ALLOWANCES
basic minutes: 62 min, from 2026-02-01 00:00:00 until 2026-03-01 00:00:00
    used 0 s, leaving 62 min
basic data: 620 MB, from 2026-02-01 00:00:00 until 2026-03-01 00:00:00
    used 600 MB, leaving 20 MB

ITEMS
monthly fee for basic (line 2)
    from 2026-02-01 00:00:00, 28 of 28 days at 9.30 a month: 9.30
    repriced 9.30, billed 9.30

2026-02-10 12:00:00  data session s2 (line 6)
    used 600 MB
    600 MB free from basic data, leaving 20 MB
    repriced 0.00, billed 0.00

Bill for ann, 2026-03-01 to 2026-03-31 (times are Europe/London)

Billed    20.50
Repriced  20.50
No item differs, but the bill can't be confirmed.
WARNING: rollover from before the file's first month could make this month up to 11.20 cheaper.

ALLOWANCES
basic data (rolled over): 20 MB, from 2026-03-01 00:00:00 until 2026-04-01 00:00:00
    RAN OUT in data session s3 part 1 (line 7) of 2026-03-10 12:00:00, after 20 MB
basic minutes: 62 min, from 2026-03-01 00:00:00 until 2026-04-01 00:00:00
    used 0 s, leaving 62 min
basic data: 620 MB, from 2026-03-01 00:00:00 until 2026-04-01 00:00:00
    RAN OUT in data session s3 part 1 (line 7) of 2026-03-10 12:00:00, after 640 MB

ITEMS
monthly fee for basic (line 4)
    from 2026-03-01 00:00:00, 31 of 31 days at 9.30 a month: 9.30
    repriced 9.30, billed 9.30

2026-03-10 12:00:00  data session s3 (line 7)
    used 1,200 MB
    20 MB free from basic data (rolled over), which RAN OUT here
    620 MB free from basic data, which RAN OUT here
    560 MB charged at 0.02 a MB (basic, all)
    repriced 11.20, billed 11.20
