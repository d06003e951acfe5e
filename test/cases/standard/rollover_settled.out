Bill for ann, 2026-03-01 to 2026-03-31 (times are Europe/London)

Billed    10.50
Repriced  10.50
Every item matches the bill.

ALLOWANCES
basic data (rolled over): 620 MB, from 2026-03-01 00:00:00 until 2026-04-01 00:00:00
    RAN OUT in data session s3 part 1 (line 10) of 2026-03-10 12:00:00, after 620 MB
basic minutes: 62 min, from 2026-03-01 00:00:00 until 2026-04-01 00:00:00
    used 0 s, leaving 62 min
basic data: 620 MB, from 2026-03-01 00:00:00 until 2026-04-01 00:00:00
    RAN OUT in data session s3 part 1 (line 10) of 2026-03-10 12:00:00, after 1,240 MB

ITEMS
monthly fee for basic (line 6)
    from 2026-03-01 00:00:00, 31 of 31 days at 9.30 a month: 9.30
    repriced 9.30, billed 9.30

2026-03-10 12:00:00  data session s3 (line 10)
    used 1,300 MB
    620 MB free from basic data (rolled over), which RAN OUT here
    620 MB free from basic data, which RAN OUT here
    60 MB charged at 0.02 a MB (basic, all)
    repriced 1.20, billed 1.20
