Bill for ann, 2026-01-01 to 2026-01-31 (times are Europe/London)

Billed    9.30
Repriced  9.30
Every item matches the bill.

ALLOWANCES
basic minutes: 62 min, from 2026-01-01 00:00:00 until 2026-02-01 00:00:00
    used 0 s, leaving 62 min
basic data: 620 MB, from 2026-01-01 00:00:00 until 2026-02-01 00:00:00
    used 420 MB, leaving 200 MB

ITEMS
monthly fee for basic (line 5)
    from 2026-01-01 00:00:00, 31 of 31 days at 9.30 a month: 9.30
    repriced 9.30, billed 9.30

2026-01-10 09:00:00  data session s1 (line 8)
    used 420 MB
    420 MB free from basic data, leaving 200 MB
    repriced 0.00, billed 0.00

Bill for ann, 2026-02-01 to 2026-02-28 (times are Europe/London)

Billed    13.30
Repriced  13.30
Every item matches the bill.

ALLOWANCES
basic data (rolled over): 200 MB, from 2026-02-01 00:00:00 until 2026-03-01 00:00:00
    used 150 MB, leaving 50 MB
basic minutes: 62 min, from 2026-02-01 00:00:00 until 2026-03-01 00:00:00
    used 0 s, leaving 62 min
basic data: 620 MB, from 2026-02-01 00:00:00 until 2026-03-01 00:00:00
    used 0 B, leaving 620 MB
data-boost data (a1): 500 MB, from 2026-02-05 12:00:00 until 2026-03-01 00:00:00
    used 0 B, leaving 500 MB

ITEMS
monthly fee for basic (line 6)
    from 2026-02-01 00:00:00, 28 of 28 days at 9.30 a month: 9.30
    repriced 9.30, billed 9.30

2026-02-05 12:00:00  add-on a1, data-boost (line 9)
    covers usage from then until 2026-03-01 00:00:00
    repriced 4.00, billed 4.00

2026-02-10 09:00:00  data session s2 (line 10)
    used 150 MB
    150 MB free from basic data (rolled over), leaving 50 MB
    repriced 0.00, billed 0.00

Bill for ann, 2026-03-01 to 2026-03-31 (times are Europe/London)

Billed    22.90
Repriced  10.50
In all, 12.40 too much was billed, and 1 item differs.

DIFFERENCES                billed  repriced
data session s3 (line 11)   13.60      1.20  12.40 too much

ALLOWANCES
basic data (rolled over): 620 MB, from 2026-03-01 00:00:00 until 2026-04-01 00:00:00
    RAN OUT in data session s3 part 1 (line 11) of 2026-03-10 09:00:00, after 620 MB
basic minutes: 62 min, from 2026-03-01 00:00:00 until 2026-04-01 00:00:00
    used 0 s, leaving 62 min
basic data: 620 MB, from 2026-03-01 00:00:00 until 2026-04-01 00:00:00
    RAN OUT in data session s3 part 1 (line 11) of 2026-03-10 09:00:00, after 1,240 MB

ITEMS
monthly fee for basic (line 7)
    from 2026-03-01 00:00:00, 31 of 31 days at 9.30 a month: 9.30
    repriced 9.30, billed 9.30

2026-03-10 09:00:00  data session s3 (line 11)
    used 1,300 MB
    620 MB free from basic data (rolled over), which RAN OUT here
    620 MB free from basic data, which RAN OUT here
    60 MB charged at 0.02 a MB (basic, all)
    repriced 1.20, billed 13.60  <<< 12.40 too much
