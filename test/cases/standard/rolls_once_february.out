Bill for ann, 2026-02-01 to 2026-02-28 (times are Europe/London)

Billed    13.30
Repriced  13.30
Every item matches the bill.

ALLOWANCES
basic data (rolled over): 200 MB, from 2026-02-01 00:00:00 until 2026-03-01 00:00:00
    used 150 MB, leaving 50 MB
basic minutes: 62 min, from 2026-02-01 00:00:00 until 2026-03-01 00:00:00
    used 0 s, leaving 62 min
basic data: 620 MB, from 2026-02-01 00:00:00 until 2026-03-01 00:00:00
    used 0 B, leaving 620 MB
data-boost data (a1): 500 MB, from 2026-02-05 12:00:00 until 2026-03-01 00:00:00
    used 0 B, leaving 500 MB

ITEMS
monthly fee for basic (line 6)
    from 2026-02-01 00:00:00, 28 of 28 days at 9.30 a month: 9.30
    repriced 9.30, billed 9.30

2026-02-05 12:00:00  add-on a1, data-boost (line 9)
    covers usage from then until 2026-03-01 00:00:00
    repriced 4.00, billed 4.00

2026-02-10 09:00:00  data session s2 (line 10)
    used 150 MB
    150 MB free from basic data (rolled over), leaving 50 MB
    repriced 0.00, billed 0.00
