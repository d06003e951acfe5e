Bill for ann, 2026-02-01 to 2026-02-28 (times are Europe/London)

Billed    13.80
Repriced  13.80
Every item matches the bill.

ALLOWANCES
basic minutes: 62 min, from 2026-02-01 00:00:00 until 2026-03-01 00:00:00
    used 0 s, leaving 62 min
basic data: 620 MB, from 2026-02-01 00:00:00 until 2026-03-01 00:00:00
    RAN OUT in data session s1 part 1 (line 7) of 2026-02-27 09:00:00, after 620 MB
week-pass data (a1): 200 MB, from 2026-02-26 10:00:00 until 2026-03-05 10:00:00
    used 50 MB, leaving 150 MB
day-pass data (a2): unlimited, from 2026-02-28 18:00:00 until 2026-03-01 18:00:00

ITEMS
monthly fee for basic (line 4)
    from 2026-02-01 00:00:00, 28 of 28 days at 9.30 a month: 9.30
    repriced 9.30, billed 9.30

2026-02-26 10:00:00  add-on a1, week-pass (line 6)
    covers usage from then until 2026-03-05 10:00:00
    repriced 3.00, billed 3.00

2026-02-27 09:00:00  data session s1 (line 7)
    used 670 MB
    620 MB free from basic data, which RAN OUT here
    50 MB free from week-pass data (a1), leaving 150 MB
    repriced 0.00, billed 0.00

2026-02-28 18:00:00  add-on a2, day-pass (line 8)
    covers usage from then until 2026-03-01 18:00:00
    repriced 1.50, billed 1.50

Bill for ann, 2026-03-01 to 2026-03-31 (times are Europe/London)

Billed    9.30
Repriced  9.30
Every item matches the bill.

ALLOWANCES
day-pass data (a2, carried over): unlimited, from 2026-03-01 00:00:00 until 2026-03-01 18:00:00
week-pass data (a1, carried over): 150 MB, from 2026-03-01 00:00:00 until 2026-03-05 10:00:00
    used 100 MB, leaving 50 MB
basic minutes: 62 min, from 2026-03-01 00:00:00 until 2026-04-01 00:00:00
    used 0 s, leaving 62 min
basic data: 620 MB, from 2026-03-01 00:00:00 until 2026-04-01 00:00:00
    used 30 MB, leaving 590 MB

ITEMS
monthly fee for basic (line 5)
    from 2026-03-01 00:00:00, 31 of 31 days at 9.30 a month: 9.30
    repriced 9.30, billed 9.30

2026-03-01 09:00:00  data session s2 (line 9)
    used 900 MB
    900 MB free from day-pass data (a2, carried over)
    repriced 0.00, billed 0.00

2026-03-02 09:00:00  data session s3 (line 10)
    used 100 MB
    100 MB free from week-pass data (a1, carried over), leaving 50 MB
    repriced 0.00, billed 0.00

2026-03-05 10:00:00  data session s4 (line 11)
    used 30 MB
    30 MB free from basic data, leaving 590 MB
    repriced 0.00, billed 0.00
