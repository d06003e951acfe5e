Bill for ann, 2026-02-01 to 2026-02-28 (times are Europe/London)

Billed    9.50
Repriced  9.30
In all, 0.20 too much was billed, and 1 item differs.

DIFFERENCES                     billed  repriced
monthly fee for basic (line 7)    9.50      9.30  0.20 too much

ALLOWANCES
basic minutes: 62 min, from 2026-02-01 00:00:00 until 2026-03-01 00:00:00
    used 0 s, leaving 62 min
basic data: 620 MB, from 2026-02-01 00:00:00 until 2026-03-01 00:00:00
    used 0 B, leaving 620 MB

ITEMS
monthly fee for basic (line 7)
    from 2026-02-01 00:00:00, 28 of 28 days at 9.30 a month: 9.30
    repriced 9.30, billed 9.50  <<< 0.20 too much

Bill for ann, 2026-03-01 to 2026-03-31 (times are Europe/London)

Billed    15.50
Repriced  15.50
Every item matches the bill.

ALLOWANCES
plus minutes: 310 min, from 2026-03-01 00:00:00 until 2026-04-01 00:00:00
    used 0 s, leaving 310 min
plus data: 3,100 MB, from 2026-03-01 00:00:00 until 2026-04-01 00:00:00
    used 2,600 MB, leaving 500 MB

ITEMS
monthly fee for plus (line 8)
    from 2026-03-01 00:00:00, 31 of 31 days at 15.50 a month: 15.50
    repriced 15.50, billed 15.50

2026-03-20 09:00:00  data session s1 (line 11)
    used 2,600 MB
    2,600 MB free from plus data, leaving 500 MB
    repriced 0.00, billed 0.00

Bill for ann, 2026-04-01 to 2026-04-30 (times are Europe/London)

Billed    12.10
Repriced  12.10
Every item matches the bill.

ALLOWANCES
plus data (rolled over): 500 MB, from 2026-04-01 00:00:00 until 2026-04-11 12:00:00
    used 100 MB, leaving 400 MB
plus minutes: 103 min 20 s, from 2026-04-01 00:00:00 until 2026-04-11 12:00:00
    used 0 s, leaving 103 min 20 s
plus data: 1,033,333,334 B, from 2026-04-01 00:00:00 until 2026-04-11 12:00:00
    used 0 B, leaving 1,033,333,334 B
basic minutes: 41 min 20 s, from 2026-04-11 12:00:00 until 2026-05-01 00:00:00
    used 0 s, leaving 41 min 20 s
basic data: 413,333,334 B, from 2026-04-11 12:00:00 until 2026-05-01 00:00:00
    RAN OUT in data session s3 part 1 (line 13) of 2026-04-11 12:00:00, after 413,333,334 B

ITEMS
monthly fee for plus (line 9)
    from 2026-04-01 00:00:00, 10 of 30 days at 15.50 a month: 5.17
    repriced 5.17, billed 5.17

monthly fee for basic (line 10)
    from 2026-04-11 12:00:00, 20 of 30 days at 9.30 a month: 6.20
    repriced 6.20, billed 6.20

2026-04-05 09:00:00  data session s2 (line 12)
    used 100 MB
    100 MB free from plus data (rolled over), leaving 400 MB
    repriced 0.00, billed 0.00

2026-04-11 12:00:00  data session s3 (line 13)
    used 450 MB
    413,333,334 B free from basic data, which RAN OUT here
    36,666,666 B charged at 0.02 a MB (basic, all)
    repriced 0.73, billed 0.73
