Bill for +447700900123, 2026-01-01 to 2026-01-31 (times are Europe/London)

Billed    10.80
Repriced  10.80
Every item matches the bill.

ALLOWANCES
basic minutes: 62 min, from 2026-01-01 00:00:00 until 2026-02-01 00:00:00
    used 0 s, leaving 62 min
basic texts: 31 messages, from 2026-01-01 00:00:00 until 2026-02-01 00:00:00
    used 0 messages, leaving 31 messages
basic data: 620 MB, from 2026-01-01 00:00:00 until 2026-02-01 00:00:00
    used 420 MB, leaving 200 MB
day-pass data (a1): unlimited, from 2026-01-31 18:00:00 until 2026-02-01 18:00:00

ITEMS
monthly fee for basic (line 6)
    from 2026-01-01 00:00:00, 31 of 31 days at 9.30 a month: 9.30
    repriced 9.30, billed 9.30

2026-01-10 20:00:00  data session s1 (line 9)
    used 420 MB
    420 MB free from basic data, leaving 200 MB
    repriced 0.00, billed 0.00

2026-01-31 18:00:00  add-on a1, day-pass (line 10)
    covers usage from then until 2026-02-01 18:00:00
    repriced 1.50, billed 1.50

2026-01-31 23:00:00  data session s2 (line 11)
    used 2,050,400 kB, rounded up once to 2,051 MB (in steps of 1 MB)
    this month has 1 of its 3 parts
    part 1 at 2026-01-31 23:00:00 (line 11): 300,400 kB
        300,400 kB free from day-pass data (a1)
    in this month, 300,400 kB free + 0 B charged = 300,400 kB
    repriced 0.00, billed 0.00

Bill for +447700900123, 2026-02-01 to 2026-02-28 (times are Europe/London)

Billed    9.91
Repriced  9.91
No item differs, but the bill can't be confirmed.
WARNING: rollover from before the file's first month could make this month up to 0.61 cheaper.

ALLOWANCES
day-pass data (a1, carried over): unlimited, from 2026-02-01 00:00:00 until 2026-02-01 18:00:00
basic data (rolled over): 200 MB, from 2026-02-01 00:00:00 until 2026-03-01 00:00:00
    RAN OUT in data session s2 part 3 (line 13) of 2026-02-01 19:00:00, after 200 MB
basic minutes: 62 min, from 2026-02-01 00:00:00 until 2026-03-01 00:00:00
    used 0 s, leaving 62 min
basic texts: 31 messages, from 2026-02-01 00:00:00 until 2026-03-01 00:00:00
    used 0 messages, leaving 31 messages
basic data: 620 MB, from 2026-02-01 00:00:00 until 2026-03-01 00:00:00
    RAN OUT in data session s2 part 3 (line 13) of 2026-02-01 19:00:00, after 820 MB

ITEMS
monthly fee for basic (line 7)
    from 2026-02-01 00:00:00, 28 of 28 days at 9.30 a month: 9.30
    repriced 9.30, billed 9.30

2026-02-01 17:00:00  data session s2 (2 parts from line 12)
    used 2,050,400 kB, rounded up once to 2,051 MB (in steps of 1 MB)
    this month has 2 of its 3 parts
    part 2 at 2026-02-01 17:00:00 (line 12): 900 MB
        900 MB free from day-pass data (a1, carried over)
    part 3 at 2026-02-01 19:00:00 (line 13): 850 MB + 600 kB of rounding
        200 MB free from basic data (rolled over), which RAN OUT here
        620 MB free from basic data, which RAN OUT here
        30,600 kB charged at 0.02 a MB (basic, offpeak)
    in this month, 1,720 MB free + 30,600 kB charged = 1,750,600 kB
    so far it costs 0.61, less 0.00 in earlier months
    repriced 0.61, billed 0.61
