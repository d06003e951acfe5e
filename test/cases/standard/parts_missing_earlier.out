Bill for ann, 2026-03-01 to 2026-03-31 (times are Europe/London)

Billed    9.30
Repriced  9.30
No item differs, but parts are missing, so the bill can't be confirmed.
WARNING: data session s1 (line 7) has parts missing, so the prices here may be too low.

ALLOWANCES
basic data (rolled over): 1,500 kB, from 2026-03-01 00:00:00 until 2026-04-01 00:00:00
    RAN OUT in data session s1 part 3 (line 7) of 2026-03-01 00:30:00, after 1,500 kB
basic minutes: 62 min, from 2026-03-01 00:00:00 until 2026-04-01 00:00:00
    used 0 s, leaving 62 min
basic data: 620 MB, from 2026-03-01 00:00:00 until 2026-04-01 00:00:00
    used 3 MB, leaving 617 MB

ITEMS
monthly fee for basic (line 5)
    from 2026-03-01 00:00:00, 31 of 31 days at 9.30 a month: 9.30
    repriced 9.30, billed 9.30

2026-03-01 00:30:00  data session s1 (line 7)
    repeated on line 8, but counted once
    WARNING: the file skips 1 part of this session
    used 622,500 kB, rounded up once to 623 MB (in steps of 1 MB)
    this month has 1 of its 2 parts
    part 3 at 2026-03-01 00:30:00 (line 7): 4 MB + 500 kB of rounding
        1,500 kB free from basic data (rolled over), which RAN OUT here
        3 MB free from basic data, leaving 617 MB
    in this month, 4,500 kB free + 0 B charged = 4,500 kB
    so far it costs 0.00, less 0.00 in earlier months
    repriced 0.00, billed 0.00
