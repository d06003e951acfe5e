Bill for ann, 2026-03-01 to 2026-03-31 (times are Europe/London)

Billed    9.35
Repriced  9.30
In all, 0.05 too much was billed, and 1 item differs.
WARNING: data session s1 (2 parts from line 4) has parts missing, so the prices here may be too low.

DIFFERENCES                        billed  repriced
call c1 to +442079460000 (line 6)    0.05      0.00  0.05 too much

ALLOWANCES
basic minutes: 62 min, from 2026-03-01 00:00:00 until 2026-04-01 00:00:00
    used 1 min, leaving 61 min
basic data: 620 MB, from 2026-03-01 00:00:00 until 2026-04-01 00:00:00
    used 6 MB, leaving 614 MB

ITEMS
monthly fee for basic (line 3)
    from 2026-03-01 00:00:00, 31 of 31 days at 9.30 a month: 9.30
    repriced 9.30, billed 9.30

2026-03-03 08:00:00  data session s1 (2 parts from line 4)
    WARNING: the file skips 2 parts of this session
    used 6 MB
    part 1 at 2026-03-03 08:00:00 (line 4): 3 MB
        3 MB free from basic data, leaving 617 MB
    part 4 at 2026-03-03 11:00:00 (line 5): 3 MB
        3 MB free from basic data, leaving 614 MB
    in all, 6 MB free + 0 B charged = 6 MB
    repriced 0.00, billed 0.00

2026-03-04 09:00:00  call c1 to +442079460000 (line 6)
    its longest prefix is +44: landline
    used 1 min
    1 min free from basic minutes, leaving 61 min
    repriced 0.00, billed 0.05  <<< 0.05 too much
