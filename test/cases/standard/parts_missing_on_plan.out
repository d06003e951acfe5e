Bill for ann, 2026-03-01 to 2026-03-31 (times are Europe/London)

Billed     9.30
Repriced   9.30
On plus   15.50
On plus, the month would have cost 6.20 more. The rest of this is for plus.
WARNING: data session s1 (2 parts from line 4) has parts missing, so the prices here may be too low.

ALLOWANCES
plus minutes: 310 min, from 2026-03-01 00:00:00 until 2026-04-01 00:00:00
    used 0 s, leaving 310 min
plus data: 3,100 MB, from 2026-03-01 00:00:00 until 2026-04-01 00:00:00
    used 6 MB, leaving 3,094 MB

ITEMS
monthly fee for plus (no line in the file)
    from 2026-03-01 00:00:00, 31 of 31 days at 15.50 a month: 15.50
    would cost 15.50, billed 0.00

monthly fee for basic (line 3)
    this plan isn't part of the month
    would cost 0.00, billed 9.30

2026-03-03 08:00:00  data session s1 (2 parts from line 4)
    WARNING: the file skips 2 parts of this session
    used 6 MB
    part 1 at 2026-03-03 08:00:00 (line 4): 3 MB
        3 MB free from plus data, leaving 3,097 MB
    part 4 at 2026-03-03 11:00:00 (line 5): 3 MB
        3 MB free from plus data, leaving 3,094 MB
    in all, 6 MB free + 0 B charged = 6 MB
    would cost 0.00, billed 0.00
