Bill for ann, 2026-10-01 to 2026-10-31 (times are Europe/London)

Billed    11.40
Repriced  11.40
Every item matches the bill.

ALLOWANCES
basic evenings: 2 min, from 2026-10-01 00:00:00 until 2026-11-01 00:00:00
    RAN OUT in call c2 (line 5) of 2026-10-23 19:00:00, after 2 min
day-pass data (a1): unlimited, from 2026-10-25 01:10:00+00:00 until 2026-10-26 01:10:00

ITEMS
monthly fee for basic (line 2)
    from 2026-10-01 00:00:00, 31 of 31 days at 9.30 a month: 9.30
    repriced 9.30, billed 9.30

2026-10-23 18:59:59  call c1 to 02079460000 (line 4)
    in full, the number is +442079460000
    its longest prefix is +44: landline
    used 2 min
    2 min charged at 0.20 a minute (basic, peak)
    repriced 0.40, billed 0.40

2026-10-23 19:00:00  call c2 to 02079460000 (line 5)
    in full, the number is +442079460000
    its longest prefix is +44: landline
    used 3 min
    2 min free from basic evenings, which RAN OUT here
    1 min charged at 0.05 a minute (basic, offpeak)
    repriced 0.05, billed 0.05

2026-10-25 01:30:00+01:00  data session s1 (2 parts from line 8)
    used 10 MB
    part 1 at 2026-10-25 01:30:00+01:00 (line 8): 5 MB
        5 MB charged at 0.02 a MB (basic, offpeak)
    part 2 at 2026-10-25 01:30:00+00:00 (line 9): 5 MB
        5 MB free from day-pass data (a1)
    in all, 5 MB free + 5 MB charged = 10 MB
    repriced 0.10, billed 0.10

2026-10-25 01:10:00+00:00  add-on a1, day-pass (line 7)
    covers usage from then until 2026-10-26 01:10:00
    repriced 1.50, billed 1.50

2026-10-26 06:59:00  call c3 to 02079460000 (line 6)
    in full, the number is +442079460000
    its longest prefix is +44: landline
    used 1 min
    1 min charged at 0.05 a minute (basic, offpeak)
    repriced 0.05, billed 0.05
