Bill for ann, 2026-03-01 to 2026-03-31 (times are Europe/London)

Billed    11.30
Repriced  11.30
Every item matches the bill.

ALLOWANCES
basic minutes: 62 min, from 2026-03-01 00:00:00 until 2026-04-01 00:00:00
    used 0 s, leaving 62 min
basic data: 620 MB, from 2026-03-01 00:00:00 until 2026-04-01 00:00:00
    used 0 B, leaving 620 MB
longer abroad (a1): 10 min, from 2026-03-02 09:00:00 until after 9999
    used 1 min, leaving 9 min
shorter abroad (a2): 10 min, from 2026-03-03 09:00:00 until after 9999
    RAN OUT in call c1 (line 6) of 2026-03-04 09:00:00, after 10 min

ITEMS
monthly fee for basic (line 2)
    from 2026-03-01 00:00:00, 31 of 31 days at 9.30 a month: 9.30
    repriced 9.30, billed 9.30

2026-03-02 09:00:00  add-on a1, longer (line 4)
    covers usage from then until after 9999
    repriced 1.00, billed 1.00

2026-03-03 09:00:00  add-on a2, shorter (line 5)
    covers usage from then until after 9999
    repriced 1.00, billed 1.00

2026-03-04 09:00:00  call c1 to +33142685300 (line 6)
    its longest prefix is +33: abroad
    used 11 min
    10 min free from shorter abroad (a2), which RAN OUT here
    1 min free from longer abroad (a1), leaving 9 min
    repriced 0.00, billed 0.00
