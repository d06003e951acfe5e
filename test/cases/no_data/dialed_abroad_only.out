Bill for ann, 2026-03-01 to 2026-03-31 (times are Europe/London)

Billed    9.30
Repriced  9.30
Every item matches the bill.

ALLOWANCES
basic minutes: 10 min, from 2026-03-01 00:00:00 until 2026-04-01 00:00:00
    used 1 min, leaving 9 min

ITEMS
monthly fee for basic (line 3)
    from 2026-03-01 00:00:00, 31 of 31 days at 9.30 a month: 9.30
    repriced 9.30, billed 9.30

2026-03-02 09:00:00  call c1 to 00442079460000 (line 4)
    in full, the number is +442079460000
    its longest prefix is +44: landline
    used 1 min
    1 min free from basic minutes, leaving 9 min
    repriced 0.00, billed 0.00
