Bill for ann, 2026-03-01 to 2026-03-31 (times are Europe/London)

Billed    15.35
Repriced  15.35
Every item matches the bill.

ALLOWANCES
basic minutes: 2 min, from 2026-03-01 00:00:00 until 2026-03-02 12:00:00
    RAN OUT in call c1 (line 6) of 2026-03-02 09:00:00, after 2 min
basic data: 20 MB, from 2026-03-01 00:00:00 until 2026-03-02 12:00:00
    used 0 B, leaving 20 MB
plus minutes: 300 min, from 2026-03-02 12:00:00 until 2026-04-01 00:00:00
    used 0 s, leaving 300 min
plus data: 3 GB, from 2026-03-02 12:00:00 until 2026-04-01 00:00:00
    used 0 B, leaving 3 GB

ITEMS
monthly fee for basic (line 4)
    from 2026-03-01 00:00:00, 1 of 31 days at 9.30 a month: 0.30
    repriced 0.30, billed 0.30

monthly fee for plus (line 5)
    from 2026-03-02 12:00:00, 30 of 31 days at 15.50 a month: 15.00
    repriced 15.00, billed 15.00

2026-03-02 09:00:00  call c1 to +442079460000 (line 6)
    its longest prefix is +44: landline
    used 3 min
    2 min free from basic minutes, which RAN OUT here
    1 min charged at 0.05 a minute (basic, all)
    repriced 0.05, billed 0.05
