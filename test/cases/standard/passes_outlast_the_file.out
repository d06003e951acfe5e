Bill for ann, 2026-03-01 to 2026-03-31 (times are Europe/London)

Billed    13.30
Repriced  13.30
Every item matches the bill.

ALLOWANCES
basic minutes: 62 min, from 2026-03-01 00:00:00 until 2026-04-01 00:00:00
    RAN OUT in call c1 (line 4) of 2026-03-02 10:00:00, after 62 min
basic data: 620 MB, from 2026-03-01 00:00:00 until 2026-04-01 00:00:00
    used 0 B, leaving 620 MB
talk-30 minutes (a1): 100 min, from 2026-03-20 09:00:00 until 2026-04-19 10:00:00
    RAN OUT in call c3 (line 8) of 2026-03-27 10:00:00, after 100 min
mobile-week minutes (a2): 100 min, from 2026-03-26 09:00:00 until 2026-04-02 10:00:00
    RAN OUT in call c2 (line 7) of 2026-03-26 10:00:00, after 100 min

ITEMS
monthly fee for basic (line 2)
    from 2026-03-01 00:00:00, 31 of 31 days at 9.30 a month: 9.30
    repriced 9.30, billed 9.30

2026-03-02 10:00:00  call c1 to 02079460000 (line 4)
    in full, the number is +442079460000
    its longest prefix is +44: landline
    used 62 min
    62 min free from basic minutes, which RAN OUT here
    repriced 0.00, billed 0.00

2026-03-20 09:00:00  add-on a1, talk-30 (line 5)
    covers usage from then until 2026-04-19 10:00:00
    repriced 3.00, billed 3.00

2026-03-26 09:00:00  add-on a2, mobile-week (line 6)
    covers usage from then until 2026-04-02 10:00:00
    repriced 1.00, billed 1.00

2026-03-26 10:00:00  call c2 to 07700900456 (line 7)
    in full, the number is +447700900456
    its longest prefix is +447: mobile
    used 100 min
    100 min free from mobile-week minutes (a2), which RAN OUT here
    repriced 0.00, billed 0.00

2026-03-27 10:00:00  call c3 to 02079460000 (line 8)
    in full, the number is +442079460000
    its longest prefix is +44: landline
    used 100 min
    100 min free from talk-30 minutes (a1), which RAN OUT here
    repriced 0.00, billed 0.00
