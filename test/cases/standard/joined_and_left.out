Bill for ann, 2026-04-01 to 2026-04-30 (times are Europe/London)

Billed    9.40
Repriced  9.40
Every item matches the bill.

ALLOWANCES
basic minutes: 28 min 56 s, from 2026-04-01 00:00:00 until 2026-04-15 10:00:00
    used 0 s, leaving 28 min 56 s
basic data: 289,333,334 B, from 2026-04-01 00:00:00 until 2026-04-15 10:00:00
    used 0 B, leaving 289,333,334 B
plus minutes: 10 min 20 s, from 2026-04-15 10:00:00 until 2026-04-15 16:00:00
    RAN OUT in call c1 (line 6) of 2026-04-15 11:00:00, after 10 min 20 s
plus data: 103,333,334 B, from 2026-04-15 10:00:00 until 2026-04-15 16:00:00
    used 0 B, leaving 103,333,334 B
basic minutes: 33 min 4 s, from 2026-04-15 16:00:00 until 2026-05-01 00:00:00
    used 0 s, leaving 33 min 4 s
basic data: 330,666,667 B, from 2026-04-15 16:00:00 until 2026-05-01 00:00:00
    used 0 B, leaving 330,666,667 B

ITEMS
monthly fee for basic (line 5)
    from 2026-04-01 00:00:00, 14 of 30 days at 9.30 a month: 4.34
    from 2026-04-15 16:00:00, 16 of 30 days at 9.30 a month: 4.96
    repriced 9.30, billed 9.30

monthly fee for plus (no line in the file)
    from 2026-04-15 10:00:00, 0 of 30 days at 15.50 a month: 0.00
    repriced 0.00, billed 0.00

2026-04-15 11:00:00  call c1 to +442079460000 (line 6)
    its longest prefix is +44: landline
    used 11 min 20 s
    10 min 20 s free from plus minutes, which RAN OUT here
    1 min charged at 0.10 a minute (plus, all)
    repriced 0.10, billed 0.10
