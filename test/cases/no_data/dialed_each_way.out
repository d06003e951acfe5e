Bill for ann, 2026-03-01 to 2026-03-31 (times are Europe/London)

Billed    11.75
Repriced  11.75
Every item matches the bill.

ALLOWANCES
basic minutes: 10 min, from 2026-03-01 00:00:00 until 2026-04-01 00:00:00
    RAN OUT in call c3 (line 6) of 2026-03-04 09:00:00, after 2 min

ITEMS
monthly fee for basic (line 3)
    from 2026-03-01 00:00:00, 31 of 31 days at 9.30 a month: 9.30
    repriced 9.30, billed 9.30

2026-03-02 09:00:00  call c1 to +442079460000 (line 4)
    its longest prefix is +44: landline
    used 4 min
    4 min free from basic minutes, leaving 6 min
    repriced 0.00, billed 0.00

2026-03-03 09:00:00  call c2 to 02079460000 (line 5)
    in full, the number is +442079460000
    its longest prefix is +44: landline
    used 4 min
    4 min free from basic minutes, leaving 2 min
    repriced 0.00, billed 0.00

2026-03-04 09:00:00  call c3 to 00442079460000 (line 6)
    in full, the number is +442079460000
    its longest prefix is +44: landline
    used 4 min
    2 min free from basic minutes, which RAN OUT here
    2 min charged at 0.05 a minute (basic, all)
    repriced 0.10, billed 0.10

2026-03-05 09:00:00  call c4 to 07700900456 (line 7)
    in full, the number is +447700900456
    its longest prefix is +447: mobile
    used 1 min 1 s, rounded up to 2 min (in steps of 1 min)
    2 min charged at 0.25 a minute (basic, all)
    repriced 0.50, billed 0.50

2026-03-06 09:00:00  call c5 to 07010000000 (line 8)
    in full, the number is +447010000000
    its longest prefix is +4470: premium
    used 45 s, rounded up to 1 min (the minimum)
    1 min charged at 0.90 a minute (basic, all)
    repriced 0.90, billed 0.90

2026-03-07 09:00:00  call c6 to 123 (line 9)
    its longest prefix is 123: clock
    used 20 s, rounded up to 1 min (the minimum)
    1 min charged at 0.45 a minute (basic, all)
    repriced 0.45, billed 0.45

2026-03-08 09:00:00  message m1 to 0033612345678 (line 10)
    in full, the number is +33612345678
    its longest prefix is +33: france
    used 2 messages
    2 messages charged at 0.25 a message (basic, all)
    repriced 0.50, billed 0.50
