Bill for ann, 2026-03-01 to 2026-03-31 (times are Europe/London)

Billed    10.80
Repriced  10.80
On plus   15.98
On plus, the month would have cost 5.18 more. The rest of this is for plus.

ALLOWANCES
plus texts: unlimited, from 2026-03-01 00:00:00 until 2026-04-01 00:00:00

ITEMS
monthly fee for plus (no line in the file)
    from 2026-03-01 00:00:00, 31 of 31 days at 15.50 a month: 15.50
    would cost 15.50, billed 0.00

monthly fee for basic (line 3)
    this plan isn't part of the month
    would cost 0.00, billed 9.30

2026-03-02 09:00:00  call c1 to 0033142685300 (line 4)
    in full, the number is +33142685300
    its longest prefix is +33: france
    used 1 min 35 s
    1 min 35 s charged at 0.30 a minute (plus, all)
    would cost 0.48, billed 1.20

2026-03-03 09:00:00  message m1 to 07700900456 (line 5)
    in full, the number is +447700900456
    its longest prefix is +447: mobile
    used 3 messages
    3 messages free from plus texts
    would cost 0.00, billed 0.30
