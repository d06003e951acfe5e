Bill for ann, 2026-03-01 to 2026-03-31 (times are Europe/London)

Billed    23.80
Repriced  23.30
On basic  23.30
On basic, the month would have cost the same. The rest of this is for basic.

ALLOWANCES
basic minutes: 62 min, from 2026-03-01 00:00:00 until 2026-04-01 00:00:00
    used 0 s, leaving 62 min
basic data: 620 MB, from 2026-03-01 00:00:00 until 2026-04-01 00:00:00
    RAN OUT in data session s1 part 1 (line 6) of 2026-03-11 12:00:00, after 620 MB

ITEMS
monthly fee for basic (line 2)
    from 2026-03-01 00:00:00, 31 of 31 days at 9.30 a month: 9.30
    would cost 9.30, billed 9.30

2026-03-10 12:00:00  call c1 to +33142685300 (line 4)
    its longest prefix is +33: abroad
    used 10 min
    10 min charged at 0.60 a minute (basic, all)
    would cost 6.00, billed 6.00

2026-03-10 12:00:00  call c2 to +33142685300 (line 5)
    its longest prefix is +33: abroad
    used 10 min
    10 min charged at 0.60 a minute (basic, all)
    would cost 6.00, billed 6.00

2026-03-11 12:00:00  data session s1 (line 6)
    used 720 MB
    620 MB free from basic data, which RAN OUT here
    100 MB charged at 0.02 a MB (basic, all)
    would cost 2.00, billed 2.50
