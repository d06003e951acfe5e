Bill for ann, 2026-02-01 to 2026-02-28 (times are Europe/London)

Billed    5.00
Repriced  5.00
Every item matches the bill.

ALLOWANCES
basic data: 1,920 kB, from 2026-02-14 12:00:00 until 2026-03-01 00:00:00
    RAN OUT in data session s1 part 1 (line 4) of 2026-02-20 09:00:00, after 1,920 kB

ITEMS
monthly fee for basic (line 3)
    from 2026-02-14 12:00:00, 15 of 28 days at 9.30 a month: 4.99
    repriced 4.99, billed 4.99

2026-02-20 09:00:00  data session s1 (line 4)
    used 2,097,153 B, rounded up to 2,049 kB (in steps of 1 kB)
    1,920 kB free from basic data, which RAN OUT here
    129 kB charged at 0.02 a MB (basic, all)
    repriced 0.01, billed 0.01
