Bill for +447700900123, 2026-03-01 to 2026-03-31 (times are Europe/London)

Billed    19.90
Repriced  18.79
In all, 1.11 too much was billed, and 3 items differ.
WARNING: rollover from before the file's first month could make this month up to 0.71 cheaper.

DIFFERENCES                             billed  repriced
call c3 to +442079460000 (line 10)        0.80      0.20  0.60 too much
data session s2 (3 parts from line 22)    0.74      0.71  0.03 too much
call c6 to +33142685300 (line 13)         0.96      0.48  0.48 too much

ALLOWANCES
basic minutes: 40 min, from 2026-03-01 00:00:00 until 2026-03-21 12:00:00
    RAN OUT in call c2 (line 9) of 2026-03-05 18:20:00, after 15 min
basic texts: 20 messages, from 2026-03-01 00:00:00 until 2026-03-21 12:00:00
    used 2 messages, leaving 18 messages
basic data: 400 MB, from 2026-03-01 00:00:00 until 2026-03-21 12:00:00
    RAN OUT in data session s2 part 1 (line 22) of 2026-03-14 08:00:00, after 20 MB
data-boost data (a1): 500 MB, from 2026-03-14 09:30:00 until 2026-04-01 00:00:00
    used 120,700 kB, leaving 379,300 kB
plus evenings: unlimited, from 2026-03-21 12:00:00 until 2026-04-01 00:00:00
plus texts: unlimited, from 2026-03-21 12:00:00 until 2026-04-01 00:00:00
plus minutes: 110 min, from 2026-03-21 12:00:00 until 2026-04-01 00:00:00
    used 0 s, leaving 110 min
plus data: 1,100 MB, from 2026-03-21 12:00:00 until 2026-04-01 00:00:00
    used 0 B, leaving 1,100 MB

ITEMS
monthly fee for basic (line 4)
    from 2026-03-01 00:00:00, 20 of 31 days at 9.30 a month: 6.00
    repriced 6.00, billed 6.00

monthly fee for plus (line 5)
    from 2026-03-21 12:00:00, 11 of 31 days at 15.50 a month: 5.50
    repriced 5.50, billed 5.50

2026-03-02 09:15:00  call c1 to +442079460000 (line 8)
    its longest prefix is +44: landline
    used 24 min 50 s, rounded up to 25 min (in steps of 1 min)
    25 min free from basic minutes, leaving 15 min
    repriced 0.00, billed 0.00

2026-03-03 12:00:00  message m1 to +447700900456 (line 17)
    its longest prefix is +447: mobile
    used 2 messages
    2 messages free from basic texts, leaving 18 messages
    repriced 0.00, billed 0.00

2026-03-04 20:00:00  data session s1 (line 21)
    used 380 MB
    380 MB free from basic data, leaving 20 MB
    repriced 0.00, billed 0.00

2026-03-05 18:20:00  call c2 to +447700900456 (line 9)
    its longest prefix is +447: mobile
    used 17 min 10 s, rounded up to 18 min (in steps of 1 min)
    15 min free from basic minutes, which RAN OUT here
    3 min charged at 0.25 a minute (basic, peak)
    repriced 0.75, billed 0.75

2026-03-07 11:00:00  call c3 to +442079460000 (line 10)
    its longest prefix is +44: landline
    used 3 min 20 s, rounded up to 4 min (in steps of 1 min)
    4 min charged at 0.05 a minute (basic, offpeak)
    repriced 0.20, billed 0.80  <<< 0.60 too much

2026-03-09 14:05:00  call c4 to +447010000000 (line 11)
    its longest prefix is +4470: premium
    used 45 s, rounded up to 1 min (the minimum)
    1 min charged at 0.90 a minute (basic, peak)
    repriced 0.90, billed 0.90

2026-03-12 19:45:00  message m2 to +33612345678 (line 18)
    its longest prefix is +33: france
    used 1 message
    1 message charged at 0.25 a message (basic, offpeak)
    repriced 0.25, billed 0.25

2026-03-14 08:00:00  data session s2 (3 parts from line 22)
    used 175,600 kB, rounded up once to 176 MB (in steps of 1 MB)
    part 1 at 2026-03-14 08:00:00 (line 22): 45,200 kB
        20 MB free from basic data, which RAN OUT here
        25,200 kB charged at 0.02 a MB (basic, offpeak)
    part 2 at 2026-03-14 09:00:00 (line 23): 10,100 kB
        10,100 kB charged at 0.02 a MB (basic, offpeak)
    part 3 at 2026-03-14 10:00:00 (line 25): 120,300 kB + 400 kB of rounding
        120,700 kB free from data-boost data (a1), leaving 379,300 kB
    in all, 140,700 kB free + 35,300 kB charged = 176 MB
    repriced 0.71, billed 0.74  <<< 0.03 too much

2026-03-14 09:30:00  add-on a1, data-boost (line 24)
    covers usage from then until 2026-04-01 00:00:00
    repriced 4.00, billed 4.00

2026-03-24 20:30:00  call c5 to +442079460000 (line 12)
    its longest prefix is +44: landline
    used 30 min
    30 min free from plus evenings
    repriced 0.00, billed 0.00

2026-03-26 08:10:00  call c6 to +33142685300 (line 13)
    its longest prefix is +33: france
    repeated on line 14, but counted once
    used 1 min 35 s
    1 min 35 s charged at 0.30 a minute (plus, peak)
    repriced 0.48, billed 0.96  <<< 0.48 too much
