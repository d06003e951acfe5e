Bill for ann, 2026-03-01 to 2026-03-31 (times are Europe/London)

Billed    22.90
Repriced  22.90
No item differs, but parts are missing, so the bill can't be confirmed.
WARNING: data session s1 (line 6) has parts missing, so the prices here may be too low.
WARNING: rollover from before the file's first month could make this month up to 12.40 cheaper.
WARNING: call c2 to 02079460000 (line 5) may repeat call c1 (line 4).

ALLOWANCES
basic minutes: 62 min, from 2026-03-01 00:00:00 until 2026-04-01 00:00:00
    used 2 min, leaving 60 min
basic data: 620 MB, from 2026-03-01 00:00:00 until 2026-04-01 00:00:00
    RAN OUT in data session s1 part 2 (line 6) of 2026-03-10 12:00:00, after 620 MB

ITEMS
monthly fee for basic (line 2)
    from 2026-03-01 00:00:00, 31 of 31 days at 9.30 a month: 9.30
    repriced 9.30, billed 9.30

2026-03-02 12:00:00  call c1 to 02079460000 (line 4)
    in full, the number is +442079460000
    its longest prefix is +44: landline
    used 1 min
    1 min free from basic minutes, leaving 61 min
    repriced 0.00, billed 0.00

2026-03-02 12:00:00  call c2 to 02079460000 (line 5)
    in full, the number is +442079460000
    its longest prefix is +44: landline
    used 1 min
    1 min free from basic minutes, leaving 60 min
    repriced 0.00, billed 0.00

2026-03-10 12:00:00  data session s1 (line 6)
    WARNING: the file skips 1 part of this session
    used 1,300 MB
    620 MB free from basic data, which RAN OUT here
    680 MB charged at 0.02 a MB (basic, all)
    repriced 13.60, billed 13.60
