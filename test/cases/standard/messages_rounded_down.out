Bill for ann, 2026-03-01 to 2026-03-31 (times are Europe/London)

Billed    9.79
Repriced  9.79
The totals agree, but 2 items differ.

DIFFERENCES                         billed  repriced
message m2 to 07700900456 (line 5)    0.13      0.12  0.01 too much
message m3 to 07700900456 (line 6)    0.36      0.37  0.01 too little

ALLOWANCES
basic minutes: 62 min, from 2026-03-01 00:00:00 until 2026-04-01 00:00:00
    used 0 s, leaving 62 min
basic data: 620 MB, from 2026-03-01 00:00:00 until 2026-04-01 00:00:00
    used 0 B, leaving 620 MB
basic texts: 3 messages, from 2026-03-01 00:00:00 until 2026-04-01 00:00:00
    RAN OUT in message m2 (line 5) of 2026-03-03 09:00:00, after 1 message

ITEMS
monthly fee for basic (line 2)
    from 2026-03-01 00:00:00, 31 of 31 days at 9.30 a month: 9.30
    repriced 9.30, billed 9.30

2026-03-02 09:00:00  message m1 to 07700900456 (line 4)
    in full, the number is +447700900456
    its longest prefix is +447: mobile
    used 2 messages
    2 messages free from basic texts, leaving 1 message
    repriced 0.00, billed 0.00

2026-03-03 09:00:00  message m2 to 07700900456 (line 5)
    in full, the number is +447700900456
    its longest prefix is +447: mobile
    used 2 messages
    1 message free from basic texts, which RAN OUT here
    1 message charged at 0.125 a message (basic, all)
    repriced 0.12, billed 0.13  <<< 0.01 too much

2026-03-04 09:00:00  message m3 to 07700900456 (line 6)
    in full, the number is +447700900456
    its longest prefix is +447: mobile
    used 3 messages
    3 messages charged at 0.125 a message (basic, all)
    repriced 0.37, billed 0.36  <<< 0.01 too little
