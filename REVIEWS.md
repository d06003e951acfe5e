# Reviews

## 2027-01-09, of 0955d3c
One bug was found. The cases below use example/tariff, with the changes that each one names.

### Bug: a right bill is "20.00 too little", until an empty next month is added to the file
Add these rows to addons.csv and to allowances.csv:

    talk-30,3.00,30
    mobile-week,1.00,7

    talk-30,minutes,call,100min,landline mobile,,
    mobile-week,minutes,call,100min,mobile,,

Then check these records:

    bill,me,2026-03-01,2026-03-31
    plan,2025-01-01 00:00,basic
    fee,2026-03-01,basic,9.30
    call,2026-03-02 10:00,c1,02079460000,3720,0.00
    addon,2026-03-20 09:00,a1,talk-30,3.00
    addon,2026-03-26 09:00,a2,mobile-week,1.00
    call,2026-03-26 10:00,c2,07700900456,6000,0.00
    call,2026-03-27 10:00,c3,02079460000,6000,0.00

- **The right answer** is 13.30, "Every item matches the bill." and exit code 0. The allowance that ends
  soonest is used first. mobile-week runs to 2 April and talk-30 to 19 April, so c2 uses mobile-week, and
  c3 is free from talk-30.
- **The program** says that talk-30 ran out in c2, leaves mobile-week unused, and charges c3. It prints
  33.30 and "20.00 too little was billed", with no warning, and exits with 1.
- Add just `bill,me,2026-04-01,2026-04-30` and pass `--month 2026-03-01`, and it gives the right answer.
  So one March bill gets two verdicts, from the same purchases and the same usage.

Each output follows the letter of NOTES.md, where an add-on "ends with the file's last month at the
latest". It's counted as a bug since both can't be right, and the disputed month is usually the file's
last. A cure would change some one-bill reports, which the ticket on several months said to keep.

### For the owner to decide
Each of these gives a wrong or doubtful verdict with no warning. All but 2 and 3 are named in README.md
or NOTES.md.

1. **A row of prefixes.csv that's written as dialled never matches** (the open question in NOTES.md). With
   the row `09,premium`, a 10-minute call to `09091234567` costs 9.00 without the UK's settings. With
   them it's a free landline call, and a bill of 9.00 is "9.00 too much". Should such a row be converted,
   or refused?
2. **A misspelt optional column is ignored.** With `International_prefix` as the header, a 10-minute call
   to `0033142685300` becomes `+44033142685300`, a free landline call, in place of 6.00. Leaving that cell
   blank does the same. With `Rollover` as the header nothing rolls over, and a right February was "12.00
   too little". Should a header that's so close to a known one be refused?
3. **A 0 after the country code is kept,** as the ticket's rule says. `+4407010000000` is a free landline
   call, while `07010000000` is premium, at 1.80 for 61 s.
4. **Parts that are missing in an earlier month bring no warning in a later one.** With a 600 MB middle
   part left out of January, `--month 2026-02-01` calls a right February "12.00 too much".
5. **Nor does a missing last part.** With a last part of 600 MB left out, as in a file that's cut short, a
   later session's right charge was "12.00 too much".
6. **Nothing carries into the first month.** A right February that used 600 MB of rollover, checked by
   itself, was "12.00 too little". The report doesn't say that the plan has rollover that it couldn't see.
7. **A session is rounded as if it ended with the file.** A 100 kB part on 31 March at 23:00 costs 0.02,
   or 0.00 once April's part is in the file.
8. **A call is priced wholly as of its start.** An hour's landline call from 18:59 on a Monday costs 12.00,
   where a carrier that splits it at 19:00 would bill 3.15.

### What was tried, and found right
- 6,000 random files, each with a tariff of its own, against a separate model of README.md and NOTES.md.
  They had one to four months, five time zones (with clock changes at midnight, and of half an hour), ties,
  repeats, plan changes, rollover, dialled numbers and `--plan`. Each month's total, each price of usage
  and each line where an allowance ran out agreed.
- Odd times, amounts and numbers, the years 0000 and 9999, and the largest units, prices, days and part
  numbers. Nothing panicked.
- Byte-order marks, CR LF, other encodings, control characters, repeated columns, an open quote, an empty
  file, a file given twice over, a report as input, pipes, links, and a full or closed output.
- 200,000 calls that all differ, repeats or tied parts, and 120 months of daily passes, each took under
  2 s. 3,000 plan changes with 100,000 calls took 13 s.
