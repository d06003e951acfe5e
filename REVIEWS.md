# Reviews
Both bugs below have since been dealt with. Of the owner's list, 1 is fixed, 6 and 9 now bring a warning,
and the misspelt columns in 2 are refused. The rest are still open.

## 2027-01-09, of 0955d3c
One bug was found. The cases below use example/tariff, with the changes that each one names.

### Bug: a right bill is "20.00 too little", until an empty next month is added to the file
Add these rows to addons.csv and to allowances.csv:

    talk-30,3.00,30
    mobile-week,1.00,7

    talk-30,minutes,call,100min,landline mobile,,
    mobile-week,minutes,call,100min,mobile,,

Then check these records:

    bill,me,2026-03-01,2026-03-31
    plan,2025-01-01 00:00,basic
    fee,2026-03-01,basic,9.30
    call,2026-03-02 10:00,c1,02079460000,3720,0.00
    addon,2026-03-20 09:00,a1,talk-30,3.00
    addon,2026-03-26 09:00,a2,mobile-week,1.00
    call,2026-03-26 10:00,c2,07700900456,6000,0.00
    call,2026-03-27 10:00,c3,02079460000,6000,0.00

- **The right answer** is 13.30, "Every item matches the bill." and exit code 0. The allowance that ends
  soonest is used first. mobile-week runs to 2 April and talk-30 to 19 April, so c2 uses mobile-week, and
  c3 is free from talk-30.
- **The program** says that talk-30 ran out in c2, leaves mobile-week unused, and charges c3. It prints
  33.30 and "20.00 too little was billed", with no warning, and exits with 1.
- Add just `bill,me,2026-04-01,2026-04-30` and pass `--month 2026-03-01`, and it gives the right answer.
  So one March bill gets two verdicts, from the same purchases and the same usage.

Each output follows the letter of NOTES.md, where an add-on "ends with the file's last month at the
latest". It's counted as a bug since both can't be right, and the disputed month is usually the file's
last. A cure would change some one-bill reports, which the ticket on several months said to keep.

### For the owner to decide
Each of these gives a wrong or doubtful verdict with no warning. All but 2 and 3 are named in README.md
or NOTES.md.

1. **A row of prefixes.csv that's written as dialled never matches** (the open question in NOTES.md). With
   the row `09,premium`, a 10-minute call to `09091234567` costs 9.00 without the UK's settings. With
   them it's a free landline call, and a bill of 9.00 is "9.00 too much". Should such a row be converted,
   or refused?
2. **A misspelt optional column is ignored.** With `International_prefix` as the header, a 10-minute call
   to `0033142685300` becomes `+44033142685300`, a free landline call, in place of 6.00. Leaving that cell
   blank does the same. With `Rollover` as the header nothing rolls over, and a right February was "12.00
   too little". Should a header that's so close to a known one be refused?
3. **A 0 after the country code is kept,** as the ticket's rule says. `+4407010000000` is a free landline
   call, while `07010000000` is premium, at 1.80 for 61 s.
4. **Parts that are missing in an earlier month bring no warning in a later one.** With a 600 MB middle
   part left out of January, `--month 2026-02-01` calls a right February "12.00 too much".
5. **Nor does a missing last part.** With a last part of 600 MB left out, as in a file that's cut short, a
   later session's right charge was "12.00 too much".
6. **Nothing carries into the first month.** A right February that used 600 MB of rollover, checked by
   itself, was "12.00 too little". The report doesn't say that the plan has rollover that it couldn't see.
7. **A session is rounded as if it ended with the file.** A 100 kB part on 31 March at 23:00 costs 0.02,
   or 0.00 once April's part is in the file.
8. **A call is priced wholly as of its start.** An hour's landline call from 18:59 on a Monday costs 12.00,
   where a carrier that splits it at 19:00 would bill 3.15.

### What was tried, and found right
- 6,000 random files, each with a tariff of its own, against a separate model of README.md and NOTES.md.
  They had one to four months, five time zones (with clock changes at midnight, and of half an hour), ties,
  repeats, plan changes, rollover, dialled numbers and `--plan`. Each month's total, each price of usage
  and each line where an allowance ran out agreed.
- Odd times, amounts and numbers, the years 0000 and 9999, and the largest units, prices, days and part
  numbers. Nothing panicked.
- Byte-order marks, CR LF, other encodings, control characters, repeated columns, an open quote, an empty
  file, a file given twice over, a report as input, pipes, links, and a full or closed output.
- 200,000 calls that all differ, repeats or tied parts, and 120 months of daily passes, each took under
  2 s. 3,000 plan changes with 100,000 calls took 13 s.

## 2027-01-09, a second look, of 232b64f
One new bug was found, and the one above is still open. The cases use example/tariff, with any changes
that they name.

### Bug: a file that starts where README.md says to start gets an overcharge confirmed
README.md says "Start with the month before the one in dispute, or earlier if an add-on that was still
running was bought earlier." This subscriber disputes March and has no add-ons, so the agent checks:

    bill,me,2026-02-01,2026-02-28
    bill,me,2026-03-01,2026-03-31
    plan,2026-01-01 00:00,basic
    fee,2026-02-01,basic,9.30
    fee,2026-03-01,basic,9.30
    data,2026-02-10 12:00,s2,1,600000000,0.00
    data,2026-03-10 12:00,s3,1,1200000000,11.20

Their January, which that advice leaves out, was:

    bill,me,2026-01-01,2026-01-31
    fee,2026-01-01,basic,9.30
    data,2026-01-10 12:00,s1,1,20000000,0.00

- **The right answer** for March is 9.30, so 11.20 too much was billed. January rolls 600 MB into
  February, where it's used first. So all of February's own 620 MB rolls into March, and s3 is free. The
  program says just that once January is in the file.
- **The program,** on February and March, prices March at 20.50. It says "Every item matches the bill."
  for both months, with no warning, and exits with 0. If s3 is billed rightly, at 0.00, it says "11.20 too
  little was billed".
- No fixed number of earlier months is enough. Take a subscriber who joins in January and uses 20 MB, then
  620 MB in each month, and 1,200 MB in December. Their right December is "11.60 too little" in a file that
  starts in any month from February to November, though each earlier month in it is confirmed.

The prices follow NOTES.md, where nothing carries into the first month (6 above). It's counted as a bug
since README.md gives a way round that limit, and an agent who follows it closes a just dispute.

### More on the first review's bug
It needs only one add-on that outlasts the file. Leave mobile-week's days blank, so that it ends with
March, and the same records are still "20.00 too little" alone, and confirmed with an empty April. The
warning in README.md could be read as being about two such add-ons only.

### For the owner to decide
These go on from the list above. None brings a warning. 11 and 13 to 15 follow rules in NOTES.md.

9. **A call that's billed twice under two ids is confirmed.** Take c1 and c2, both to `+33142685300` at
   12:00 on 10 March, for 600 s and 6.00. The report says "Every item matches the bill." Should calls with
   the same time, number and length be pointed out?
10. **An earlier month with no usage lines counts as unused, and `--month` hides that.** A pass that was
    bought on 28 February needs February's `bill` line. Add only that line and the pass, and all 620 MB
    roll over, though February really used them. `--month 2026-03-01` then calls a right charge for
    1,220 MB "12.00 too much". February's missing fee, the one sign of this, isn't printed.
11. **A share that would roll over is used before an add-on that's about to be lost.** Buy data-boost in
    January and use 500 MB. It's all taken from basic data, the boost ends unused, and 120 MB roll over in
    place of 620. If the carrier uses the boost first, its February with 1,240 MB free is "10.00 too little".
12. **A misspelt band is taken as a new band.** With `off-peak` in the weekend's row of bands.csv, plus's
    unlimited evenings don't cover weekends. Once its 310 minutes are gone, a free hour on a Saturday is
    "6.00 too little". Should a band whose name is so close to another's be refused?
13. **`--plan` can favour the dearer plan, since it keeps add-ons that wouldn't have been needed.** With
    1,620 MB on basic and two data-boosts, at 17.30, plus "would have cost 6.20 more". Its allowances show
    both boosts unused, and without them it costs 1.80 less.
14. **A free call uses up an allowance.** With the destinations of basic minutes left blank, 62 minutes to
    `0800123456` take them all, and a later hour to a mobile that was billed as free is "15.00 too little".
15. **A plan change that's undone at once splits the month's allowance.** After a minute on plus at noon on
    16 March, basic has 300 MB before it and the rest after. So 600 MB on 10 March is "6.00 too little".
16. **A plan line after the last month is ignored,** even if its plan doesn't exist. So a change whose year
    is mistyped as 2027 is left out, where a call with that year would be refused.

### What was tried, and found right
- 1,500 random three-month files, whose printed reports were added up by a separate script. Units times
  prices gave each item's price, over all its months. Free and charged units, each allowance's use, the
  marks and the totals agreed. Shuffling the lines changed only line numbers, and the three `--month`
  reports together were the whole output. A third of the files were run with `--plan`.
- Each table, and example/march.csv, cut short at every byte. Nothing panicked, and each table was refused
  unless what was left was still a valid one.
- Tables with lone CRs, semicolons, a decimal comma, short rows, padded cells, blank columns, a byte-order
  mark, or their content twice. Each was read rightly or refused.
- Odd paths for the tariff, empty and repeated options (the last one counts), and another TZ and LANG.
- A million rows of rates, an allowance with 20,000 destinations, 3,000 add-ons, and 200,000 sessions with
  gaps each took under 2 s. A session of a million parts, with `--plan`, took 4.4 s and 1.5 GB.
