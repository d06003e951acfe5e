# billcheck

billcheck is for a carrier's agent whose customer disputes a phone bill. It reads a file of the
subscriber's calls, messages, data and plan changes, and prices them again from the carrier's tables. It
says whether the bill is right, marks each difference, and shows the call or session in which each
allowance ran out. It can also price the same usage under another plan.

## Checking a bill
[example/march.csv](example/march.csv) has one subscriber's [records](#the-records) for March, each with
what was billed for it, and [example/tariff](example/tariff) has the carrier's [tables](#the-tariff). Run
these from the project's folder:

    stet build
    tmp/main example/march.csv --tariff example/tariff

The report begins like this, and [example/march.out](example/march.out) has all of it:

    Bill for +447700900123, 2026-03-01 to 2026-03-31 (times are Europe/London)

    Billed    19.90
    Repriced  18.79
    In all, 1.11 too much was billed, and 3 items differ.
    WARNING: rollover from before the file's first month could make this month up to 0.71 cheaper.

    DIFFERENCES                             billed  repriced
    call c3 to +442079460000 (line 10)        0.80      0.20  0.60 too much
    data session s2 (3 parts from line 22)    0.74      0.71  0.03 too much
    call c6 to +33142685300 (line 13)         0.96      0.48  0.48 too much

    ALLOWANCES
    basic minutes: 40 min, from 2026-03-01 00:00:00 until 2026-03-21 12:00:00
        RAN OUT in call c2 (line 9) of 2026-03-05 18:20:00, after 15 min
    basic texts: 20 messages, from 2026-03-01 00:00:00 until 2026-03-21 12:00:00
        used 2 messages, leaving 18 messages
    basic data: 400 MB, from 2026-03-01 00:00:00 until 2026-03-21 12:00:00
        RAN OUT in data session s2 part 1 (line 22) of 2026-03-14 08:00:00, after 20 MB

The verdict is that 1.11 too much was billed, and the table shows the three items that account for it.
The plan's 40 minutes ran out 15 minutes into call c2, and its data ran out in session s2. Further down,
the report explains the price of every item, including that session:

    2026-03-14 08:00:00  data session s2 (3 parts from line 22)
        used 175,600 kB, rounded up once to 176 MB (in steps of 1 MB)
        part 1 at 2026-03-14 08:00:00 (line 22): 45,200 kB
            20 MB free from basic data, which RAN OUT here
            25,200 kB charged at 0.02 a MB (basic, offpeak)
        part 2 at 2026-03-14 09:00:00 (line 23): 10,100 kB
            10,100 kB charged at 0.02 a MB (basic, offpeak)
        part 3 at 2026-03-14 10:00:00 (line 25): 120,300 kB + 400 kB of rounding
            120,700 kB free from data-boost data (a1), leaving 379,300 kB
        in all, 140,700 kB free + 35,300 kB charged = 176 MB
        repriced 0.71, billed 0.74  <<< 0.03 too much

**Don't close this dispute yet, because the report has a warning.** The subscriber was already on basic
before March, and that plan's unused data rolls over. The file doesn't show how much February left, so the
customer is owed 1.11 and perhaps up to 0.71 more. To settle it:

1. Add February's `bill` line to the file, with all of that month's records.
2. Give each `fee` line a day, as in `fee,2026-03-01,basic,6.00`, since the file now has several bills.
3. Run the command again with `--month 2026-03-01`. If March still has the warning, add the month before
   in the same way. The warning goes at the latest when the file starts with the month in which the
   subscriber joined.

To see what the same month would have cost under another plan, name that plan. On plus it's 2.24 more:

    tmp/main example/march.csv --tariff example/tariff --plan plus

The command exits with 0 if each bill is confirmed or `--plan` is given, and with 1 if any item differs or
any month has a [warning](#warnings). It exits with 2 for bad input, whose file and line it names, and
with 3 if it couldn't write its output. A closed pipe, as after `| head`, ends it quietly with 141.

Read the [limits](#limits) before you rely on a verdict. The last two sections say
[what's proved](#whats-proved) and [what's only tested](#whats-only-tested).

## The records
A record is one line of the subscriber's CSV file, and starts with its type. Lines may be in any order,
and end with LF or CR LF. One that starts with `#` is a comment.

| Line | Meaning |
|-|-|
| `bill,SUBSCRIBER,FIRST_DAY,LAST_DAY` | The bill is for this month, of 28 to 31 days. A file has at least one of these. |
| `plan,TIME,PLAN` | The subscriber is on this plan from then on. TIME may be before the first month. |
| `fee,DAY,PLAN,BILLED` | This was billed as a plan's fee for the month with that day. DAY may be left out, as in `fee,PLAN,BILLED`, only if the file has one bill. |
| `addon,TIME,ID,ADDON,BILLED` | An add-on was bought. |
| `call,TIME,ID,NUMBER,SECONDS,BILLED` | A call was made. |
| `message,TIME,ID,NUMBER,COUNT,BILLED` | A message was sent. It counts as COUNT messages if it was a long one. |
| `data,TIME,SESSION,PART,BYTES,BILLED` | This is one part of a data session, with that part's own bytes. Parts are numbered from 1. |

TIME is when the record began. It's on the carrier's clock, as in `2026-03-02 09:15:00`, or has an
offset, as in `2026-03-02T09:15:00+01:00`. Its seconds may be left out, or have up to six decimal
places. BILLED is what the carrier charged for the line, and has at most two.

In the report, an *item* is a plan's fee, an add-on, a call, a message, or a month's parts of one session.

## The tariff
The tariff is a folder of seven CSV files with header rows, like [example/tariff](example/tariff). None
may be a link that leads out of the folder.

| File | Columns | Notes |
|-|-|-|
| settings.csv | time_zone, kilobyte, cent_rounding, country_code, national_prefix, international_prefix | It has one row. A kilobyte is 1000 or 1024 bytes, and charges are rounded `nearest`, `up` or `down`. The last three are for [numbers as they were dialled](#numbers-as-they-were-dialled), and each may be blank or left out. |
| plans.csv | plan, monthly_fee | The fee is for a whole month on the plan. |
| addons.csv | addon, price, days | With blank days, an add-on lasts until its own month ends. |
| prefixes.csv | prefix, destination | A number's destination is that of its longest prefix, with both [in full](#numbers-as-they-were-dialled). |
| bands.csv | band, days, from, to | Days are like `sat` or `mon-fri`. `19:00,07:00` runs into the next day. Each minute of the week has to be in exactly one band. |
| rates.csv | plan, service, destination, band, price, minimum, step | The service is `call`, `message` or `data`, priced by the minute, message or MB, to six places. Data has no destination. A blank band means any that has no row of its own. Usage is rounded up to the minimum, and past that in steps. Both may be blank. |
| allowances.csv | product, allowance, service, amount, destinations, bands, rollover | The product is a plan or an add-on, and the amount may be `unlimited`. Put spaces between destinations or bands, or leave them blank for all. `rollover` is `yes` or blank, and the column may be left out. It can't be `yes` for an add-on or an unlimited allowance. |

Unknown columns are ignored, unless the table also leaves out one of its optional ones. Then it's refused,
and the first unknown column is named, since that could be a misspelling. To keep such a column, add the
optional ones, even blank. A column with no name and nothing in it doesn't count.

Amounts are whole numbers of `s`, `min` or `h` for calls and of `B`, `kB`, `MB` or `GB` for data, as in
`100min`. A number of messages has no unit. [NOTES.md](NOTES.md) has the finer rules of pricing.

## Numbers as they were dialled
Three columns of settings.csv say how the number of a call or a message, and each row of prefixes.csv, is
put in full. With none of them, both are matched as they're written.

| Column | For the UK | Meaning |
|-|-|-|
| international_prefix | `00` | A number that starts with it is `+` and the rest, so `0033142685300` is `+33142685300`. |
| national_prefix | `0` | Otherwise, one that starts with this is `+`, the country code and the rest, so `02079460000` is `+442079460000`. |
| country_code | `44` | It's given just when national_prefix is. |

Any other number, such as `123` or one that starts with `+`, is already in full. The settings are refused
if one of the three has anything but digits, if just one of country_code and national_prefix is given, or
if the national prefix starts with the international one. A spreadsheet may turn `00` into `0`, so keep
those cells as text.

Titles, differences and refusals give a number as it was written, and an item adds its full form if
that's different:

    2026-03-03 09:00:00  call c2 to 02079460000 (line 5)
        in full, the number is +442079460000
        its longest prefix is +44: landline

Two lines that differ only in how the number is written, and perhaps in what they billed, are one record
that was billed twice. Its item has the number from the first of them.

With the UK's settings, a row for `09` is `+449`, one for `0` is `+44`, and one for `00` is `+`. The longest
prefix is judged and shown in full. Rows that are written differently but are the same in full, such as
`0800` and `+44800`, count as one if their destinations agree. Otherwise the later one is refused, and so
is a row that's written just like an earlier one.

## Plan changes
Each unbroken time on a plan gets a share of the plan's fee and allowances by days, and the day of a
change counts for the new plan. However short the time, it gets at least one day's share of each
allowance, rounded up.

Say that a plan has 62 min a month, and is left at noon on 1 March. It counts 0 of 31 days and costs
0.00, but has 2 min for calls that begin that morning. What's left is lost at the change, and the new
plan still has all 31 days. If it's left at noon on the 2nd, it counts one day, and has the same 2 min.

## Several months
A file may have several bills for one subscriber, in any order, with no gap or overlap. Usage and
purchases belong to the month in which they begin, and ids count across the whole file.

    tmp/main example/months.csv --tariff example/tariff
    tmp/main example/months.csv --tariff example/tariff --month 2026-02-10

The first prints each month's report, oldest first, as in [example/months.out](example/months.out), and
exits with 1 if any month calls for that, as February does with its rollover warning. The second prints
just February's, and gives its exit code. The prices are the same, and bad input anywhere is still refused.
`--plan` applies to every month, including what rolls over. In the example, this session began on
31 January:

    2026-02-01 17:00:00  data session s2 (2 parts from line 12)
        used 2,050,400 kB, rounded up once to 2,051 MB (in steps of 1 MB)
        this month has 2 of its 3 parts
        part 2 at 2026-02-01 17:00:00 (line 12): 900 MB
            900 MB free from day-pass data (a1, carried over)
        part 3 at 2026-02-01 19:00:00 (line 13): 850 MB + 600 kB of rounding
            200 MB free from basic data (rolled over), which RAN OUT here
            620 MB free from basic data, which RAN OUT here
            30,600 kB charged at 0.02 a MB (basic, offpeak)
        in this month, 1,720 MB free + 30,600 kB charged = 1,750,600 kB
        so far it costs 0.61, less 0.00 in earlier months
        repriced 0.61, billed 0.61

- An add-on with days runs for all of them, wherever the file ends. Reports show that end, or
  `after 9999`. It's an item in the month that it was bought, and what's left is *carried over* to each
  later one that it reaches.
- With `rollover`, what's left of the share that's held at a month's end is *rolled over*, if the plan
  is held across that midnight. It ends with the next month or at a plan change, and never rolls again.
  In a tie, it's used before the plan's own allowances.
- A session that spans months is rounded up once, and has an item in each month that has a part. That
  costs the session's charge so far, rounded to a cent, less its prices in earlier months. If the session
  has parts missing, just those months can't be confirmed.

## Warnings
A month with a warning is never confirmed, even if no item differs. Warnings change no price, and come
below the verdict in this order. `--plan` prints only the first kind.

- **A session has parts missing** if it skips a number, including 1, and a repeated part doesn't make up
  for that. The session is priced from the parts that are there, and its item says how many are missing.
  Those may have used up an allowance, so find them and add them to the file.
- **Rollover from before the file could make a month cheaper.** If the first month opens on a plan that
  was already held, the file is priced a second time, as if the whole of each of that plan's `rollover`
  allowances had rolled into it. Each month that would then cost less gets a warning with the difference.
  Add earlier months until it goes, as in [the example](#checking-a-bill).
- **A call may repeat another** if they have different ids, but the same start, full number and seconds,
  and those aren't 0. Both are priced. Each but the first in the file gets a warning, which names that
  first one. Messages and data get none.

## Limits
**The command knows only what's in the file.**
- Nothing carries or rolls into the first month, and that can change a price any number of months later,
  since what rolls over is used first. So starting one month early isn't always enough, and the rollover
  warning says when it wasn't.
- Add-ons that were bought before the file can't be seen, and bring no warning. Start early enough to
  include any that was still running.
- Usage that's missing brings no warning, unless a session skips a part. No line says that a session has
  ended, so a missing last part can't be seen, and nor can a session that's missing altogether. A month
  with no usage lines counts as unused, so its whole allowance rolls over.
- Parts that are missing in an earlier month may make what's carried or rolled over too large. A later
  month has no warning of that, unless it has a part of the same session.
- A session is rounded as if it ended with the file. If it spans months, a smaller rollover than the
  warning supposes could move a cent of its charge from one month to another.
- Taxes, discounts and credits aren't checked. The prices in the tables are taken as final.

**A carrier may price these differently,** and none of them brings a warning.
- A call is priced wholly as of its start, even if it runs into another band, plan or add-on. So is each
  part of a session.
- A plan's fee and allowances are [shared out by days](#plan-changes), so check that rule against yours.
- A plan change that's undone at once still splits the allowance. After a minute on another plan, the
  subscriber starts a new share, and what was left of the old one is lost.
- A share that would roll over is used before an add-on that ends with it. So the add-on may end unused,
  and less rolls over.
- A free call uses up an allowance that covers it. To prevent that, leave free destinations out of the
  allowance's list.
- `--plan` keeps add-ons that wouldn't have been needed, so a plan with larger allowances can seem dearer
  than it would have been.

**These mistakes in the input aren't noticed,** and bring no warning either.
- A 0 after the country code is kept, so `+4407010000000` matches `+44` and not `+4470`.
- A misspelt band in bands.csv is a new band. Rates and allowances that name the intended band don't
  apply in that row's hours.
- A plan line after the last month is ignored, even if its plan doesn't exist. So a change with a mistyped
  year may be left out.

**The command has these limits of its own.**
- A cell of the records, such as an id or a number, may have at most 1,000 bytes as it's written. A record,
  a session or an amount in a table may have at most 10^18 units. Charges and totals that are too large
  to hold are refused.
- It's made for a file with few months, plan lines, fee lines and allowances. Thousands of any of those
  can take seconds or a gigabyte.
- The time zones' rules are built in, so build the command again with a newer Stet if the carrier's
  country changes them.

## What's proved
These rules hold for any records and tables that the command accepts. They hold for `--plan` too, which
is proved to price the file as if each plan line named that plan. The proofs leave out three jobs, which
are only tested:
- The command reads the files. That includes the settings, local times, and the midnights at which a month begins
  and ends.
- It counts the days of a month and of each time on a plan, which set the shares of fees and allowances.
- It prints the report, including what `--plan` would have saved, and exits with the code that's chosen.

**The bills**
- The months are in order, with no gap or overlap. Every line that bills something is in exactly one
  item, in the month in which it begins. A fee is in the month that it's for.
- An item's billed amount is the sum of its lines, repeats included. A month's billed total is the sum
  of its lines, and those totals add up to the sum of every line.
- An item is among the differences just when its two amounts differ, and those differences add up to
  the difference between the month's totals.
- Without `--plan`, the exit code is 1 if a month that's shown has an item that differs, a session
  with parts missing or a call that may repeat another, or costs less in the second pricing. Otherwise
  it's 0. Every month is shown, or with `--month` just the one with that day.
- A rollover warning's amount is the difference between the month's two totals, and the second pricing
  changes no price in the report. Choosing the allowances that it supposes is only tested.
- A month is confirmed just when no item differs and it has no warning.
- The search for calls that may repeat another finds only those with different ids and the same start,
  full number and seconds, and at least one of any two such calls. That each but the first in the file
  gets its own warning is only tested.

**Usage**
- Every record's usage is in its own session, a repeated part is counted once, and a session has no
  part that isn't in the file. No session is treated as two.
- A call, a message or a whole session is rounded up once, by the minimum and step of the rate that it
  began under, and no further. Each part is billed for at least what it used, and an empty one for
  nothing. The extra goes to the last part that used anything.
- Each record's free and charged units add up to its billable usage exactly.

**Numbers**
- Each call's and message's number is put in full by [the rules above](#numbers-as-they-were-dialled).
- The table of prefixes has just the rows of prefixes.csv, put in full by the same rules, each with its
  row's destination.
- However its number is written, a call or a message gets the same prefix, uses the same allowances and
  costs the same. That's proved for one record, given its plan and what the allowances have left. For a
  whole file, with its repeated lines, it's only tested.

**Prices**
- A call or a message gets the destination of its full number's longest prefix in that table.
- Each record gets the price for its destination, and for the plan and the band at its start. That plan
  is the one on the latest plan line by then. Finding a time's band and looking up the row of rates.csv
  are only tested.
- A call, a message or a session costs its charged units at their prices, rounded to a cent once, by
  the tariff's kilobyte and cent_rounding. An add-on costs its price in the table.
- In each month, a session costs its charge up to that month's end less its charge up to that month's
  start, each rounded to a cent. Its prices over all months add up to its whole charge, rounded once.
- Each unbroken time on a plan costs its share of the fee by days, rounded by itself to a cent. Before
  rounding, the shares add up to no more than one whole month.

**Allowances**
- A month's allowances come only from its plans, the add-ons that were bought in it, and the month
  before. Each time on a plan gets its share by days, rounded up, and never less than one day's.
- The next month gets exactly what's left of two things: an add-on that reaches it, and the month's last
  share of an allowance with `rollover`, if the plan is kept. Nothing else is passed on, nothing rolls
  twice, and the first month gets nothing, except in the second pricing for the warning.
- No unit is given twice: all the months together use no more of a limited allowance than came with
  their plans' shares and their purchases.
- An add-on never covers a record that began before it was bought, or after it ended. It ends after just
  its days, wherever the file ends. With blank days, it ends with its own month.
- A plan's allowance covers only records that began while the plan was held. What rolled over covers
  none after the new month ends or the plan changes.
- Each record draws on its own month's allowances once, in order of time. Records with the same time go
  in the file's order, except that a part of a session waits for its lower-numbered parts with that time.
- After each record, what's left of an allowance is its size less all that's been taken, and is never
  below zero.
- A record is charged only once every allowance that covers it is empty. That an allowance covers just
  its own service, destinations and bands, and all of those while it lasts, is only tested.
- Unlimited allowances are used first, and then the limited one that ends soonest. How ties are broken
  is only tested.
- An allowance has run out just when a record took the last of it. It names that record, and how many
  of the record's units were free by then.

## What's only tested
Besides what's named above, these are only tested: that good input is accepted and bad input refused,
the number of missing parts in a warning, the order of the items and warnings, which of a session's parts
an item lists, and the other exit codes.

The tests compare generated files of one to three months with a model that hands out allowances one unit
at a time, both as they're worked out and as the command prints them. Those files have calls, messages,
sessions with parts in any order and any month, add-ons that carry over, allowances that roll over, plan
changes, fees, billed amounts and repeated lines, under either kilobyte and each cent_rounding, across
both clock changes, and with or without `--plan` and `--month`. Their numbers and prefixes are written in
each way for three countries, or with no such settings. They're also run with every amount billed right,
with and without parts missing, to check the verdicts and the exit code, and with an empty month added at
the end, which has to change no earlier report.

Another test draws up to a year of data and plan changes, and leaves the first months out of the file. No
month may then be priced above its price in the whole history by more than its warning says.

Scripts run the built command on 200,000 records and 100,000 prefixes, in one month and in 120, with
numbers in full and as they were dialled, and on cells of 500,000 bytes in the records.

It isn't proved that the command never panics. That a charge or a total isn't too large is checked as it
runs.

`stet prove` proves the claims, and `stet test --scripts` runs the tests and the scripts. Each module's
tests are beside it in src/, and the model and the tests that use it are in src/generated/. Each folder in
test/cases/ has a tariff and the cases that run on it, and the top of src/main.tests says how they're laid
out.
