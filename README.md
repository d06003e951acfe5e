# billcheck

Reprices a subscriber's months of calls, messages and data against their plans and add-ons. It explains
every item, shows the call or session in which each allowance ran out, and marks each difference from
what was billed. Build it with `stet build`, which writes tmp/main, and then:

    tmp/main example/march.csv --tariff example/tariff
    tmp/main example/march.csv --tariff example/tariff --plan plus

The second prices the same month under another plan. The first prints
[example/march.out](example/march.out), which has items like this:

    2026-03-14 08:00:00  data session s2 (3 parts from line 22)
        used 175,600 kB, rounded up once to 176 MB (in steps of 1 MB)
        part 1 at 2026-03-14 08:00:00 (line 22): 45,200 kB
            20 MB free from basic data, which RAN OUT here
            25,200 kB charged at 0.02 a MB (basic, offpeak)
        part 2 at 2026-03-14 09:00:00 (line 23): 10,100 kB
            10,100 kB charged at 0.02 a MB (basic, offpeak)
        part 3 at 2026-03-14 10:00:00 (line 25): 120,300 kB + 400 kB of rounding
            120,700 kB free from data-boost data (a1), leaving 379,300 kB
        in all, 140,700 kB free + 35,300 kB charged = 176 MB
        repriced 0.71, billed 0.74  <<< 0.03 too much

It exits with 0 if each bill is confirmed or `--plan` is given, 1 if any item differs or any month has
a warning, 2 for bad input, whose file and line it names, and 3 if it couldn't write its output. A
closed pipe, as after `| head`, ends it quietly with 141.

## Warnings
A month with a warning is never confirmed, even if no item differs. Warnings change no price, and come
below the verdict in this order. `--plan` prints only the first kind.

- **A session has parts missing** if it skips a number, including 1. Those parts may have used up an
  allowance. A missing last part can't be seen, since no line says that a session has ended, and nor can
  a session that's missing altogether.
- **Rollover from before the file could make a month cheaper.** If the first month opens on a plan that
  was already held, the file is priced a second time, as if the whole of each of that plan's `rollover`
  allowances had rolled into it. Each month that would then cost less gets a warning with the difference.
- **A call may repeat another** if they have different ids, but the same start, full number and seconds,
  and those aren't 0. Both are priced. Each but the first in the file gets a warning, which names that
  first one. Messages and data get none.

## The records
Each line starts with its type, and lines may be in any order. One that starts with `#` is a comment.
Lines end with LF or CR LF.

| Line | Meaning |
|-|-|
| `bill,SUBSCRIBER,FIRST_DAY,LAST_DAY` | A month, of 28 to 31 days. There's at least one of these. |
| `plan,TIME,PLAN` | The subscriber is on this plan from then on. TIME may be before the first month. |
| `fee,DAY,PLAN,BILLED` | What was billed as a plan's fee for the month with that day. With one bill, `fee,PLAN,BILLED` will do. |
| `addon,TIME,ID,ADDON,BILLED` | An add-on was bought. |
| `call,TIME,ID,NUMBER,SECONDS,BILLED` | A call. |
| `message,TIME,ID,NUMBER,COUNT,BILLED` | A message, which counts as COUNT if it was a long one. |
| `data,TIME,SESSION,PART,BYTES,BILLED` | One part of a session, numbered from 1, with that part's own bytes. |

TIME is when the record began. It's on the carrier's clock, as in `2026-03-02 09:15:00`, or has an
offset, as in `2026-03-02T09:15:00+01:00`. Its seconds may be left out, or have up to six decimal
places. BILLED has at most two.

## The tariff
This is a folder of seven CSV files with header rows, like [example/tariff](example/tariff). None may be
a link that leads out of the folder. The time zones' rules are built in, so build the command again with
a newer Stet if the carrier's country changes them.

| File | Columns | Notes |
|-|-|-|
| settings.csv | time_zone, kilobyte, cent_rounding, country_code, national_prefix, international_prefix | One row. A kilobyte is 1000 or 1024 bytes, and charges are rounded `nearest`, `up` or `down`. The last three are for [numbers as they were dialled](#numbers-as-they-were-dialled), and each may be blank or left out. |
| plans.csv | plan, monthly_fee | |
| addons.csv | addon, price, days | With blank days, it lasts until its own month ends. |
| prefixes.csv | prefix, destination | A number's destination is that of its longest prefix, with both [in full](#numbers-as-they-were-dialled). |
| bands.csv | band, days, from, to | Days are like `sat` or `mon-fri`. `19:00,07:00` runs into the next day. Each minute of the week has to be in exactly one band. |
| rates.csv | plan, service, destination, band, price, minimum, step | The service is `call`, `message` or `data`, priced by the minute, message or MB, to six places. Data has no destination. A blank band means any that has no row of its own. Usage is rounded up to the minimum, and past that in steps. Both may be blank. |
| allowances.csv | product, allowance, service, amount, destinations, bands, rollover | The product is a plan or an add-on, and the amount may be `unlimited`. Put spaces between destinations or bands, or leave them blank for all. `rollover` is `yes` or blank, and the column may be left out. It can't be `yes` for an add-on or an unlimited allowance. |

Unknown columns are ignored, unless the table also leaves out one of its optional ones. Then it's refused,
and the first unknown column is named, since that could be a misspelling. To keep such a column, add the
optional ones, even blank. A column with no name and nothing in it doesn't count.

Amounts are whole numbers of `s`, `min` or `h` for calls and of `B`, `kB`, `MB` or `GB` for data, as in
`100min`. A number of messages has no unit. [NOTES.md](NOTES.md) has the finer rules of pricing.

## Numbers as they were dialled
Three columns of settings.csv say how the number of a call or a message, and each row of prefixes.csv, is
put in full. With none of them, both are matched as they're written.

| Column | For the UK | Meaning |
|-|-|-|
| international_prefix | `00` | A number that starts with it is `+` and the rest, so `0033142685300` is `+33142685300`. |
| national_prefix | `0` | Otherwise, one that starts with this is `+`, the country code and the rest, so `02079460000` is `+442079460000`. |
| country_code | `44` | It's given just when national_prefix is. |

Any other number, such as `123` or one that starts with `+`, is already in full. The settings are refused
if one of the three has anything but digits, if just one of country_code and national_prefix is given, or
if the national prefix starts with the international one. A spreadsheet may turn `00` into `0`, so keep
those cells as text.

Titles, differences and refusals give a number as it was written, and an item adds its full form if
that's different:

    2026-03-03 09:00:00  call c2 to 02079460000 (line 5)
        in full, the number is +442079460000
        its longest prefix is +44: landline

Two lines that differ only in how the number is written, and perhaps in what they billed, are one record
that was billed twice. Its item has the number from the first of them.

With the UK's settings, a row for `09` is `+449`, one for `0` is `+44`, and one for `00` is `+`. The longest
prefix is judged and shown in full. Rows that are written differently but are the same in full, such as
`0800` and `+44800`, count as one if their destinations agree. Otherwise the later one is refused.

## Plan changes
Each unbroken time on a plan gets a share of the plan's fee and allowances by days, and the day of a
change counts for the new plan. However short the time, it gets at least one day's share of each
allowance, rounded up. Carriers differ on this, so check it against yours.

Say that a plan has 62 min a month, and is left at noon on 1 March. It counts 0 of 31 days and costs
0.00, but has 2 min for calls that begin that morning. What's left is lost at the change, and the new
plan still has all 31 days. If it's left at noon on the 2nd, it counts one day, and has the same 2 min.

## Several months
A file may have several bills for one subscriber, in any order, with no gap or overlap. Usage and
purchases belong to the month in which they begin, and ids count across the whole file.

    tmp/main example/months.csv --tariff example/tariff
    tmp/main example/months.csv --tariff example/tariff --month 2026-02-10

The first prints each month's report, oldest first, as in [example/months.out](example/months.out), and
exits with 1 if any month calls for that, as February does with its rollover warning. The second prints
just February's, and gives its exit code. The prices are the same, and bad input anywhere is still refused.
`--plan` applies to every month, including what rolls over. In the example, this session began on
31 January:

    2026-02-01 17:00:00  data session s2 (2 parts from line 12)
        used 2,050,400 kB, rounded up once to 2,051 MB (in steps of 1 MB)
        this month has 2 of its 3 parts
        part 2 at 2026-02-01 17:00:00 (line 12): 900 MB
            900 MB free from day-pass data (a1, carried over)
        part 3 at 2026-02-01 19:00:00 (line 13): 850 MB + 600 kB of rounding
            200 MB free from basic data (rolled over), which RAN OUT here
            620 MB free from basic data, which RAN OUT here
            30,600 kB charged at 0.02 a MB (basic, offpeak)
        in this month, 1,720 MB free + 30,600 kB charged = 1,750,600 kB
        so far it costs 0.61, less 0.00 in earlier months
        repriced 0.61, billed 0.61

- An add-on with days runs for all of them, wherever the file ends. Reports show that end, or
  `after 9999`. It's an item in the month that it was bought, and what's left is *carried over* to each
  later one that it reaches.
- With `rollover`, what's left of the share that's held at a month's end is *rolled over*, if the plan
  is held across that midnight. It ends with the next month or at a plan change, and never rolls again.
  In a tie, it's used before the plan's own allowances.
- A session that spans months is rounded up once, and has an item in each month that has a part. That
  costs the session's charge so far, rounded to a cent, less its prices in earlier months. If the session
  has parts missing, just those months can't be confirmed.

The command knows only what's in the file, so:
- Nothing carries or rolls into the first month, and that can change a price any number of months later,
  since what rolls over is used first. So starting one month early isn't always enough. If the month in
  dispute has the rollover warning, add earlier months, with all their usage, until it goes. It does at
  the latest when the file starts with the month in which the subscriber joined.
- Add-ons that were bought before the file, and usage that's missing from it, still can't be seen.
  Unless a session skips a part, they bring no warning. Start early enough to include any add-on that was
  still running. A month with no usage lines counts as unused, so its whole allowance rolls over.
- A session is rounded as if it ended with the file. If it spans months, a smaller rollover than the
  warning supposes could move a cent of its charge from one month to another.
- Parts that are missing in an earlier month may make what's carried or rolled over too large. A later
  month has no warning of that, unless it has a part of the same session.

## What's proved
These rules hold for any records and tables that the command accepts. They hold for `--plan` too, which
is proved to price the file as if each plan line named that plan. The proofs leave out three jobs, which
are only tested:
- Reading the files. That includes the settings, local times, and the midnights at which a month begins
  and ends.
- Counting the days of a month and of each time on a plan, which set the shares of fees and allowances.
- Printing the report, including what `--plan` would have saved, and exiting with the code that's chosen.

**The bills**
- The months are in order, with no gap or overlap. Every line that bills something is in exactly one
  item, in the month in which it begins. A fee is in the month that it's for.
- An item's billed amount is the sum of its lines, repeats included. A month's billed total is the sum
  of its lines, and those totals add up to the sum of every line.
- An item is among the differences just when its two amounts differ, and those differences add up to
  the difference between the month's totals.
- Without `--plan`, the exit code is 1 if a month that's shown has an item that differs, a session
  with parts missing or a call that may repeat another, or costs less in the second pricing. Otherwise
  it's 0. Every month is shown, or with `--month` just the one with that day.
- A rollover warning's amount is the difference between the month's two totals, and the second pricing
  changes no price in the report. Choosing the allowances that it supposes is only tested.
- A month is confirmed just when no item differs and it has no warning.
- The search for calls that may repeat another finds only those with different ids and the same start,
  full number and seconds, and at least one of any two such calls. That each but the first in the file
  gets its own warning is only tested.

**Usage**
- Every record's usage is in its own session, a repeated part is counted once, and a session has no
  part that isn't in the file. No session is treated as two.
- A call, a message or a whole session is rounded up once, by the minimum and step of the rate that it
  began under, and no further. Each part is billed for at least what it used, and an empty one for
  nothing. The extra goes to the last part that used anything.
- Each record's free and charged units add up to its billable usage exactly.

**Numbers**
- Each call's and message's number is put in full by [the rules above](#numbers-as-they-were-dialled).
- The table of prefixes has just the rows of prefixes.csv, put in full by the same rules, each with its
  row's destination.
- However its number is written, a call or a message gets the same prefix, uses the same allowances and
  costs the same. That's proved for one record, given its plan and what the allowances have left. For a
  whole file, with its repeated lines, it's only tested.

**Prices**
- A call or a message gets the destination of its full number's longest prefix in that table.
- Each record gets the price for its destination, and for the plan and the band at its start. That plan
  is the one on the latest plan line by then. Finding a time's band and looking up the row of rates.csv
  are only tested.
- A call, a message or a session costs its charged units at their prices, rounded to a cent once, by
  the tariff's kilobyte and cent_rounding. An add-on costs its price in the table.
- In each month, a session costs its charge up to that month's end less its charge up to that month's
  start, each rounded to a cent. Its prices over all months add up to its whole charge, rounded once.
- Each unbroken time on a plan costs its share of the fee by days, rounded by itself to a cent. Before
  rounding, the shares add up to no more than one whole month.

**Allowances**
- A month's allowances come only from its plans, the add-ons that were bought in it, and the month
  before. Each time on a plan gets its share by days, rounded up, and never less than one day's.
- The next month gets exactly what's left of two things: an add-on that reaches it, and the month's last
  share of an allowance with `rollover`, if the plan is kept. Nothing else is passed on, nothing rolls
  twice, and the first month gets nothing, except in the second pricing for the warning.
- No unit is given twice: all the months together use no more of a limited allowance than came with
  their plans' shares and their purchases.
- An add-on never covers a record that began before it was bought, or after it ended. It ends after just
  its days, wherever the file ends. With blank days, it ends with its own month.
- A plan's allowance covers only records that began while the plan was held. What rolled over covers
  none after the new month ends or the plan changes.
- Each record draws on its own month's allowances once, in order of time. Records with the same time go
  in the file's order, except that a part of a session waits for its lower-numbered parts with that time.
- After each record, what's left of an allowance is its size less all that's been taken, and is never
  below zero.
- A record is charged only once every allowance that covers it is empty. That an allowance covers just
  its own service, destinations and bands, and all of those while it lasts, is only tested.
- Unlimited allowances are used first, and then the limited one that ends soonest. How ties are broken
  is only tested.
- An allowance has run out just when a record took the last of it. It names that record, and how many
  of the record's units were free by then.

## What's only tested
Besides what's named above, these are only tested: that good input is accepted and bad input refused,
the number of missing parts in a warning, the order of the items and warnings, which of a session's parts
an item lists, and the other exit codes.

The tests compare generated files of one to three months with a model that hands out allowances one unit
at a time, both as they're worked out and as the command prints them. Those files have calls, messages,
sessions with parts in any order and any month, add-ons that carry over, allowances that roll over, plan
changes, fees, billed amounts and repeated lines, under either kilobyte and each cent_rounding, across
both clock changes, and with or without `--plan` and `--month`. Their numbers and prefixes are written in
each way for three countries, or with no such settings. They're also run with every amount billed right,
with and without parts missing, to check the verdicts and the exit code, and with an empty month added at
the end, which has to change no earlier report.

Another test draws up to a year of data and plan changes, and leaves the first months out of the file. No
month may then be priced above its price in the whole history by more than its warning says.

Scripts run the built command on 200,000 records and 100,000 prefixes, in one month and in 120, with
numbers in full and as they were dialled, and on cells of 500,000 bytes in the records. It's made for a
file with few months, plan lines, fee lines and allowances: thousands of any of those can take seconds or
a gigabyte.

Charges and totals that are too large to hold are checked for as it runs, and refused. It isn't proved
that the command never panics.
