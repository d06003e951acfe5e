# billcheck

Reprices a subscriber's month of calls, messages and data against their plans and add-ons. It explains
every item, shows the call or session in which each allowance ran out, and marks each difference from
what was billed. Build it with `stet build`, which writes tmp/main, and then:

    tmp/main example/march.csv --tariff example/tariff
    tmp/main example/march.csv --tariff example/tariff --plan plus

The second prices the same month under another plan. The first prints
[example/march.out](example/march.out), which has items like this:

    2026-03-14 08:00:00  data session s2 (3 parts from line 22)
        used 175,600 kB, rounded up once to 176 MB (in steps of 1 MB)
        part 1 at 2026-03-14 08:00:00 (line 22): 45,200 kB
            20 MB free from basic data, which RAN OUT here
            25,200 kB charged at 0.02 a MB (basic, offpeak)
        part 2 at 2026-03-14 09:00:00 (line 23): 10,100 kB
            10,100 kB charged at 0.02 a MB (basic, offpeak)
        part 3 at 2026-03-14 10:00:00 (line 25): 120,300 kB + 400 kB of rounding
            120,700 kB free from data-boost data (a1), leaving 379,300 kB
        in all, 140,700 kB free + 35,300 kB charged = 176 MB
        repriced 0.71, billed 0.74  <<< 0.03 too much

It exits with 0 if every item matches the bill or `--plan` is given, 1 if any item differs, 2 for bad
input, whose file and line it names, and 3 if it couldn't write its output.

## The records
Each line starts with its type, and lines may be in any order. One that starts with `#` is a comment.

| Line | Meaning |
|-|-|
| `bill,SUBSCRIBER,FIRST_DAY,LAST_DAY` | The month, of 28 to 31 days. There's exactly one of these. |
| `plan,TIME,PLAN` | The subscriber is on this plan from then on. TIME may be before the month. |
| `fee,PLAN,BILLED` | What was billed as a plan's monthly fee. |
| `addon,TIME,ID,ADDON,BILLED` | An add-on was bought. |
| `call,TIME,ID,NUMBER,SECONDS,BILLED` | A call. |
| `message,TIME,ID,NUMBER,COUNT,BILLED` | A message, which counts as COUNT if it was a long one. |
| `data,TIME,SESSION,PART,BYTES,BILLED` | One part of a session, numbered from 1, with that part's own bytes. |

TIME is when the record began. It's on the carrier's clock, as in `2026-03-02 09:15:00`, or has an
offset, as in `2026-03-02T09:15:00+01:00`. BILLED has at most two decimal places.

## The tariff
This is a folder of seven CSV files with header rows, like [example/tariff](example/tariff).

| File | Columns | Notes |
|-|-|-|
| settings.csv | time_zone, kilobyte, cent_rounding | One row. A kilobyte is 1000 or 1024 bytes, and charges are rounded `nearest`, `up` or `down`. |
| plans.csv | plan, monthly_fee | |
| addons.csv | addon, price, days | With blank days, it lasts until the month ends. |
| prefixes.csv | prefix, destination | A number's destination is that of its longest prefix. |
| bands.csv | band, days, from, to | Days are like `sat` or `mon-fri`. `19:00,07:00` runs into the next day. Each minute of the week has to be in exactly one band. |
| rates.csv | plan, service, destination, band, price, minimum, step | The service is `call`, `message` or `data`, priced by the minute, message or MB, to six places. Data has no destination. A blank band means any that has no row of its own. Usage is rounded up to the minimum, and past that in steps. Both may be blank. |
| allowances.csv | product, allowance, service, amount, destinations, bands | The product is a plan or an add-on, and the amount may be `unlimited`. Put spaces between destinations or bands, or leave them blank for all. |

Amounts are whole numbers of `s`, `min` or `h` for calls and of `B`, `kB`, `MB` or `GB` for data, as in
`100min`. A number of messages has no unit. [NOTES.md](NOTES.md) has the finer rules of pricing.

## What's proved
These hold for any records that the command accepts, as it has read them:
- Every record's usage ends up in its own session, and no session is treated as two.
- A session's billable usage is its total rounded up once, and by no more than its minimum and step
  require. Choosing which rate's minimum and step apply is only tested.
- A call or a message gets the destination of its longest matching prefix, and that destination's
  price. Finding the plan and the band, and looking the price up by those, are only tested.
- An add-on never covers a record that began before it was bought.
- Each record's free and charged units add up to its billable usage exactly.
- When a record is put to the allowances, each goes down by just what it gave and never below zero,
  and the record is charged only if every one that covers it is empty. An allowance names that record
  as where it ran out just when the record took the last of it. That each record is put to them once
  and in order of time, and which allowances cover it, are only tested.
- An item is among the differences just when its two amounts differ, and those differences add up to
  the difference between the totals. That every billed line is in an item is only tested.

Also only tested are reading the files, sharing out fees and allowances by days, turning units into
money, `--plan`, and the report's text. The tests compare generated months with a model that hands out
allowances one unit at a time, and run the built command on 200,000 records and 100,000 prefixes.
Totals that are too large to hold are checked for as it runs, and refused.
