# Notes

## Rules that must always hold
1. A session that's split across records is rounded up only once.
2. The longest matching prefix sets the rate, however the number and the row are written.
3. An add-on never covers usage from before it was bought.
4. Free and charged units add up to the billable usage exactly.
5. No allowance gives more than it holds, and nobody is charged for usage while an allowance that
   covers it has something left.
6. An allowance is shown to run out at the very call or session that took the last of it.
7. Every difference from what was billed is marked, and the differences add up to the total one.
8. Every time on a plan has at least one day's share of that plan's allowances, and nobody pays fees
   for more days than the month has.
9. Without `--plan`, a month's report says "Every item matches the bill." just when none of its items
   differs and it has no warning. The command exits with 0 just when each report that it prints says so.
10. What's carried or rolled into a month is exactly what the month before left of that allowance, so no
    unit is given twice.
11. Every billed line counts in exactly one month, and a session's prices over all months add up to its
    whole charge, rounded to a cent once.
12. A call or a message costs the same, and uses the same allowances, whether its number is written in
    full, with the international prefix or with the national one.
13. Adding a later month with no usage changes nothing in an earlier month's report, if the longer file
    is accepted. It isn't if a fee has no DAY.

## Other rules
- The files' formats are those in README.md. A time may be no finer than a microsecond, and a cell of
  the records, such as an id or a number, may have at most 1,000 bytes.
- A column that has no name but has something in it is an unknown one, and a refusal gives its position.
- Any 28 to 31 days are a whole month, with the full fee and allowances, since some carriers bill every
  four weeks.
- A file's bills are for one subscriber, with no gap or overlap. Otherwise the later month's line is
  refused, or the later line if two months begin on the same day.
- Usage and purchases belong to the month in which they begin, and are refused outside every month. So
  is a DAY, in a fee or after `--month`. A fee with no DAY is refused if there are several bills.
- Each month needs a plan, so a file is refused if its first month ends before any plan begins.
- `--month` chooses only what's printed and the exit code. The whole file is still priced and checked.
- Taxes, discounts and credits aren't checked. Prices in the tables are taken as final.
- Each record is priced as of its start, even if it runs into another time band, plan or add-on. Each
  part of a data session is a record with a start of its own.
- Allowances go to records in order of time, and to records with the same time in the file's order,
  except that a part of a session waits for those with lower numbers.
- Of the allowances that cover a record, an unlimited one is used first, and then the one that ends
  soonest. Ties go to what was rolled over, then to a plan's own, then to the earlier purchase, by its
  time and then its line, even if it was carried over, and then by allowances.csv's order.
- Usage takes from an allowance after it's rounded up, and even if its price is 0. What an allowance
  doesn't cover is charged pro rata, with no second minimum.
- A session is rounded by the rate that it began under, and the extra goes to its last part that used
  anything, even where an add-on that was bought during the session then covers it. A call or a session
  that used nothing is billed nothing, whatever the minimum.
- The charge for a call, a message or a whole session is rounded to a cent once. A session has an item
  in each month in which a part begins. That costs its charge up to the month's end, rounded to a cent,
  less its prices in earlier months.
- An add-on covers a record that begins at the very time that it was bought. Its days are 24 hours
  each, and it outlasts a plan change and the file. With blank days it ends with its own month.
- An end that's past the year 9999 on the carrier's clock is shown as `after 9999`, but the exact end
  still sets the order of use.
- An add-on is an item only in the month that it was bought. Each later month that it reaches gets what's
  left of its allowances, unless that's nothing.
- Plans share fees and allowances by days. Rates and allowances change at the time of a plan change, but
  that day counts toward the new plan's shares. A share of an allowance is rounded up, and a share of a
  fee as other charges are. Coming back to a plan starts a new share. A line that names the plan already
  held changes nothing.
- An unbroken time on a plan that counts no days costs no fee, but gets one day's share of each of the
  plan's allowances. That day isn't taken from any other plan's share. An allowance of 0 stays 0, and an
  unlimited one stays unlimited.
- A plan's share covers only records that begin while the plan is held, and what's left of it is lost at
  the change.
- With `rollover`, what's left of the share that's held at a month's end goes whole to the next month,
  unless that's nothing, or the plan changes at that very midnight. It ends with that month or at a plan
  change, and never rolls again. Only a plan's limited allowance may have `rollover`.
- For the warning about earlier rollover, a plan was already held if it was in force both just before the
  first month's start and at it. What's supposed to roll in is each allowance's whole monthly amount, and
  not a share. It's used and ends as any rollover does. The warning's amount is the fall in the month's
  repriced total, and is given even if the month has differences.
- A plan with no fee line counts as billed 0.00, and a fee for a plan that wasn't held is repriced to 0.00.
- Lines with the same type and id, and for data the same part, are one record that was billed more than
  once. If their other details disagree, the file is refused, even if they're in different months.
  Numbers agree if they're the same in full, and the item has the one that's first in the file.
- A month's parts of a session are compared with its bill together, and not one by one. Parts go by their
  times, even if their numbers disagree.
- A session that skips a part, including its first, is priced from the parts that are there, with a
  warning below the totals and in its item. A repeated part doesn't fill a gap. If no item differs and
  there's no `--plan`, the report says that the bill can't be confirmed, and the exit code is 1. Gaps
  are judged over the whole file, and count in just the months that have an item for that session.
- A call that may repeat another is warned of once, however many lines have its id, and whatever either
  was billed. The warning gives its number as its item does, and isn't repeated in the item.
- A number that starts with the international prefix is `+` and the rest of it. Otherwise, one that
  starts with the national prefix is `+`, the country code and the rest. Any other is already in full.
  The rows of prefixes.csv are put in full in the same way, and only full forms are matched.
- Two rows of prefixes.csv that are written alike are refused, even if their destinations agree.
- Titles, differences and refusals give a number as it was written. An item also gives its full form, if
  that's different. The limit of 1,000 bytes is on what was written.
- The settings are refused if the country code or either prefix has anything but the digits 0 to 9, if
  just one of the country code and the national prefix is given, or if the national prefix starts with
  the international one, which includes being the same.
- A bill's SUBSCRIBER is only a name, so it's compared as it's written, even if it's a number.
- Nothing is printed if any record has no plan, prefix or rate, even one that an allowance would cover.
- A local time that the clocks skipped or showed twice is refused, unless it has an offset. The report
  gives the offset of one that they showed twice.
- `--plan` applies from when the subscriber first had any plan, to every month and to what rolls over,
  and keeps the add-ons that they bought. Each month is compared with its repriced total, and not with
  the billed one.
- A record, a session or an amount in a table may have at most 10^18 units.
