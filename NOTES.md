# Notes

## Rules that must always hold
1. A session that's split across records is rounded up only once.
2. The longest matching prefix sets the rate, however the number and the row are written.
3. An add-on never covers usage from before it was bought.
4. Free and charged units add up to the billable usage exactly.
5. No allowance gives more than it holds, and nobody is charged for usage while an allowance that
   covers it has something left.
6. An allowance is shown to run out at the very call or session that took the last of it.
7. Every difference from what was billed is marked, and the differences add up to the total one.
8. Every time on a plan has at least one day's share of that plan's allowances, and nobody pays fees
   for more days than the month has.
9. Without `--plan`, a month's report says "Every item matches the bill." just when none of its items
   differs and it has no warning. The command exits with 0 just when each report that it prints says so.
10. What's carried or rolled into a month is exactly what the month before left of that allowance, so no
    unit is given twice.
11. Every billed line counts in exactly one month, and a session's prices over all months add up to its
    whole charge, rounded to a cent once.
12. A call or a message costs the same, and uses the same allowances, whether its number is written in
    full, with the international prefix or with the national one.
13. Adding a later month with no usage changes nothing in an earlier month's report, if the longer file
    is accepted. It isn't if a fee has no DAY.

## Other rules
These are the ones that neither SPEC.md nor README.md gives.

**What's refused**
- Each bill has to write the subscriber alike, even if that's a number. For another subscriber, a gap or
  an overlap, the later month's line is refused, or the later line if two months begin on the same day.
- Usage, a purchase, or a DAY in a fee or after `--month`, is refused if it's outside every month.
- A file is refused if its first month ends before any plan begins, or if any record has no plan, prefix
  or rate, even one that an allowance would cover. Nothing is printed for a file that's refused.
- A local time that the clocks skipped or showed twice is refused, unless it has an offset. The report
  gives the offset of one that they showed twice.
- A column that has no name but has something in it is an unknown one, and a refusal gives its position.

**Items**
- Lines with the same type and id, and for data the same part, are one record that was billed more than
  once. If their other details disagree, the file is refused, even if they're in different months.
- A month's parts of a session are compared with its bill together, and not one by one. Parts go by their
  times, even if their numbers disagree.
- A plan with no fee line counts as billed 0.00, and a fee for a plan that wasn't held is repriced to 0.00.

**Plans and add-ons**
- Any 28 to 31 days have the full fee and allowances, since some carriers bill every four weeks.
- A plan line that names the plan already held changes nothing.
- A share of a fee is rounded as other charges are. A share of an allowance of 0 is 0, and a share of an
  unlimited one is unlimited.
- An add-on covers a record that begins at the very time that it was bought. Its days are 24 hours each,
  and it outlasts a plan change. Its end is shown as `after 9999` if it's past that year on the carrier's
  clock, but the exact end still sets the order of use.
- `--plan` applies from when the subscriber first had any plan. Each month is compared with its repriced
  total, and not with the billed one.

**Allowances**
- Of allowances that end together, what was rolled over is used first, and then a plan's own. Add-ons
  follow by the time and then the line of their purchase, even if they were carried over. Any other tie
  goes by allowances.csv's order.
- Usage takes from an allowance after it's rounded up, so an add-on that's bought during a session may
  cover the rounding. What an allowance doesn't cover is charged pro rata, with no second minimum.
- What's left of an allowance is carried or rolled over whole, however soon the plan then changes. One
  that has nothing left doesn't appear in the next month.

**Warnings**
- For the warning about earlier rollover, a plan was already held if it was in force both just before the
  first month's start and at it. What's supposed to roll in is used and ends as any rollover does. The
  warning is given even if the month has differences.
- A call that may repeat another is warned of once, however many lines have its id, and whatever either
  was billed. The warning gives its number as its item does, and isn't repeated in the item.
