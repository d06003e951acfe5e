# Notes

## Open questions about the spec
The spec is a short brief, so these were decided here. A carrier that does otherwise would see
differences marked on a bill that follows its own rules.

- **What are the files' formats?** The spec gives none. README.md has the ones that were chosen.
- **Is a call split when it runs into another time band, plan or add-on?** No. Each record is priced
  as of its start. Each part of a data session is a record with a start of its own.
- **What does a plan change do to fees and allowances?** Each plan gets a share of its fee and of
  its allowances, by days. Nothing that's unused carries over to the next plan.
- **Can an add-on or a session carry over from the month before?** No. The file doesn't say what was
  left of the add-on, or how the session was rounded then. Usage or a purchase that's dated outside
  the month is refused.
- **Are taxes, discounts and credits checked?** No. Prices in the tables are taken as final.
- **Who pays for a session's rounding if an add-on is bought during it?** The add-on covers it, if a
  later part used anything. With 1 B before and 1 B after, in steps of 1 MB, just 1 B is charged. The
  alternative is to charge the rounding as the first part is.
- **What covers the hours before a plan change, on its day?** The old plan, though the day is counted
  for the new one. After a change at noon on the 1st, the old plan's share is nothing, so that morning's
  calls are charged. The alternative is to start the new plan's allowances at midnight.
- **Should a session with parts missing fail the check?** It's priced from the parts that are there,
  with a warning below the totals and in its item, and the exit code can still be 0. A missing last
  part can't be seen at all, since no line says that a session has ended.
- **Is a bill for 1 to 28 March a whole month?** Yes: any 28 to 31 days get the full fee and
  allowances. The alternative is to refuse a bill that doesn't end the day before the same date.

## Rules that must always hold
1. A session that's split across records is rounded up only once.
2. The longest matching prefix sets the rate.
3. An add-on never covers usage from before it was bought.
4. Free and charged units add up to the billable usage exactly.
5. No allowance gives more than it holds, and nobody is charged for usage while an allowance that
   covers it has something left.
6. An allowance is shown to run out at the very call or session that took the last of it.
7. Every difference from what was billed is marked, and the differences add up to the total one.

## Other rules
- Allowances go to records in order of time, and to records with the same time in the file's order,
  except that a part of a session waits for those with lower numbers.
- Of the allowances that cover a record, an unlimited one is used first, and then the one that ends
  soonest. Ties go to a plan's own, then to the earlier purchase, by its time and then its line, and
  then by allowances.csv's order.
- Usage takes from an allowance after it's rounded up, and even if its price is 0. What an allowance
  doesn't cover is charged pro rata, with no second minimum.
- A session is rounded by the rate that it began under, and the extra goes to its last part that used
  anything. A call or a session that used nothing is billed nothing, whatever the minimum.
- The charge for a call, a message or a whole session is rounded to a cent once.
- An add-on covers a record that begins at the very time that it was bought. Its days are 24 hours
  each, it outlasts a plan change, and it ends with the month at the latest.
- Rates and allowances change at the time of a plan change, but that day counts toward the new plan's
  shares. A share of an allowance is rounded up, and a share of a fee as other charges are. Coming back
  to a plan starts a new share. A line that names the plan already held changes nothing.
- A plan with no fee line counts as billed 0.00, and a fee for a plan that wasn't held is repriced to 0.00.
- Lines with the same type and id, and for data the same part, are one record that was billed more than
  once. If their other details disagree, the file is refused.
- A session is compared with the bill as a whole, and not part by part. Its parts go by their times,
  even if their numbers disagree.
- Numbers are matched as they're written, so `+44…`, `0044…` and `0…` each need their own prefixes.
- Nothing is printed if any record has no plan, prefix or rate, even one that an allowance would cover.
- A local time that the clocks skipped or showed twice is refused, unless it has an offset. The report
  gives the offset of one that they showed twice.
- `--plan` applies from when the subscriber first had any plan that month, and keeps the add-ons that
  they bought. It's compared with the repriced total, and not with the billed one.
- A record, a session or an amount in a table may have at most 10^18 units.
- A cell of the records, such as an id or a number, may have at most 1,000 bytes.
