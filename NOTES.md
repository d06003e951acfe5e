# Notes

## Open questions about the spec
The spec is a short brief, so these were decided here. A carrier that does otherwise would see
differences marked on a bill that follows its own rules.

- **What are the files' formats?** The spec gives none. README.md has the ones that were chosen.
- **Is a call split when it runs into another time band, plan or add-on?** No. Each record is priced
  as of its start. Each part of a data session is a record with a start of its own.
- **What does a plan change do to fees and allowances?** Each plan gets a share of its fee and of
  its allowances, by days. Nothing that's unused carries over to the next plan.
- **Can an add-on or a session carry over from the month before?** No. The file doesn't say what was
  left of the add-on, or how the session was rounded then. Usage or a purchase that's dated outside
  the month is refused.
- **Are taxes, discounts and credits checked?** No. Prices in the tables are taken as final.

## Rules that must always hold
1. A session that's split across records is rounded up only once.
2. The longest matching prefix sets the rate.
3. An add-on never covers usage from before it was bought.
4. Free and charged units add up to the billable usage exactly.
5. No allowance gives more than it holds, and nobody is charged for usage while an allowance that
   covers it has something left.
6. An allowance is shown to run out at the very call or session that took the last of it.
7. Every difference from what was billed is marked, and the differences add up to the total one.

## Other rules
