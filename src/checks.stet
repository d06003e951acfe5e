// Decides whether each month's bill can be confirmed, and what to warn of if it can't.
import ./calendar { Month }
import ./records { Records }
import ./repricing { Repricing, Subject }
import ./sessions
import ./tariff { Tariff }
import ./twins { Twin }

// A reason to doubt a bill, even if no item differs.
pub type Warning = parts_missing(Subject) | twin_call(Twin)

// The verdict and the report both go by `warnings`, so they can't disagree.
pub type Check { pub readonly priced: Repricing, pub readonly warnings: List<Warning> }

pub type Verdict = confirmed | in_doubt | parts_missing | differs

pub fn Check.verdict(self) -> Verdict {
  claim (result == :differs) == any item in @priced.items { item.billed != item.repriced }
  claim (result == :confirmed)
    == (@warnings.is_empty() and every item in @priced.items { item.billed == item.repriced })

  if @priced.items.any(item => item.difference() != 0) { return :differs }
  if @warnings.any(warning => warning is :parts_missing(_)) { return :parts_missing }
  if @warnings.is_empty() { :confirmed } else { :in_doubt }
}

// Returns a Check for each month, oldest first.
pub fn by_month(records: Records, tariff: Tariff) -> List<Check> {
  claim if succeeds and repricing.reprice(records, tariff) returns months {
    result.size == records.calendar.months.size and every i, check in result {
      month = records.calendar.months[i]
      identical(check.priced, months[i])
        and check.warnings.is_empty()
          == not (sessions.has_a_gap_in(month, records.usage)
            or twins.has_any_in(month, records.usage))
    }
  }

  months = repricing.reprice(records, tariff)
  all_twins = twins.find(records.usage)
  var checks = List<Check>()
  for priced in take months {
    warnings = gap_warnings(priced) + twin_warnings(priced.month, all_twins)
    checks.push(Check { priced, warnings })
  }

  checks
}

// A missing part may have used up an allowance, so without it no price is certain.
pub fn gap_warnings(month: Repricing) -> List<Warning> {
  claim result.is_empty() == not any item in month.items { item.skips_a_part() }

  month.items
    .filter(item => item.has_parts_missing())
    .map(item => Warning.parts_missing(item.subject))
}

fn twin_warnings(month: Month, all_twins: [Twin]) -> List<Warning> {
  all_twins.filter(twin => month.has(twin.call.at)).map(twin => Warning.twin_call(twin))
}
