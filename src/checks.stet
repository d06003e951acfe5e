// Decides whether each month's bill can be confirmed, and what to warn of if it can't.
import ./calendar { Month }
import ./grants { Grant }
import ./money { Amount }
import ./records { Records }
import ./repricing { Repricing, Subject }
import ./sessions
import ./subscription { Stint }
import ./tariff { Tariff }
import ./twins { Twin }

// A reason to doubt a bill, even if no item differs.
pub type Warning = parts_missing(Subject) | earlier_rollover(saving: Amount) | twin_call(Twin)

// The verdict and the report both go by `warnings`, so they can't disagree.
pub type Check { pub readonly priced: Repricing, pub readonly warnings: List<Warning> }

pub type Verdict = confirmed | in_doubt | parts_missing | differs

pub fn Check.verdict(self) -> Verdict {
  claim (result == :differs) == any item in @priced.items { item.billed != item.repriced }
  claim (result == :confirmed)
    == (@warnings.is_empty() and every item in @priced.items { item.billed == item.repriced })

  if @priced.items.any(item => item.difference() != 0) { return :differs }
  if @warnings.any(warning => warning is :parts_missing(_)) { return :parts_missing }
  if @warnings.is_empty() { :confirmed } else { :in_doubt }
}

// Returns a Check for each month, oldest first.
pub fn by_month(records: Records, tariff: Tariff) -> List<Check> {
  // The prices are those with nothing rolled in, whatever is warned of.
  claim if succeeds and repricing.reprice(records, tariff) returns months {
    result.size == months.size and every i, check in result { identical(check.priced, months[i]) }
  }

  claim if succeeds
      and unseen_rollover(records, tariff) returns rolled_in
      and repricing.reprice(records, tariff, rolled_in) returns supposed {
    every i, check in result { check.warns_rightly(records, supposed[i].repriced) }
  }

  // The claims above say nothing if a pricing fails. This one supposes none, so no failure can be
  // passed over in a way that loses a month or its warning of missing parts.
  claim if succeeds {
    result.size == records.calendar.months.size and every i, month in records.calendar.months {
      if sessions.month_skips_a_part(month, records.usage) { not result[i].warnings.is_empty() }
    }
  }

  // Only the totals are kept from this pricing, so that two of a large file aren't in memory at
  // once. If nothing could have rolled in, it's also the real one.
  rolled_in = unseen_rollover(records, tariff)
  var months = repricing.reprice(records, tariff, rolled_in)
  lowest_totals = months.map(priced => priced.repriced)
  if not rolled_in.is_empty() {
    months.clear()
    months = repricing.reprice(records, tariff)
  }

  all_twins = twins.find(records.usage)
  spec all = months
  var checks = List<Check>()
  for i, priced in take months {
    invariant checks.size == i and every j, done in checks {
      identical(done.priced, all[j]) and done.warns_rightly(records, lowest_totals[j])
    }

    warnings = parts_missing_warnings(priced)
      + rollover_warnings(priced.repriced, lowest_totals[i])
      + twin_warnings(priced.month, all_twins)
    prove twin_warnings(priced.month, all_twins).is_empty()
      == not twins.has_any_in(priced.month, records.usage)
    check = Check { priced, warnings }
    prove check.warns_rightly(records, lowest_totals[i])
    checks.push(check)
  }

  checks
}

// `lowest_total` is what the month would cost with the most that could have rolled into the file.
spec fn Check.warns_rightly(self, records: Records, lowest_total: Amount) -> Bool {
  is_in_doubt = sessions.month_skips_a_part(@priced.month, records.usage)
    or lowest_total < @priced.repriced
    or twins.has_any_in(@priced.month, records.usage)
  @warnings.is_empty() == not is_in_doubt and every warning in @warnings {
    if warning is :earlier_rollover(saving) {
      saving.units == @priced.repriced.units - lowest_total.units
    }
  }
}

// Returns the most that could have rolled into the first month, which the file can't show.
pub fn unseen_rollover(records: Records, tariff: Tariff) -> List<Grant> {
  month = records.calendar.months[0]
  first = subscription.stints(records.plan_changes, month, tariff)[0]
  before = records.plan_changes.filter(change => change.at < month.start)
  was_held = before.max_by(change => change.at)?.plan == first.plan.name
  if was_held { whole_rollover(first) } else { [] }
}

// Returns the most that could roll over into a month that starts with this stint.
fn whole_rollover(first: Stint) -> List<Grant> {
  first.plan.allowances
    .filter(allowance => allowance.rolls_over)
    .map(allowance => Grant { source: :rolled_over(first), allowance, size: allowance.size })
}

// A missing part may have used up an allowance, so without it no price is certain.
pub fn parts_missing_warnings(priced: Repricing) -> List<Warning> {
  claim result.is_empty() == not any item in priced.items { item.skips_a_part() }

  priced.items
    .filter(item => item.subject is :usage(piece) and piece.whole.usage.parts_missing() > 0)
    .map(item => Warning.parts_missing(item.subject))
}

fn rollover_warnings(repriced: Amount, lowest_total: Amount) -> List<Warning> {
  if lowest_total < repriced { [:earlier_rollover(repriced - lowest_total)] } else { [] }
}

fn twin_warnings(month: Month, all_twins: [Twin]) -> List<Warning> {
  all_twins.filter(twin => month.has(twin.call.at)).map(twin => Warning.twin_call(twin))
}
