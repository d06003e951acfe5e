// Works out which plans and add-ons the subscriber had, and when.
import zone
import ./money { Amount, CentRounding }
import ./problems
import ./records { Month, PlanChange, Purchase, Records }
import ./tariff { AddOn, Plan, Tariff }
import ./units { Units }

// An unbroken time on one plan. It gets `days` out of `month_days` of the plan's fee and
// allowances.
pub data Stint { plan: Plan, from: Moment, until: Moment, days: Int, month_days: Int }
  where 0 <= days <= month_days and month_days >= 1

// `repeats` has the lines that only repeat the purchase, and `billed` includes theirs.
pub data Bought {
  purchase: Purchase,
  addon: AddOn,
  until: Moment,
  repeats: List<Int>,
  billed: Amount,
}

pub fn Stint.fee(self, rounding: CentRounding) -> Amount {
  claim rounding.gives(@plan.monthly_fee.units * @days, @month_days, result.units)

  @plan.monthly_fee.mul_div(@days, @month_days, rounding.mode) else never
}

// A fraction of a unit goes to the subscriber.
pub fn Stint.share_of(self, size: Units) -> Units {
  claim 0 <= result * @month_days - size * @days < @month_days

  size.mul_div(@days, @month_days, :up) else never
}

// Returns the stints in order. They run without a gap from the first plan's start to the month's
// end.
pub fn stints(changes: [PlanChange], month: Month, tariff: Tariff) -> List<Stint> {
  ends = day_ends(month, tariff.settings.zone)
  effective = effective_changes(changes, month)
  if effective.is_empty() {
    fail problems.in_file(:records, "no plan line gives a plan for this month")
  }

  var found = List<Stint>()
  for i, change in effective {
    plan = tariff.plans.get(change.plan)
      else fail problems.in_records(change.line, "there's no plan named {change.plan} in plans.csv")
    from = max(change.at, month.start)
    until = effective.get(i + 1)?.at else month.end

    // A day belongs to the plan that it ends on, so each is counted once.
    days = ends.count(end => from < end <= until)
    found.push(Stint { plan, from, until, days, month_days: ends.size })
  }

  found
}

// Returns the change that the month starts under, and each later one that's to a different plan.
fn effective_changes(changes: [PlanChange], month: Month) -> List<PlanChange> {
  ordered = changes.filter(change => change.at < month.end).sorted_by(change => change.at)
  var effective = List<PlanChange>()
  for i, change in ordered {
    if i > 0 and ordered[i - 1].at == change.at and ordered[i - 1].plan != change.plan {
      fail problems.in_records(
        change.line,
        "line {ordered[i - 1].line} starts another plan at the same time",
      )
    }

    if change.at <= month.start { effective.clear() }
    if effective.last()?.plan != change.plan { effective.push(change) }
  }

  effective
}

fn day_ends(month: Month, local: zone.Zone) -> List<Moment> {
  starts = month.first_day.through(month.last_day).map(day => local.start_of_day(day))
  starts[1..] + [month.end]
}

// Says that the purchase is one of these, and that `billed` adds up all the lines with its id.
pub spec fn Bought.comes_from(self, purchases: [Purchase]) -> Bool {
  purchases.has(@purchase)
    and @billed.units
      == purchases.sum(line => if line.id == @purchase.id { line.billed.units } else { 0 })
}

pub spec fn Bought.includes(self, line: Purchase) -> Bool {
  (line.id, line.at, line.addon) == (@purchase.id, @purchase.at, @purchase.addon)
}

// Returns each add-on that was bought, once.
pub fn addons(records: Records, tariff: Tariff) -> List<Bought> {
  claim if succeeds { result.all_distinct(bought => bought.purchase.id) }
  claim if succeeds {
    every bought in result {
      bought.comes_from(records.purchases)
        and tariff.addons.get(bought.purchase.addon) == bought.addon
    }
  }

  claim if succeeds {
    every line in records.purchases {
      any bought in result { bought.includes(line) }
    }
  }

  claim if succeeds {
    result.sum(bought => bought.billed.units) == records.purchases.sum(line => line.billed.units)
  }

  var by_id = Map<Text, Bought>()
  for i, purchase in records.purchases {
    spec done = records.purchases[..i]

    invariant every id, bought in by_id {
      bought.purchase.id == id
        and bought.comes_from(done)
        and tariff.addons.get(bought.purchase.addon) == bought.addon
    }

    invariant every line in done { by_id.get(line.id) is some(bought) and bought.includes(line) }
    invariant by_id.values().sum(bought => bought.billed.units)
      == done.sum(line => line.billed.units)

    if edit by_id.get(purchase.id) is some(bought) {
      bought.add_repeat(purchase)
    } else {
      by_id[purchase.id] = buy(purchase, records.month, tariff)
    }
  }

  by_id.values()
}

fn buy(purchase: Purchase, month: Month, tariff: Tariff) -> Bought {
  addon = tariff.addons.get(purchase.addon) else fail problems.in_records(
    purchase.line,
    "there's no add-on named {purchase.addon} in addons.csv",
  )
  until = if addon.days is some(days) {
    min(purchase.at + 24h * days, month.end)
  } else {
    month.end
  }

  Bought { purchase, addon, until, repeats: [], billed: purchase.billed }
}

fn Bought.add_repeat(edit self, repeat: Purchase) {
  if (repeat.at, repeat.addon) != (@purchase.at, @purchase.addon) {
    fail problems.in_records(
      repeat.line,
      "add-on {repeat.id} is also on line {@purchase.line}, with other details",
    )
  }

  @repeats.push(repeat.line)
  @billed = money.add(@billed, repeat.billed)
}
