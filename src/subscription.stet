// Works out which plans and add-ons the subscriber had, and when.
import zone
import ./calendar { Calendar, Month }
import ./ends { End }
import ./money { Amount, CentRounding }
import ./problems
import ./records { PlanChange, Purchase, Records }
import ./tariff { AddOn, Plan, Tariff }
import ./units { Units }

// An unbroken time on one plan. It gets `days` out of `month_days` of the plan's fee and
// allowances, but never less than one day's allowances.
pub data Stint { plan: Plan, from: Moment, until: End, days: Int, month_days: Int }
  where 0 <= days <= month_days and month_days >= 1

// `repeats` has the lines that only repeat the purchase, and `billed` includes theirs.
pub data Bought { purchase: Purchase, addon: AddOn, until: End, repeats: List<Int>, billed: Amount }

pub fn Stint.fee(self, rounding: CentRounding) -> Amount {
  claim rounding.gives(@plan.monthly_fee.units * @days, @month_days, result.units)

  @plan.monthly_fee.mul_div(@days, @month_days, rounding.mode) else never
}

// A fraction of a unit goes to the subscriber.
pub fn Stint.share_of(self, size: Units) -> Units {
  claim if @days >= 1 { 0 <= result * @month_days - size * @days < @month_days }
  claim if @days == 0 { 0 <= result * @month_days - size < @month_days }

  size.mul_div(max(@days, 1), @month_days, :up) else never
}

// Says that the change is the latest one at this time.
spec fn is_in_force(change: PlanChange, at: Moment, changes: [PlanChange]) -> Bool {
  change.at <= at and every other in changes { not (change.at < other.at <= at) }
}

// Returns the stints in order. They run without a gap from the first plan's start to the month's
// end.
pub fn stints(changes: [PlanChange], month: Month, tariff: Tariff) -> List<Stint> {
  // At each moment of a stint, the latest plan line names its plan.
  claim if succeeds {
    every stint in result {
      every change in changes {
        every at: Moment {
          if stint.from <= at and stint.until.is_after(at) and is_in_force(change, at, changes) {
            tariff.plans.get(change.plan) == stint.plan
          }
        }
      }
    }
  }

  // No moment since the first plan line is left out.
  claim if succeeds {
    result.last()?.until == End.at(month.end)
      and (every i in 1..result.size { result[i - 1].until == End.at(result[i].from) })
      and every change in changes { result[0].from <= max(change.at, month.start) }
  }

  // Nobody pays for more days than the month has.
  claim if succeeds {
    every stint in result { result.sum(each => each.days) <= stint.month_days }
  }

  midnights = day_ends(month, tariff.settings.zone)
  effective = effective_changes(changes, month)
  if effective.is_empty() {
    fail problems.in_file(
      :records,
      "no plan line gives a plan for this month, {month.first_day} to {month.last_day}",
    )
  }

  var found = List<Stint>()
  for i, change in effective {
    invariant found.size == i and every j, stint in found {
      tariff.plans.get(effective[j].plan) == stint.plan
        and stint.from == max(effective[j].at, month.start)
        and stint.until == End.at(effective.get(j + 1)?.at else month.end)
        and stint.month_days == midnights.size
    }

    invariant i == 0
      or found.sum(stint => stint.days)
        <= midnights.count(midnight => End.at(midnight) <= found[i - 1].until)

    plan = tariff.plans.get(change.plan)
      else fail problems.in_records(change.line, "there's no plan named {change.plan} in plans.csv")
    from = max(change.at, month.start)
    until = effective.get(i + 1)?.at else month.end

    // A day belongs to the plan that it ends on, so each is counted once.
    days = midnights.count(midnight => from < midnight <= until)
    found.push(Stint { plan, from, until: End.at(until), days, month_days: midnights.size })
  }

  found
}

pub fn stints_by_month(records: Records, tariff: Tariff) -> List<List<Stint>> {
  claim if succeeds {
    result.size == records.calendar.months.size and every i, month in records.calendar.months {
      if stints(records.plan_changes, month, tariff) returns held { identical(result[i], held) }
    }
  }

  records.calendar.months.map(month => stints(records.plan_changes, month, tariff))
}

// Says that these are some of the changes, in order, and that each change from one of them until
// the next names the same plan as it does.
spec fn are_effective(effective: [PlanChange], changes: [PlanChange], month: Month) -> Bool {
  (every change in changes {
    effective.size > 0 and effective[0].at <= max(change.at, month.start)
  })
    and every i, start in effective {
      changes.has(start)
        and (i == 0 or max(effective[i - 1].at, month.start) < start.at)
        and every change in changes {
          if start.at <= change.at
              and (i + 1 == effective.size or change.at < effective[i + 1].at) {
            change.plan == start.plan
          }
        }
    }
}

// Returns the change that the month starts under, and each later one that's to a different plan.
fn effective_changes(changes: [PlanChange], month: Month) -> List<PlanChange> {
  claim if succeeds {
    are_effective(result, changes.filter(change => change.at < month.end), month)
  }

  ordered = changes.filter(change => change.at < month.end).sorted_by(change => change.at)
  var effective = List<PlanChange>()
  for i, change in ordered {
    invariant are_effective(effective, ordered[..i], month)
    invariant i == 0 or effective.last()?.plan == ordered[i - 1].plan
    invariant every earlier in ordered[..i] {
      earlier.at < ordered[i - 1].at or earlier.plan == ordered[i - 1].plan
    }

    if i > 0 and ordered[i - 1].at == change.at and ordered[i - 1].plan != change.plan {
      fail problems.in_records(
        change.line,
        "line {ordered[i - 1].line} starts another plan at the same time",
      )
    }

    if change.at <= month.start { effective.clear() }
    if effective.last()?.plan != change.plan { effective.push(change) }
  }

  effective
}

fn day_ends(month: Month, local: zone.Zone) -> List<Moment> {
  starts = month.first_day.through(month.last_day).map(day => local.start_of_day(day))
  starts[1..] + [month.end]
}

// Says that the purchase is one of these, and that `billed` adds up all the lines with its id.
pub spec fn Bought.comes_from(self, purchases: [Purchase]) -> Bool {
  purchases.has(@purchase)
    and @billed.units
      == purchases.sum(line => if line.id == @purchase.id { line.billed.units } else { 0 })
}

pub spec fn Bought.includes(self, line: Purchase) -> Bool {
  (line.id, line.at, line.addon) == (@purchase.id, @purchase.at, @purchase.addon)
}

// Says that it lasts for just its days. With no days, it ends with its own month.
spec fn Bought.lasts_its_days(self, calendar: Calendar) -> Bool {
  if @addon.days is some(days) {
    @until.micros_since(@purchase.at) == days * 24h.micros()
  } else {
    any month in calendar.months { month.has(@purchase.at) and @until == End.at(month.end) }
  }
}

pub spec fn cents_in(month: Month, purchases: [Purchase]) -> Int {
  purchases.sum(line => if month.has(line.at) { line.billed.units } else { 0 })
}

// Returns each add-on that was bought, once.
pub fn addons(records: Records, tariff: Tariff) -> List<Bought> {
  claim if succeeds { result.all_distinct(bought => bought.purchase.id) }
  claim if succeeds {
    every bought in result {
      bought.comes_from(records.purchases)
        and tariff.addons.get(bought.purchase.addon) == bought.addon
    }
  }

  claim if succeeds {
    every bought in result { bought.lasts_its_days(records.calendar) }
  }

  claim if succeeds {
    every line in records.purchases {
      any bought in result { bought.includes(line) }
    }
  }

  claim if succeeds {
    every month: Month {
      match_the_file(bought_in(month, result), month, records.purchases)
    }
  }

  var by_id = Map<Text, Bought>()
  for i, purchase in records.purchases {
    spec done = records.purchases[..i]

    invariant every id, bought in by_id {
      bought.purchase.id == id
        and bought.comes_from(done)
        and bought.lasts_its_days(records.calendar)
        and tariff.addons.get(bought.purchase.addon) == bought.addon
    }

    invariant every line in done { by_id.get(line.id) is some(bought) and bought.includes(line) }
    invariant every month: Month {
      by_id.values()
          .sum(bought => if month.has(bought.purchase.at) { bought.billed.units } else { 0 })
        == cents_in(month, done)
    }

    if edit by_id.get(purchase.id) is some(bought) {
      bought.add_repeat(purchase)
    } else {
      by_id[purchase.id] = buy(purchase, records.calendar, tariff)
    }
  }

  by_id.values()
}

// Says that these add-ons have just the month's purchases, and what those billed.
pub spec fn match_the_file(addons: [Bought], month: Month, purchases: [Purchase]) -> Bool {
  addons.all_distinct(bought => bought.purchase.id)
    and (every bought in addons {
      month.has(bought.purchase.at) and bought.comes_from(purchases)
    })
    and (every line in purchases {
      if month.has(line.at) {
        any bought in addons { bought.includes(line) }
      }
    })
    and addons.sum(bought => bought.billed.units) == cents_in(month, purchases)
}

pub fn bought_in(month: Month, addons: [Bought]) -> List<Bought> {
  addons.filter(bought => month.has(bought.purchase.at))
}

fn buy(purchase: Purchase, calendar: Calendar, tariff: Tariff) -> Bought {
  addon = tariff.addons.get(purchase.addon) else fail problems.in_records(
    purchase.line,
    "there's no add-on named {purchase.addon} in addons.csv",
  )
  until = if addon.days is some(days) {
    End.days_after(purchase.at, days)
  } else {
    End.at(calendar.months[calendar.place_of(purchase.at)].end)
  }

  Bought { purchase, addon, until, repeats: [], billed: purchase.billed }
}

fn Bought.add_repeat(edit self, repeat: Purchase) {
  if (repeat.at, repeat.addon) != (@purchase.at, @purchase.addon) {
    fail problems.in_records(
      repeat.line,
      "add-on {repeat.id} is also on line {@purchase.line}, with other details",
    )
  }

  @repeats.push(repeat.line)
  @billed = money.add(@billed, repeat.billed)
}
