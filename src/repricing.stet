// Reprices a whole month, and sets each item beside what was billed for it.
import ./allowances { Ledger }
import ./money { Amount, CentRounding, Money }
import ./problems
import ./rating { Rated }
import ./records { Fee, PlanChange, Records }
import ./subscription { Bought, Stint }
import ./tariff { Tariff }
import ./sessions

// The times spent on one plan, and the lines that billed for it. Either may be empty.
pub data PlanFee { plan: Text, stints: List<Stint>, lines: List<Int> }

pub type Subject = fee(PlanFee) | addon(Bought) | usage(Rated)

pub data Item { subject: Subject, repriced: Amount, billed: Amount }

// This is above zero if too much was billed.
pub fn Item.difference(self) -> Money { Money(@billed) - @repriced }

// The fees come first in `items`, and then the rest in order of time.
pub type Repricing {
  pub readonly items: List<Item>,
  pub readonly ledger: Ledger,
  pub readonly repriced: Amount,
  pub readonly billed: Amount,
}
  claim @repriced.units == @items.sum(item => item.repriced.units)
  claim @billed.units == @items.sum(item => item.billed.units)

pub fn Repricing.differences(self) -> List<Item> {
  claim every item in @items { result.has(item) == (item.billed != item.repriced) }
  claim result.sum(item => item.difference().units) == @billed.units - @repriced.units

  @items.filter(item => item.difference() != 0)
}

pub fn reprice(records: Records, tariff: Tariff) -> Repricing {
  stints = subscription.stints(records.plan_changes, records.month, tariff)
  addons = subscription.addons(records, tariff)
  var ledger = Ledger(stints, addons)
  rated = rating.rate_all(sessions.join(records.usage), stints, tariff, edit ledger)

  var items = fee_items(stints, records.fees, tariff.settings.cent_rounding)
  for bought in addons {
    items.push(Item {
      subject: :addon(bought),
      repriced: bought.addon.price,
      billed: bought.billed,
    })
  }

  for one in take rated {
    items.push(Item {
      repriced: one.cost(tariff.settings),
      billed: one.usage.billed,
      subject: :usage(one),
    })
  }

  items.sort_by(item => item.subject.order(records.month.start))
  with_totals(items, ledger)
}

// Reprices the month as if the subscriber had only ever had this plan, and bought the same add-ons.
pub fn reprice_on_plan(records: Records, tariff: Tariff, plan: Str) -> Repricing {
  if not tariff.plans.has(plan) {
    fail problems.in_file(
      :plans,
      "there's no plan named {plan}, only {tariff.plans.keys().join(", ")}",
    )
  }

  plan_changes = records.plan_changes.map(change => PlanChange { ..change, plan })
  reprice(Records { ..records, plan_changes }, tariff)
}

fn Subject.order(self, month_start: Moment) -> (Moment, Int) {
  match self {
    :fee(_) => (month_start, 0)
    :addon(bought) => (bought.purchase.at, bought.purchase.line)
    :usage(rated) => (rated.usage.first().at, rated.usage.first().line)
  }
}

// Returns an item for each plan that was held or billed.
fn fee_items(stints: [Stint], fees: [Fee], rounding: CentRounding) -> List<Item> {
  var items = List<Item>()
  for plan in Set.of(stints.map(stint => stint.plan.name) + fees.map(fee => fee.plan)) {
    held = stints.filter(stint => stint.plan.name == plan)
    lines = fees.filter(fee => fee.plan == plan)
    items.push(Item {
      subject: :fee(PlanFee { plan, stints: held, lines: lines.map(fee => fee.line) }),
      repriced: money.total(held.map(stint => stint.fee(rounding))),
      billed: money.total(lines.map(fee => fee.billed)),
    })
  }

  items
}

fn with_totals(take items: List<Item>, take ledger: Ledger) -> Repricing {
  repriced = money.total(items.map(item => item.repriced))
  billed = money.total(items.map(item => item.billed))
  Repricing { items, ledger, repriced, billed }
}
