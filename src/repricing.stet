// Reprices each month, and sets each item beside what was billed for it.
part proofs/repricing

import ./allowances { Ledger, Split }
import ./calendar { Month }
import ./money { Amount, CentRounding, Money }
import ./pieces { Piece }
import ./problems
import ./rating { Rated }
import ./records { Fee, Records }
import ./subscription { Bought, Stint }
import ./tariff { Settings, Tariff }
import ./sessions
import ./units { Service }

// The times spent on one plan, and the lines that billed for it. Either may be empty.
pub data PlanFee { plan: Text, stints: List<Stint>, lines: List<Int> }

pub type Subject = fee(PlanFee) | addon(Bought) | usage(Piece)

pub data Item { subject: Subject, repriced: Amount, billed: Amount }

// This is above zero if too much was billed.
pub fn Item.difference(self) -> Money { Money(@billed) - @repriced }

pub fn Item.has_parts_missing(self) -> Bool {
  @subject is :usage(piece) and piece.whole.usage.missing_parts() > 0
}

// One month. The fees come first in `items`, and then the rest in order of time.
pub type Repricing {
  pub readonly month: Month,
  pub readonly items: List<Item>,
  pub readonly ledger: Ledger,
  pub readonly repriced: Amount,
  pub readonly billed: Amount,
}
  claim @repriced.units == @items.sum(item => item.repriced.units)
  claim @billed.units == @items.sum(item => item.billed.units)
  // The items' records are just those that were put to the allowances, once each and in order.
  claim is_permutation(@ledger.history, @items.flat_map(item => item.splits()))
  claim rating.is_in_time_order(@ledger.history.map(split => split.demand.record))
  // What the items show as free from an allowance, and what it has left, add up to its size.
  claim every i, balance in @ledger.balances {
    balance.grant.leaves(@items.sum(item => allowances.given(i, item.splits())), balance.left)
  }

spec fn Item.splits(self) -> [Split] {
  if @subject is :usage(piece) { piece.splits() } else { [] }
}

pub fn Repricing.differences(self) -> List<Item> {
  claim every item in @items { result.has(item) == (item.billed != item.repriced) }
  claim result.sum(item => item.difference().units) == @billed.units - @repriced.units

  @items.filter(item => item.difference() != 0)
}

pub type Verdict = confirmed | parts_missing | differs

// A missing part may have used up an allowance, so without it no price is certain.
pub fn Repricing.verdict(self) -> Verdict {
  claim (result == :differs) == any item in @items { item.billed != item.repriced }
  claim (result == :confirmed)
    == every item in @items { item.billed == item.repriced and not item.skips_a_part() }

  if @items.any(item => item.difference() != 0) { return :differs }
  if @items.any(item => item.has_parts_missing()) { :parts_missing } else { :confirmed }
}

spec fn Item.skips_a_part(self) -> Bool {
  @subject is :usage(piece) and sessions.skips_a_part(piece.whole.usage.parts)
}

// What the lines of one item have in common.
spec type Topic = fee(Text) | addon(Text) | usage(Service, Text)

spec fn Item.topic(self) -> Topic {
  match @subject {
    :fee(fee) => :fee(fee.plan)
    :addon(bought) => :addon(bought.purchase.id)
    :usage(piece) => :usage(piece.whole.usage.parts[0].service, piece.whole.usage.parts[0].id)
  }
}

// Says that the item is made of the file's lines in this month, and was billed what they add up to.
spec fn Item.comes_from(self, records: Records, month: Month) -> Bool {
  match @subject {
    :fee(fee) => @billed.units == fees_in(month, records)
      .filter(line => line.plan == fee.plan)
      .sum(line => line.billed.units)
    :addon(bought) => month.has(bought.purchase.at)
      and bought.comes_from(records.purchases)
      and @billed == bought.billed
    :usage(piece) => piece.month == month
      and piece.whole.usage.comes_from(records.usage)
      and @billed.units == sessions.cents_in(month, piece.whole.usage.lines())
  }
}

// Says that the item costs what the tariff asks of someone who held these plans.
spec fn Item.is_priced_by(self, stints: [Stint], tariff: Tariff) -> Bool {
  match @subject {
    :fee(fee) => fee.costs(@repriced, stints, tariff.settings.cent_rounding)
    :addon(bought) => tariff.addons.get(bought.purchase.addon)?.price == @repriced
    :usage(piece) =>
      piece.whole.is_priced_by(stints, tariff) and piece.costs(@repriced, tariff.settings)
  }
}

spec fn PlanFee.costs(self, amount: Amount, stints: [Stint], rounding: CentRounding) -> Bool {
  @stints == stints.filter(stint => stint.plan.name == @plan)
    and amount.units == @stints.sum(stint => stint.fee(rounding).units)
}

spec fn has_fee_for(items: [Item], plan: Str) -> Bool {
  any item in items { item.subject is :fee(fee) and fee.plan == plan }
}

spec fn has_every_line(items: [Item], records: Records, month: Month) -> Bool {
  (every line in records.fees {
    if month.has(line.at) { has_fee_for(items, line.plan) }
  })
    and (every line in records.purchases {
      if month.has(line.at) {
        any item in items { item.subject is :addon(bought) and bought.includes(line) }
      }
    })
    and every line in records.usage {
      if month.has(line.at) {
        any item in items {
          item.subject is :usage(piece) and piece.whole.usage.includes(line)
        }
      }
    }
}

spec fn billed_cents(records: Records, month: Month) -> Int {
  fees_in(month, records).sum(line => line.billed.units)
    + records.purchases.sum(line => if month.has(line.at) { line.billed.units } else { 0 })
    + sessions.cents_in(month, records.usage)
}

// Says that each of the month's billed lines is in one item, and that the billed total is their
// sum.
spec fn Repricing.accounts_for(self, records: Records) -> Bool {
  has_every_line(@items, records, @month)
    and @items.all_distinct(item => item.topic())
    and (every item in @items { item.comes_from(records, @month) })
    and @billed.units == billed_cents(records, @month)
}

// Returns a Repricing for each month, oldest first.
pub fn reprice(records: Records, tariff: Tariff) -> List<Repricing> {
  claim if succeeds {
    result.map(priced => priced.month) == records.calendar.months
  }

  claim if succeeds {
    every priced in result { priced.accounts_for(records) }
  }

  // A month has an item with parts missing just when it has a line of a session that skips a part.
  claim if succeeds {
    every priced in result {
      (any item in priced.items { item.skips_a_part() })
        == sessions.has_a_gap_in(priced.month, records.usage)
    }
  }

  // Each item has the tariff's price, and each plan that was held has its fee.
  claim if succeeds {
    every priced in result {
      if subscription.stints(records.plan_changes, priced.month, tariff) returns held {
        (every item in priced.items { item.is_priced_by(held, tariff) })
          and every stint in held { has_fee_for(priced.items, stint.plan.name) }
      }
    }
  }

  // The allowances are just those of the plans that were held and the add-ons that were bought, and
  // what the month before passed on.
  claim if succeeds and subscription.addons(records, tariff) returns bought {
    every i, priced in result {
      if subscription.stints(records.plan_changes, priced.month, tariff) returns held {
        passed_on = if i == 0 { [] } else { result[i - 1].ledger.pass_on(priced.month, held[0]) }
        allowances.are_granted(
          priced.ledger.grants(),
          held,
          subscription.bought_in(priced.month, bought),
          passed_on,
        )
      }
    }
  }

  calendar = records.calendar
  held = calendar.months.map(month => subscription.stints(records.plan_changes, month, tariff))
  addons = subscription.addons(records, tariff)

  // A session may span months, so it's joined, rounded and covered before it's cut into pieces.
  var rated = rating.rate_all(sessions.join(records.usage), held.flat_map(stints => stints), tariff)
  ledgers = rating.cover_all(edit rated, calendar, held, addons)
  usage = pieces.by_month(rated, calendar, tariff.settings)

  var months = List<Repricing>()
  for i, month in calendar.months {
    var items = fee_items(held[i], fees_in(month, records), tariff.settings.cent_rounding)
      + addon_items(subscription.bought_in(month, addons))
      + usage_items(usage[i])
    items.sort_by(item => item.subject.order(month.start))
    months.push(with_totals(month, items, ledgers[i]))
  }

  months
}

// Reprices each month as if the subscriber had only ever had this plan, and bought the same
// add-ons.
pub fn reprice_on_plan(records: Records, tariff: Tariff, plan: Str) -> List<Repricing> {
  // They're the months that the file would give if each plan line named this plan.
  claim if succeeds and reprice(records.on_plan(plan), tariff) returns months {
    identical(result, months)
  }

  // Another plan changes no month, no line, and nothing that was billed.
  claim if succeeds {
    result.map(priced => priced.month) == records.calendar.months
  }

  claim if succeeds {
    every priced in result { priced.accounts_for(records) }
  }

  if not tariff.plans.has(plan) {
    fail problems.in_file(
      :plans,
      "there's no plan named {plan}, only {tariff.plans.keys().join(", ")}",
    )
  }

  reprice(records.on_plan(plan), tariff)
}

fn fees_in(month: Month, records: Records) -> List<Fee> {
  records.fees.filter(fee => month.has(fee.at))
}

fn Subject.order(self, month_start: Moment) -> (Moment, Int) {
  match self {
    :fee(_) => (month_start, 0)
    :addon(bought) => (bought.purchase.at, bought.purchase.line)
    :usage(piece) => (piece.first().at, piece.first().line)
  }
}

// Returns an item for each plan that was held or billed.
fn fee_items(stints: [Stint], fees: [Fee], rounding: CentRounding) -> List<Item> {
  claim if succeeds { result.all_distinct(item => item.topic()) }
  claim if succeeds {
    every item in result {
      item.subject is :fee(fee)
        and item.billed.units
          == fees.filter(line => line.plan == fee.plan).sum(line => line.billed.units)
    }
  }

  claim if succeeds {
    every line in fees { has_fee_for(result, line.plan) }
  }

  claim if succeeds {
    (every item in result {
      item.subject is :fee(fee) and fee.costs(item.repriced, stints, rounding)
    }) and every stint in stints { has_fee_for(result, stint.plan.name) }
  }

  claim if succeeds {
    result.sum(item => item.billed.units) == fees.sum(line => line.billed.units)
  }

  var items = List<Item>()
  plans = Set.of(stints.map(stint => stint.plan.name) + fees.map(fee => fee.plan))
  prove every line in fees { plans.has(line.plan) }
  for plan in plans {
    invariant items.sum(item => item.billed.units)
      == fees.sum(line => if _rest.has(line.plan) { 0 } else { line.billed.units })

    held = stints.filter(stint => stint.plan.name == plan)
    lines = fees.filter(fee => fee.plan == plan)
    items.push(Item {
      subject: :fee(PlanFee { plan, stints: held, lines: lines.map(fee => fee.line) }),
      repriced: money.total(held.map(stint => stint.fee(rounding))),
      billed: money.total(lines.map(fee => fee.billed)),
    })
  }

  items
}

fn addon_items(addons: [Bought]) -> List<Item> {
  addons.map(bought => Item {
    subject: :addon(bought),
    repriced: bought.addon.price,
    billed: bought.billed,
  })
}

fn usage_items(pieces: [Piece]) -> List<Item> {
  pieces.map(piece => Item {
    subject: :usage(piece),
    repriced: piece.price(),
    billed: piece.whole.usage.billed_in(piece.month),
  })
}

fn with_totals(month: Month, take items: List<Item>, take ledger: Ledger) -> Repricing {
  proved require is_permutation(ledger.history, items.flat_map(item => item.splits()))
  proved require rating.is_in_time_order(ledger.history.map(split => split.demand.record))
  claim if succeeds {
    result.month == month and identical(result.items, items) and identical(result.ledger, ledger)
  }

  prove every i in 0..ledger.balances.size {
    allowances.given(i, ledger.history) == items.sum(item => allowances.given(i, item.splits()))
  } by {
    given_by_items(ledger.history, items, i)
  }

  repriced = money.total(items.map(item => item.repriced))
  billed = money.total(items.map(item => item.billed))
  Repricing { month, items, ledger, repriced, billed }
}
