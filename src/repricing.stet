// Reprices each month, and sets each item beside what was billed for it.
part proofs/repricing

import ./allowances { Ledger, Split }
import ./calendar { Calendar, Month }
import ./carryover
import ./grants { Grant }
import ./money { Amount, CentRounding, Money }
import ./pieces { Piece }
import ./problems
import ./rating { Rated }
import ./records { Fee, Record, Records }
import ./subscription { Bought, Stint }
import ./tariff { Allowance, Settings, Tariff }
import ./sessions
import ./units { Service }

// The times spent on one plan, and the lines that billed for it. Either may be empty.
pub data PlanFee { plan: Text, stints: List<Stint>, lines: List<Int> }

pub type Subject = fee(PlanFee) | addon(Bought) | usage(Piece)

pub data Item { subject: Subject, repriced: Amount, billed: Amount }

// This is above zero if too much was billed.
pub fn Item.difference(self) -> Money { Money(@billed) - @repriced }

// One month. The fees come first in `items`, and then the rest in order of time.
pub type Repricing {
  pub readonly month: Month,
  pub readonly items: List<Item>,
  pub readonly ledger: Ledger,
  pub readonly repriced: Amount,
  pub readonly billed: Amount,
}
  claim @repriced.units == @items.sum(item => item.repriced.units)
  claim @billed.units == @items.sum(item => item.billed.units)
  // The items' records are just those that were put to the allowances, once each and in order.
  claim is_permutation(@ledger.history, @items.flat_map(item => item.splits()))
  claim rating.is_in_time_order(@ledger.history.map(split => split.demand.record))
  // What the items show as free from an allowance, and what it has left, add up to its size.
  claim every i, balance in @ledger.balances {
    balance.grant.leaves(@items.sum(item => allowances.given(i, item.splits())), balance.left)
  }

spec fn Item.splits(self) -> [Split] {
  if @subject is :usage(piece) { piece.splits() } else { [] }
}

pub fn Repricing.differences(self) -> List<Item> {
  claim every item in @items { result.has(item) == (item.billed != item.repriced) }
  claim result.sum(item => item.difference().units) == @billed.units - @repriced.units

  @items.filter(item => item.difference() != 0)
}

pub spec fn Item.skips_a_part(self) -> Bool {
  @subject is :usage(piece) and piece.whole.usage.skips_a_part()
}

// What the lines of one item have in common.
spec type Topic = fee(Text) | addon(Text) | usage(Service, Text)

spec fn Item.topic(self) -> Topic {
  match @subject {
    :fee(fee) => :fee(fee.plan)
    :addon(bought) => :addon(bought.purchase.id)
    :usage(piece) => :usage(piece.whole.usage.parts[0].service, piece.whole.usage.parts[0].id)
  }
}

// Says that the item is made of the file's lines in this month, and was billed what they add up to.
spec fn Item.comes_from(self, records: Records, month: Month) -> Bool {
  match @subject {
    :fee(fee) => @billed.units == fees_in(month, records)
      .filter(line => line.plan == fee.plan)
      .sum(line => line.billed.units)
    :addon(bought) => month.has(bought.purchase.at)
      and bought.comes_from(records.purchases)
      and @billed == bought.billed
    :usage(piece) => piece.month == month
      and piece.whole.usage.comes_from(records.usage)
      and @billed.units == sessions.cents_in(month, piece.whole.usage.lines())
  }
}

// Says that the item costs what the tariff asks of someone who held `stints` in its month, and
// `all_stints` over the whole file.
spec fn Item.is_priced_by(self, stints: [Stint], all_stints: [Stint], tariff: Tariff) -> Bool {
  match @subject {
    :fee(fee) => fee.costs(@repriced, stints, tariff.settings.cent_rounding)
    :addon(bought) => tariff.addons.get(bought.purchase.addon)?.price == @repriced
    :usage(piece) => piece.whole.is_priced_by(all_stints, tariff)
      and piece.is_costed(tariff.settings)
      and @repriced.units == piece.so_far.units - piece.earlier.units
  }
}

spec fn PlanFee.costs(self, amount: Amount, stints: [Stint], rounding: CentRounding) -> Bool {
  @stints == stints.filter(stint => stint.plan.name == @plan)
    and amount.units == @stints.sum(stint => stint.fee(rounding).units)
}

spec fn has_fee_for(items: [Item], plan: Str) -> Bool {
  any item in items { item.subject is :fee(fee) and fee.plan == plan }
}

spec fn has_every_line(items: [Item], records: Records, month: Month) -> Bool {
  (every line in records.fees {
    if month.has(line.at) { has_fee_for(items, line.plan) }
  })
    and (every line in records.purchases {
      if month.has(line.at) {
        any item in items { item.subject is :addon(bought) and bought.includes(line) }
      }
    })
    and every line in records.usage {
      if month.has(line.at) {
        any item in items {
          item.subject is :usage(piece) and piece.whole.usage.includes(line)
        }
      }
    }
}

spec fn billed_cents(records: Records) -> Int {
  records.fees.sum(line => line.billed.units)
    + records.purchases.sum(line => line.billed.units)
    + records.usage.sum(line => line.billed.units)
}

spec fn cents_in(month: Month, records: Records) -> Int {
  fees_in(month, records).sum(line => line.billed.units)
    + subscription.cents_in(month, records.purchases)
    + sessions.cents_in(month, records.usage)
}

// Says that each of the month's billed lines is in one item, and that the billed total is their
// sum.
spec fn Repricing.accounts_for(self, records: Records) -> Bool {
  opaque
  has_every_line(@items, records, @month)
    and @items.all_distinct(item => item.topic())
    and (every item in @items { item.comes_from(records, @month) })
    and @billed.units == cents_in(@month, records)
}

spec fn Repricing.is_priced_by(self, stints: [Stint], all_stints: [Stint], tariff: Tariff) -> Bool {
  opaque
  (every item in @items { item.is_priced_by(stints, all_stints, tariff) })
    and every stint in stints { has_fee_for(@items, stint.plan.name) }
}

// Returns the month's price for the call or the session that has this record.
spec fn Repricing.price_of(self, session: Record) -> Int {
  @items.sum(item => item.price_of(session))
}

spec fn Item.price_of(self, session: Record) -> Int {
  if @subject is :usage(piece) and sessions.is_same_session(piece.whole.usage.parts[0], session) {
    @repriced.units
  } else {
    0
  }
}

// Returns a Repricing for each month, oldest first. `rolled_in` is only for asking what they'd cost
// if the first month had been left those allowances.
pub fn reprice(records: Records, tariff: Tariff, rolled_in: [Grant] = []) -> List<Repricing> {
  claim if succeeds {
    result.map(priced => priced.month) == records.calendar.months
  }

  // Each billed line is in one item of its own month, and the months' totals add up to all the
  // lines.
  claim if succeeds {
    every priced in result { priced.accounts_for(records) }
  }

  claim if succeeds {
    result.sum(priced => priced.billed.units) == billed_cents(records)
  }

  // A month has an item with parts missing just when it has a line of a session that skips a part.
  claim if succeeds {
    every priced in result {
      (any item in priced.items { item.skips_a_part() })
        == sessions.month_skips_a_part(priced.month, records.usage)
    }
  }

  // Each item has the tariff's price, and each plan that was held has its fee.
  claim if succeeds and subscription.stints_by_month(records, tariff) returns held {
    every i, priced in result {
      priced.is_priced_by(held[i], held.flat_map(stints => stints), tariff)
    }
  }

  // A session's prices over all months add up to its whole charge, rounded to a cent once.
  claim if succeeds {
    every priced in result {
      every item in priced.items {
        if item.subject is :usage(piece) {
          piece.whole.costs(
            result.sum(each => each.price_of(piece.whole.usage.parts[0])),
            tariff.settings,
          )
        }
      }
    }
  }

  // A month's allowances are just those of its plans and its add-ons, and what the month before
  // left.
  claim if succeeds
      and subscription.stints_by_month(records, tariff) returns held
      and subscription.addons(records, tariff) returns bought {
    every i, priced in result {
      carryover.opens(
        priced.ledger,
        priced.month,
        held[i],
        subscription.bought_in(priced.month, bought),
        result.get(i - 1)?.ledger,
        rolled_in,
      )
    }
  }

  // No unit is given twice: the months together use no more than came with plans and purchases.
  claim if succeeds and rolled_in.is_empty() {
    every allowance: Allowance {
      result.sum(priced => priced.ledger.used_of(allowance))
        <= result.sum(priced => priced.ledger.new_units_of(allowance))
    }
  }

  calendar = records.calendar
  held = subscription.stints_by_month(records, tariff)
  all_stints = held.flat_map(stints => stints)
  addons = subscription.addons(records, tariff)

  // A session may span months, so it's joined, rounded and covered before it's cut into pieces.
  usages = sessions.join(records.usage)
  var rated = rating.rate_all(usages, all_stints, tariff)
  prove identical(rated.map(one => one.usage), usages)
  ledgers = rating.cover_all(edit rated, calendar, held, addons, rolled_in)
  prove identical(rated.map(one => one.usage), usages)
  prove every one in rated { one.is_priced_by(all_stints, tariff) }
  spec covered = rated
  usage = pieces.by_month(rated, calendar, tariff.settings)

  var months = List<Repricing>()
  for i, month in calendar.months {
    invariant months.size == i and every j, priced in months {
      priced.month == calendar.months[j]
        and identical(priced.ledger, ledgers[j])
        and priced.accounts_for(records)
        and priced.is_priced_by(held[j], all_stints, tariff)
        and priced.has_pieces(usage[j])
    }

    invariant every priced in months {
      (any item in priced.items { item.skips_a_part() })
        == sessions.month_skips_a_part(priced.month, records.usage)
    }

    proof pieces.pieces_match(usage[i], covered, usages, month, records.usage, tariff.settings)
    proof pieces.pieces_have_the_splits(usage[i], covered, month, tariff.settings)
    bought = subscription.bought_in(month, addons)
    months.push(reprice_month(month, records, tariff, held[i], bought, usage[i], ledgers[i]))
  }

  proof months_have_every_line(months, records)
  proof sessions_cost_their_prices(months, usage, covered, calendar, tariff.settings)
  prove every allowance: Allowance {
    if rolled_in.is_empty() {
      months.sum(priced => priced.ledger.used_of(allowance))
        <= months.sum(priced => priced.ledger.new_units_of(allowance))
    }
  } by {
    months_make_no_units(months, held, addons, months.size, allowance)
  }

  months
}

fn reprice_month(
  month: Month,
  records: Records,
  tariff: Tariff,
  stints: [Stint],
  addons: [Bought],
  usage: [Piece],
  ledger: Ledger,
) -> Repricing {
  proved require subscription.match_the_file(addons, month, records.purchases)
  proved require every bought in addons { tariff.addons.get(bought.purchase.addon) == bought.addon }
  proved require pieces.match_the_file(usage, month, records.usage)
  proved require every piece in usage { piece.is_costed(tariff.settings) }
  proved require is_permutation(ledger.history, usage.flat_map(piece => piece.splits()))
  proved require rating.is_in_time_order(ledger.history.map(split => split.demand.record))
  claim if succeeds { result.month == month and identical(result.ledger, ledger) }
  claim if succeeds { result.accounts_for(records) }
  claim if succeeds { result.has_pieces(usage) }
  claim if succeeds {
    (any item in result.items { item.skips_a_part() })
      == sessions.month_skips_a_part(month, records.usage)
  }

  claim if succeeds {
    every all_stints: List<Stint> {
      if every piece in usage { piece.whole.is_priced_by(all_stints, tariff) } {
        result.is_priced_by(stints, all_stints, tariff)
      }
    }
  }

  fees = fee_items(stints, fees_in(month, records), tariff.settings.cent_rounding)
  purchases = addon_items(addons)
  used = usage_items(usage)
  proof addon_items_match(purchases, addons, records)
  proof usage_items_match(used, usage, records)
  prove fees.flat_map(item => item.splits()).is_empty()

  var items = fees + purchases + used
  prove has_every_line(items, records, month)
  prove items.sum(item => item.billed.units) == cents_in(month, records)
  prove every session: Record {
    items.sum(item => item.price_of(session)) == pieces.price_of(session, usage)
  }

  spec unsorted = items
  items.sort_by(item => item.subject.order(month.start))
  proof reordering_keeps_splits(items, unsorted)
  priced = with_totals(month, items, ledger)
  proof reordering_keeps_lines(priced, unsorted, records)
  proof reordering_keeps_prices(priced, unsorted, stints, usage, tariff)
  priced
}

// Reprices each month as if the subscriber had only ever had this plan, and bought the same
// add-ons.
pub fn reprice_on_plan(records: Records, tariff: Tariff, plan: Str) -> List<Repricing> {
  // They're the months that the file would give if each plan line named this plan.
  claim if succeeds and reprice(records.on_plan(plan), tariff) returns months {
    identical(result, months)
  }

  // Another plan changes no month, no line, and nothing that was billed.
  claim if succeeds {
    result.map(priced => priced.month) == records.calendar.months
  }

  claim if succeeds {
    every priced in result { priced.accounts_for(records) }
  }

  claim if succeeds {
    result.sum(priced => priced.billed.units) == billed_cents(records)
  }

  if not tariff.plans.has(plan) {
    fail problems.in_file(
      :plans,
      "there's no plan named {plan}, only {tariff.plans.keys().join(", ")}",
    )
  }

  reprice(records.on_plan(plan), tariff)
}

fn fees_in(month: Month, records: Records) -> List<Fee> {
  records.fees.filter(fee => month.has(fee.at))
}

fn Subject.order(self, month_start: Moment) -> (Moment, Int) {
  match self {
    :fee(_) => (month_start, 0)
    :addon(bought) => (bought.purchase.at, bought.purchase.line)
    :usage(piece) => (piece.first().at, piece.first().line)
  }
}

// Returns an item for each plan that was held or billed.
fn fee_items(stints: [Stint], fees: [Fee], rounding: CentRounding) -> List<Item> {
  claim if succeeds { result.all_distinct(item => item.topic()) }
  claim if succeeds {
    every item in result {
      item.subject is :fee(fee)
        and item.billed.units
          == fees.filter(line => line.plan == fee.plan).sum(line => line.billed.units)
    }
  }

  claim if succeeds {
    every line in fees { has_fee_for(result, line.plan) }
  }

  claim if succeeds {
    (every item in result {
      item.subject is :fee(fee) and fee.costs(item.repriced, stints, rounding)
    }) and every stint in stints { has_fee_for(result, stint.plan.name) }
  }

  claim if succeeds {
    result.sum(item => item.billed.units) == fees.sum(line => line.billed.units)
  }

  var items = List<Item>()
  plans = Set.of(stints.map(stint => stint.plan.name) + fees.map(fee => fee.plan))
  prove every line in fees { plans.has(line.plan) }
  spec var done = List<Text>()
  for plan in plans {
    invariant every name: Text { done.has(name) == (plans.has(name) and not _rest.has(name)) }
    invariant every item in items { item.subject is :fee(fee) and not _rest.has(fee.plan) }
    invariant items.all_distinct(item => item.topic())
    invariant every name in plans { _rest.has(name) or has_fee_for(items, name) }
    invariant items.sum(item => item.billed.units)
      == fees.sum(line => if done.has(line.plan) { line.billed.units } else { 0 })

    proof plan_adds_its_fees(fees, done, plan)
    spec done = done + [plan]
    held = stints.filter(stint => stint.plan.name == plan)
    lines = fees.filter(fee => fee.plan == plan)
    items.push(Item {
      subject: :fee(PlanFee { plan, stints: held, lines: lines.map(fee => fee.line) }),
      repriced: money.total(held.map(stint => stint.fee(rounding))),
      billed: money.total(lines.map(fee => fee.billed)),
    })
  }

  items
}

fn addon_items(addons: [Bought]) -> List<Item> {
  addons.map(bought => Item {
    subject: :addon(bought),
    repriced: bought.addon.price,
    billed: bought.billed,
  })
}

fn usage_items(usage: [Piece]) -> List<Item> {
  claim if succeeds {
    result.size == usage.size and every i, item in result { item.is_for(usage[i]) }
  }

  usage.map(piece => Item {
    subject: :usage(piece),
    repriced: piece.price(),
    billed: piece.whole.usage.billed_in(piece.month),
  })
}

fn with_totals(month: Month, take items: List<Item>, take ledger: Ledger) -> Repricing {
  proved require is_permutation(ledger.history, items.flat_map(item => item.splits()))
  proved require rating.is_in_time_order(ledger.history.map(split => split.demand.record))
  claim if succeeds {
    result.month == month and identical(result.items, items) and identical(result.ledger, ledger)
  }

  prove every i in 0..ledger.balances.size {
    allowances.given(i, ledger.history) == items.sum(item => allowances.given(i, item.splits()))
  } by {
    given_by_items(ledger.history, items, i)
  }

  repriced = money.total(items.map(item => item.repriced))
  billed = money.total(items.map(item => item.billed))
  Repricing { month, items, ledger, repriced, billed }
}
