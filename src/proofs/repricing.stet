// Why what's known of the add-ons and the sessions carries over to their items, in any order.
part of repricing

proof fn plan_adds_its_fees(fees: [Fee], done: [Text], plan: Text) {
  require not done.has(plan)
  claim fees.sum(line => if (done + [plan]).has(line.plan) { line.billed.units } else { 0 })
    == fees.sum(line => if done.has(line.plan) { line.billed.units } else { 0 })
      + fees.filter(line => line.plan == plan).sum(line => line.billed.units)
}

proof fn addon_items_match(items: [Item], addons: [Bought], records: Records) {
  require items.size == addons.size
  require every i, bought in addons {
    items[i].subject is :addon(other) and identical(other, bought)
  }

  claim if addons.all_distinct(bought => bought.purchase.id) {
    items.all_distinct(item => item.topic())
  }

  claim every line in records.purchases {
    if any bought in addons { bought.includes(line) } {
      any item in items { item.subject is :addon(bought) and bought.includes(line) }
    }
  }

  claim items.flat_map(item => item.splits()).is_empty()
}

spec fn Item.is_for(self, piece: Piece) -> Bool {
  @subject is :usage(own)
    and identical(own, piece)
    and @repriced.units == piece.so_far.units - piece.earlier.units
    and @billed.units == sessions.cents_in(piece.month, piece.whole.usage.lines())
}

proof fn usage_items_match(items: [Item], usage: [Piece], records: Records) {
  require items.size == usage.size, every i, item in items { item.is_for(usage[i]) }
  require sessions.are_distinct(usage.map(piece => piece.whole.usage))

  claim items.all_distinct(item => item.topic())
  claim items.sum(item => item.billed.units)
    == usage.sum(piece => sessions.cents_in(piece.month, piece.whole.usage.lines()))
  claim every line in records.usage {
    if any piece in usage { piece.whole.usage.includes(line) } {
      any item in items {
        item.subject is :usage(piece) and piece.whole.usage.includes(line)
      }
    }
  }

  claim (any item in items { item.skips_a_part() })
    == any piece in usage { piece.whole.usage.skips_a_part() }
  claim every session: Record {
    items.sum(item => item.price_of(session)) == pieces.price_of(session, usage)
  }

  claim identical(items.flat_map(item => item.splits()), usage.flat_map(piece => piece.splits()))

  prove every i, piece in usage {
    identical(usage.map(each => each.whole.usage)[i], piece.whole.usage) and items[i].is_for(piece)
  }

  flat_map_same(items, item => item.splits(), usage, piece => piece.splits())
}

proof fn count_by_items(items: [Item], split: Split) {
  claim items.flat_map(item => item.splits()).count_of(split)
    == items.sum(item => item.splits().count_of(split))
}

proof fn reordering_keeps_splits(a: [Item], b: [Item]) {
  require is_permutation(a, b)
  claim is_permutation(a.flat_map(item => item.splits()), b.flat_map(item => item.splits()))

  // Each count is a sum over the items, and a sum doesn't depend on their order.
  prove every split in a.flat_map(item => item.splits()) + b.flat_map(item => item.splits()) {
    a.flat_map(item => item.splits()).count_of(split)
      == b.flat_map(item => item.splits()).count_of(split)
  } by {
    count_by_items(a, split)
  }
}

proof fn sum_by_items(items: [Item], balance: Int) {
  claim allowances.given(balance, items.flat_map(item => item.splits()))
    == items.sum(item => allowances.given(balance, item.splits()))
}

proof fn given_by_items(history: [Split], items: [Item], balance: Int) {
  require is_permutation(history, items.flat_map(item => item.splits()))
  claim allowances.given(balance, history)
    == items.sum(item => allowances.given(balance, item.splits()))

  sum_by_items(items, balance)
}

// Says that the month's usage items are for these pieces, at their prices.
spec fn Repricing.has_pieces(self, usage: [Piece]) -> Bool {
  opaque
  (every item in @items {
    if item.subject is :usage(piece) { usage.has(piece) }
  }) and every session: Record { @price_of(session) == pieces.price_of(session, usage) }
}

proof fn reordering_keeps_lines(priced: Repricing, items: [Item], records: Records) {
  require is_permutation(priced.items, items)
  require has_every_line(items, records, priced.month), items.all_distinct(item => item.topic())
  require every item in items { item.comes_from(records, priced.month) }
  require items.sum(item => item.billed.units) == cents_in(priced.month, records)
  claim priced.accounts_for(records)
}

// This is `is_priced_by`, apart from the rates that a call or a session was given.
spec fn Item.has_its_price(self, stints: [Stint], usage: [Piece], tariff: Tariff) -> Bool {
  if @subject is :usage(piece) {
    usage.has(piece)
      and piece.is_costed(tariff.settings)
      and @repriced.units == piece.so_far.units - piece.earlier.units
  } else {
    @is_priced_by(stints, [], tariff)
  }
}

proof fn reordering_keeps_prices(
  priced: Repricing,
  items: [Item],
  stints: [Stint],
  usage: [Piece],
  tariff: Tariff,
) {
  require is_permutation(priced.items, items)
  require every item in items { item.has_its_price(stints, usage, tariff) }
  require every stint in stints { has_fee_for(items, stint.plan.name) }
  require every session: Record {
    items.sum(item => item.price_of(session)) == pieces.price_of(session, usage)
  }

  claim priced.has_pieces(usage)
  claim every all_stints: List<Stint> {
    if every piece in usage { piece.whole.is_priced_by(all_stints, tariff) } {
      priced.is_priced_by(stints, all_stints, tariff)
    }
  }
}

proof fn session_costs_its_prices(
  one: Rated,
  months: [Repricing],
  usage: [List<Piece>],
  rated: [Rated],
  calendar: Calendar,
  settings: Settings,
) {
  require months.size == usage.size, usage.size == calendar.months.size
  require every i, priced in months { priced.has_pieces(usage[i]) }
  require every i, month in calendar.months { pieces.are_pieces(usage[i], rated, month, settings) }
  require sessions.are_distinct(rated.map(each => each.usage)), rated.has(one)
  require every record in one.usage.parts { calendar.has(record.at) }
  claim one.costs(months.sum(each => each.price_of(one.usage.parts[0])), settings)

  pieces.prices_add_up(one, usage, rated, calendar, settings)
  prove every i, priced in months {
    priced.price_of(one.usage.parts[0]) == pieces.price_of(one.usage.parts[0], usage[i])
  }

  prove months.sum(each => each.price_of(one.usage.parts[0]))
    == usage.sum(found => pieces.price_of(one.usage.parts[0], found))
}

proof fn sessions_cost_their_prices(
  months: [Repricing],
  usage: [List<Piece>],
  rated: [Rated],
  calendar: Calendar,
  settings: Settings,
) {
  require months.size == usage.size, usage.size == calendar.months.size
  require every i, priced in months { priced.has_pieces(usage[i]) }
  require every i, month in calendar.months { pieces.are_pieces(usage[i], rated, month, settings) }
  require sessions.are_distinct(rated.map(one => one.usage))
  require every one in rated {
    every record in one.usage.parts { calendar.has(record.at) }
  }

  claim every priced in months {
    every item in priced.items {
      if item.subject is :usage(piece) {
        piece.whole.costs(months.sum(each => each.price_of(piece.whole.usage.parts[0])), settings)
      }
    }
  }

  prove every one in rated {
    one.costs(months.sum(each => each.price_of(one.usage.parts[0])), settings)
  } by {
    session_costs_its_prices(one, months, usage, rated, calendar, settings)
  }

  prove every i, priced in months {
    every item in priced.items {
      if item.subject is :usage(piece) { rated.has(piece.whole.value) }
    }
  } by {
    pieces.pieces_have_the_splits(usage[i], rated, calendar.months[i], settings)
  }
}

spec fn cents_before(at: Moment, records: Records) -> Int {
  records.fees.sum(line => if line.at < at { line.billed.units } else { 0 })
    + records.purchases.sum(line => if line.at < at { line.billed.units } else { 0 })
    + records.usage.sum(line => if line.at < at { line.billed.units } else { 0 })
}

proof fn month_adds_its_lines(month: Month, records: Records) {
  claim cents_before(month.end, records)
    == cents_before(month.start, records) + cents_in(month, records)
}

proof fn months_add_their_lines(count: Int, records: Records) {
  require 1 <= count <= records.calendar.months.size
  claim records.calendar.months[..count].sum(month => cents_in(month, records))
    == cents_before(records.calendar.months[count - 1].end, records)

  month_adds_its_lines(records.calendar.months[count - 1], records)
  if count > 1 { months_add_their_lines(count - 1, records) }
}

proof fn months_have_every_line(months: [Repricing], records: Records) {
  require months.size == records.calendar.months.size
  require every i, priced in months {
    priced.month == records.calendar.months[i] and priced.accounts_for(records)
  }

  claim months.sum(priced => priced.billed.units) == billed_cents(records)

  prove every i, priced in months {
    priced.billed.units == cents_in(records.calendar.months[i], records)
  }

  prove months.sum(priced => priced.billed.units)
    == records.calendar.months.sum(month => cents_in(month, records))

  months_add_their_lines(months.size, records)
  prove cents_before(records.calendar.last().end, records) == billed_cents(records)
}

proof fn months_make_no_units(
  months: [Repricing],
  held: [List<Stint>],
  addons: List<Bought>,
  count: Int,
  allowance: Allowance,
) {
  require 1 <= count <= months.size, held.size == months.size
  require every i, priced in months {
    carryover.opens(
      priced.ledger,
      priced.month,
      held[i],
      subscription.bought_in(priced.month, addons),
      months.get(i - 1)?.ledger,
      [],
    )
  }

  claim months[..count].sum(priced => priced.ledger.used_of(allowance))
      + months[count - 1].ledger.left_of(allowance)
    <= months[..count].sum(priced => priced.ledger.new_units_of(allowance))

  if count > 1 {
    months_make_no_units(months, held, addons, count - 1, allowance)
  }

  last = months[count - 1]
  carryover.month_makes_no_units(
    last.ledger,
    last.month,
    held[count - 1],
    subscription.bought_in(last.month, addons),
    months.get(count - 2)?.ledger,
    allowance,
  )
}
