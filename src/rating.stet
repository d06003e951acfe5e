// Prices calls, messages and sessions against the subscriber's plans and allowances.
part proofs/rating

import ./allowances { Demand, Ledger, Split }
import ./calendar { Calendar, Month }
import ./carryover
import ./grants { Grant }
import ./money { Amount, Portion, Price }
import ./prefixes { Match }
import ./problems
import ./records { Record }
import ./rounding { Rounding }
import ./sessions { Usage }
import ./subscription { Bought, Stint }
import ./tariff { Rate, Settings, Tariff }

// One record of a call or a session, with the plan and the price that were in force at its start.
pub data Part { plan: Text, price: Price, split: Split }

// A whole call, message or session. Data has no `matched` prefix.
pub type Rated {
  pub readonly usage: Usage,
  pub readonly matched: Match?,
  pub readonly rounding: Rounding,
  pub readonly parts: List<Part>,
}
  // Over all its records, the billable units are what was used, rounded up once.
  claim @rounding.gives(@usage.used, @parts.sum(part => part.split.demand.billable))
  claim @parts.size == @usage.parts.size
  claim every i, part in @parts { part.split.demand.record == @usage.parts[i] }
  // No usage moves to another part, where an add-on that was bought in between could cover it.
  claim every part in @parts {
    demand = part.split.demand
    demand.billable >= demand.record.used and (demand.record.used > 0 or demand.billable == 0)
  }

  // The rounding goes to the last part that used anything.
  claim every j, later in @usage.parts {
    every i in 0..j {
      later.used == 0 or @parts[i].split.demand.billable == @usage.parts[i].used
    }
  }

pub fn Rated.billable(self) -> Int { @parts.sum(part => part.split.demand.billable) }

pub fn Rated.has_part_in(self, month: Month) -> Bool {
  @usage.parts.any(record => month.has(record.at))
}

// Returns the charge for the parts that began before this time.
pub fn Rated.cost_before(self, at: Moment, settings: Settings) -> Amount {
  claim if succeeds { @costs_before(at, result.units, settings) }

  portions = @parts.filter_map(part => if part.split.demand.record.at < at {
    Portion { units: part.split.charged, price: part.price }
  } else {
    none
  })

  per = @usage.first().service.units_per_price(settings.kilobyte)
  money.cost(portions, per, settings.cent_rounding)
}

// Says that `cents` is all the charged units at their prices, rounded once as the tariff says.
pub spec fn Rated.costs(self, cents: Int, settings: Settings) -> Bool {
  @rounds_to(@parts.sum(part => part.charge()), cents, settings)
}

pub spec fn Rated.costs_before(self, at: Moment, cents: Int, settings: Settings) -> Bool {
  @rounds_to(@charge_before(at), cents, settings)
}

pub spec fn Rated.charge_before(self, at: Moment) -> Int {
  @parts.sum(part => if part.split.demand.record.at < at { part.charge() } else { 0 })
}

spec fn Part.charge(self) -> Int { @split.charged * @price.units }

// A price is in millionths, and is for a minute, a message or a MB.
spec fn Rated.rounds_to(self, exact: Int, cents: Int, settings: Settings) -> Bool {
  per = match @usage.parts[0].service {
    :call => 60
    :message => 1
    :data => settings.kilobyte * settings.kilobyte
  }

  settings.cent_rounding.gives(exact, per * 10_000, cents)
}

// Says that the full number's longest prefix gave the destination, and that each part has the
// table's price for that destination. The first part's row also gives the minimum and the step.
pub spec fn Rated.is_priced_by(self, stints: [Stint], tariff: Tariff) -> Bool {
  (if @usage.parts[0].number is some(number) {
    @matched is some(found) and prefixes.is_longest(tariff.prefixes, number.full, found)
  } else {
    @matched is none
  })
    and every i, part in @parts {
      demand = part.split.demand
      rate = tariff.rate(part.plan, demand.record.service, demand.destination, demand.band)
      demand.destination == @matched?.destination
        and part.is_as_of_its_start(stints, tariff)
        and rate?.price == part.price
        and (i > 0 or rate?.rounding == @rounding)
    }
}

// Says that the part has the plan that was held when it began, and the band of that local time.
spec fn Part.is_as_of_its_start(self, stints: [Stint], tariff: Tariff) -> Bool {
  at = @split.demand.record.at
  @split.demand.band == tariff.bands.at(tariff.settings.zone.to_local(at)) and any stint in stints {
    stint.from <= at and stint.until.is_after(at) and stint.plan.name == @plan
  }
}

// However its number is written, a call or a message on one plan has the same price, and asks the
// same of the allowances. So if as many of its units are charged, it costs the same.
pub proof fn spelling_changes_no_price(a: Rated, b: Rated, stints: [Stint], tariff: Tariff) {
  require a.parts.size == 1, b.parts.size == 1, a.usage.parts[0].is_respelling_of(b.usage.parts[0])
  require a.is_priced_by(stints, tariff), b.is_priced_by(stints, tariff)
  require a.parts[0].plan == b.parts[0].plan
  claim a.matched == b.matched and a.parts[0].price == b.parts[0].price
  claim a.parts[0].split.demand.is_respelling_of(b.parts[0].split.demand)
  claim if a.parts[0].split.charged == b.parts[0].split.charged {
    every cents: Int {
      every others: Int {
        if a.costs(cents, tariff.settings) and b.costs(others, tariff.settings) { cents == others }
      }
    }
  }
}

pub spec fn Rated.splits(self) -> [Split] { @parts.map(part => part.split) }

pub spec fn Rated.splits_in(self, month: Month) -> [Split] {
  @splits().filter(split => month.has(split.demand.record.at))
}

// Of records with the same time, a session's parts are in their own order. Otherwise a record comes
// after one that's further down the file only if it had to wait for an earlier part.
pub spec fn is_in_time_order(records: [Record]) -> Bool {
  every j, later in records {
    every earlier in records[..j] { may_follow(later, earlier, records) }
  }
}

spec fn may_follow(later: Record, earlier: Record, records: [Record]) -> Bool {
  if earlier.at != later.at { return earlier.at < later.at }
  if sessions.is_same_session(earlier, later) { return earlier.part <= later.part }
  waits_until(later, earlier.line, records)
}

// Says that the record, or an earlier part of its session with its time, is at or past this line.
spec fn waits_until(record: Record, line: Int, records: [Record]) -> Bool {
  any awaited in records {
    sessions.is_same_session(awaited, record)
      and awaited.at == record.at
      and awaited.part <= record.part
      and line <= awaited.line
  }
}

// Returns one Rated for each Usage, with all of it charged. The stints are in order.
pub fn rate_all(usages: [Usage], stints: [Stint], tariff: Tariff) -> List<Rated> {
  claim if succeeds {
    result.size == usages.size
      and every i, one in result { one.usage == usages[i] and one.is_priced_by(stints, tariff) }
  }

  var rated = List<Rated>()
  for usage in usages { rated.push(rate_as_charged(usage, stints, tariff)) }
  rated
}

// Takes what's free from each month's allowances, and returns a ledger for each month. `held` has
// each month's stints, and the first month also gets `rolled_in`.
pub fn cover_all(
  edit rated: List<Rated>,
  calendar: Calendar,
  held: [List<Stint>],
  addons: [Bought],
  rolled_in: [Grant],
) -> List<Ledger> {
  proved require sessions.are_distinct(rated.map(one => one.usage))
  proved require every one in rated {
    every record in one.usage.parts { calendar.has(record.at) }
  }

  claim are_rated_alike(rated, old rated)
  claim result.size == calendar.months.size

  // Each record is put to its own month's allowances once, and in order of time.
  claim every i, month in calendar.months { has_covered(result[i], month, rated) }
  claim every i, month in calendar.months {
    carryover.opens(
      result[i],
      month,
      held[i],
      subscription.bought_in(month, addons),
      result.get(i - 1),
      rolled_in,
    )
  }

  spec uncovered = rated
  in_turn = parts_by_time(rated)
  prove every place in in_turn { calendar.has(uncovered[place.0].usage.parts[place.1].at) }
  by_month = in_turn.group_by(((item, part)) => calendar.place_of(rated[item].usage.parts[part].at))
  var ledgers = List<Ledger>()
  for i, month in calendar.months {
    invariant ledgers.size == i and are_rated_alike(rated, uncovered)
    invariant every j, done in ledgers {
      has_been_to(done, places_during(calendar.months[j], in_turn, uncovered), rated)
    }

    invariant every j, done in ledgers {
      carryover.opens(
        done,
        calendar.months[j],
        held[j],
        subscription.bought_in(calendar.months[j], addons),
        ledgers.get(j - 1),
        rolled_in,
      )
    }

    passed_on = if i == 0 {
      copy rolled_in
    } else {
      carryover.pass_on(ledgers[i - 1], month, held[i][0])
    }

    var ledger = Ledger(held[i], subscription.bought_in(month, addons), passed_on)
    places = by_month.get(i) else []
    prove identical(places, places_during(month, in_turn, uncovered)) by {
      filter_same(
        in_turn,
        place => calendar.place_of(uncovered[place.0].usage.parts[place.1].at) == i,
        place => month.has(uncovered[place.0].usage.parts[place.1].at),
      )
    }

    spec before = rated
    cover_places(edit rated, places, edit ledger)
    prove every j, done in ledgers {
      has_been_to(done, places_during(calendar.months[j], in_turn, uncovered), rated)
    } by {
      other_months_stay(done, calendar.months[j], month, in_turn, uncovered, before, rated)
    }

    prove carryover.opens(
      ledger,
      month,
      held[i],
      subscription.bought_in(month, addons),
      ledgers.get(i - 1),
      rolled_in,
    )
    ledgers.push(ledger)
  }

  prove every i, month in calendar.months { has_covered(ledgers[i], month, rated) } by {
    month_is_covered(ledgers[i], month, in_turn, uncovered, rated)
  }

  ledgers
}

pub spec fn has_covered(ledger: Ledger, month: Month, rated: [Rated]) -> Bool {
  opaque
  is_permutation(ledger.history, rated.flat_map(one => one.splits_in(month)))
    and is_in_time_order(ledger.history.map(split => split.demand.record))
}

// Says that they're the same sessions at the same rates, whatever is free.
pub spec fn are_rated_alike(now: [Rated], before: [Rated]) -> Bool {
  now.size == before.size and every i, one in now {
    one.usage == before[i].usage and every tariff: Tariff {
      every stints: List<Stint> {
        if before[i].is_priced_by(stints, tariff) { one.is_priced_by(stints, tariff) }
      }
    }
  }
}

fn cover_places(edit rated: List<Rated>, places: [(Int, Int)], edit ledger: Ledger) {
  proved require ledger.history.is_empty() and places.all_distinct(place => place)
  claim are_rated_alike(rated, old rated) and differ_only_at(places, rated, old rated)
  claim has_been_to(ledger, places, rated)
  claim ledger.grants() == (old ledger).grants() and ledger.passed_on == old ledger.passed_on

  for turn, (item, part) in places {
    invariant are_rated_alike(rated, old rated) and differ_only_at(places, rated, old rated)
    invariant ledger.history.size == turn and every done in 0..turn {
      is_place(places[done], rated)
        and identical(ledger.history[done], split_at(rated, places[done]))
    }

    rated[item].cover_part(part, edit ledger)
  }
}

// Sessions overlap, so allowances go to records in order of time, and not to one session at a time.
fn parts_by_time(rated: [Rated]) -> List<(Int, Int)> {
  proved require sessions.are_distinct(rated.map(one => one.usage))
  claim is_permutation(result, all_places(sizes_of(rated), rated.size))
  claim result.all_distinct(place => place)
  claim every (item, part) in result {
    0 <= item < rated.size and 0 <= part < rated[item].parts.size
  }

  claim is_in_time_order(result.map(place => split_at(rated, place).demand.record))

  var places = List<(Int, Int)>()
  for item, one in rated {
    invariant identical(places, all_places(sizes_of(rated), item))

    for part in 0..one.parts.size {
      invariant identical(places, all_places(sizes_of(rated), item) + places_in(item, part))

      places.push((item, part))
    }
  }

  turns = rated.map(one => one.usage.turns())
  places.sort_by(((item, part)) => {
    record = rated[item].usage.parts[part]
    (record.at, turns[item][part], record.part)
  })

  spec records = places.map(place => split_at(rated, place).demand.record)
  prove every i, place in places { waits_until(records[i], turns[place.0][place.1], records) } by {
    turn_is_awaited(rated, places, turns[place.0], place)
  }

  places
}

fn Rated.cover_part(edit self, index: Int, edit ledger: Ledger) {
  claim @usage == old @usage
  claim ledger.history == old ledger.history + [@parts[index].split]
  claim ledger.grants() == (old ledger).grants() and ledger.passed_on == old ledger.passed_on
  claim every i, part in @parts { i == index or identical(part, (old @parts)[i]) }
  claim every tariff: Tariff {
    every stints: List<Stint> {
      if (old self).is_priced_by(stints, tariff) { @is_priced_by(stints, tariff) }
    }
  }

  @parts[index].split = ledger.cover(@parts[index].split.demand)
}

// Finds the price of each part, before any allowance is used.
fn rate_as_charged(usage: Usage, stints: [Stint], tariff: Tariff) -> Rated {
  claim if succeeds {
    result.usage == usage and result.is_priced_by(stints, tariff)
  }

  matched = match_number(usage.first(), tariff)
  destination = matched?.destination

  // A session is rounded by the rule that it began under, even if its plan or band then changes.
  rounding = terms_for(usage.first(), destination, stints, tariff).rate.rounding
  billable = rounding.bill_parts(usage.parts.map(record => record.used))

  var parts = List<Part>()
  for i, record in usage.parts {
    terms = terms_for(record, destination, stints, tariff)
    demand = Demand { record, destination, band: terms.band, billable: billable[i] }
    parts.push(Part { plan: terms.plan, price: terms.rate.price, split: Split.all_charged(demand) })
  }

  Rated { usage, matched, rounding, parts }
}

fn match_number(record: Record, tariff: Tariff) -> Match? {
  number = try record.number
  prefixes.longest_match(tariff.prefixes, number.full)
    else fail problems.in_records(record.line, "no prefix in prefixes.csv matches {number.written}")
}

data Terms { plan: Text, band: Text, rate: Rate }

fn terms_for(record: Record, destination: Text?, stints: [Stint], tariff: Tariff) -> Terms {
  place = stints.partition_point(held => not held.until.is_after(record.at))
  if not (stints.get(place) is some(held)
      and held.from <= record.at
      and held.until.is_after(record.at)) {
    fail problems.in_records(record.line, "{record.name()} is from before the first plan began")
  }

  plan = stints[place].plan.name
  band = tariff.bands.at(tariff.settings.zone.to_local(record.at))
  rate = tariff.rate(plan, record.service, destination, band) else {
    wanted = "{plan},{record.service.name},{destination else ""},{band}"
    fail problems.in_records(record.line, "rates.csv has no row for {wanted}")
  }

  Terms { plan, band, rate }
}
