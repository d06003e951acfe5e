// A slow model of the pricing, which hands out allowances one unit at a time. It has the tariff of
// files.tests written into it, and imports none of the program's code.
import ./cases {
  Action, Case, Event, Plan, Session, Time, first_line, id_of, month_days, show_cents,
}

fn Case.plan_at(self, time: Time) -> Plan { @other_plan else @held_at(time) }

fn Case.plan_for(self, index: Int) -> Plan { @plan_at(@time_of(index)) }

// An unbroken time on one plan within a month, in hours from the start of the first month.
data Spell { plan: Plan, from: Int, until: Int, days: Int }

fn Case.spells(self, month: Int) -> List<Spell> {
  var spells = List<Spell>(), from = @calendar.start_of(month)
  switches = if @other_plan is none { @switches().filter(time => time.month == month) } else { [] }
  for until in switches + [@calendar.end_of(month)] {
    if from != until {
      spells.push(Spell {
        plan: @plan_at(from),
        from: from.elapsed,
        until: until.elapsed,
        days: until.day - from.day,
      })
    }

    from = until
  }

  spells
}

type Kind = near_calls | any_calls | near_day_messages | any_messages | bytes

// In a tie, pots are used in this order.
type Origin = rollover | share | purchase

// An add-on has one pot for as long as it lasts, so the model carries nothing over.
data Pot { name: Text, origin: Origin, kind: Kind, from: Int, until: Int, left: Int }

fn Pot.name_in(self, month_start: Int) -> Text {
  if @from < month_start { @name.replace(")", ", carried over)") } else { @name }
}

// Returns the plans' limited allowances for a month.
fn Case.plan_pots(self, month: Int) -> List<Pot> {
  var pots = List<Pot>()
  for spell in @spells(month) {
    sizes: List<(Text, Kind, Int)> = match spell.plan {
      :small => [("talk", :near_calls, 40), ("texts", :near_day_messages, 20), ("data", :bytes, 50)]
      :large => [("talk", :any_calls, 62), ("texts", :any_messages, 45), ("data", :bytes, 31)]
    }

    for (name, kind, size) in sizes {
      pots.push(Pot {
        name: "{spell.plan.name} {name}",
        origin: :share,
        kind,
        from: spell.from,
        until: spell.until,
        left: (size * (if spell.days == 0 { 1 } else { spell.days }) + month_days[month] - 1)
          / month_days[month],
      })
    }
  }

  pots
}

fn Case.rollover_pots(self, month: Int, earlier: [Pot]) -> List<Pot> {
  spell = @spells(month)[0]
  names: List<Text> = if spell.plan == :small {
    ["small talk", "small texts"]
  } else {
    ["large data"]
  }

  earlier.filter(pot => names.has(pot.name) and pot.until == spell.from).map(pot => Pot {
    ..pot,
    name: "{pot.name} (rolled over)",
    origin: :rollover,
    from: spell.from,
    until: spell.until,
  })
}

// Returns the most that could have rolled into the first month. The small plan was held before it.
fn Case.whole_rollover(self) -> List<Pot> {
  spell = @spells(0)[0]
  if spell.plan != :small { return [] }
  sizes: List<(Text, Kind, Int)> = [("talk", :near_calls, 40), ("texts", :near_day_messages, 20)]
  sizes.map(((name, kind, left)) => Pot {
    name: "small {name} (rolled over)",
    origin: :rollover,
    kind,
    from: spell.from,
    until: spell.until,
    left,
  })
}

// Returns the add-ons' allowances, as they were bought.
fn Case.addon_pots(self) -> List<Pot> {
  var pots = List<Pot>()
  for i in @in_time_order() {
    :buy(addon) = @events[i].action else continue
    time = @time_of(i)
    (size, end) = match addon {
      :boost => (25, @calendar.end_of(time.month).elapsed)
      :pass => (15, time.elapsed + 24)
      :season => (35, time.elapsed + 45 * 24)
    }

    pots.push(Pot {
      name: "{addon.name} data (e{i})",
      origin: :purchase,
      kind: :bytes,
      from: time.elapsed,
      until: end,
      left: size,
    })
  }

  pots
}

// Each step takes the earliest event that isn't waiting for another part of its session.
fn Case.in_time_order(self) -> List<Int> {
  var waiting = List.filled_by(@events.size, i => i).sorted_by(i => @time_of(i).elapsed)
  var done = List<Int>()
  while waiting.find_where(i => not waiting.any(other => @waits_for(i, other))) is some(at) {
    done.push(waiting.remove(at))
  }

  done
}

fn Case.waits_for(self, index: Int, other: Int) -> Bool {
  @time_of(index) == @time_of(other)
    and @events[index].action is :part(session, _, rank)
    and @events[other].action is :part(other_session, _, other_rank)
    and session == other_session
    and (other_rank, other) < (rank, index)
}

fn Case.billable(self, index: Int) -> Int {
  is_small = @plan_for(index) == :small
  match @events[index].action {
    :call(_, seconds) => {
      if seconds == 0 or not is_small { return seconds }
      var rounded = 10
      while rounded < seconds { rounded += 4 }
      rounded
    }
    :message(number, count) => if count == 1 and is_small and not number.is_near {
      2
    } else {
      count
    }
    :part(session, bytes, _) => {
      parts =
        @in_time_order().filter(i => @events[i].action is :part(other, _, _) and other == session)
      if parts.last_where(i => used(@events[i]) > 0) != index { return bytes }
      step = if @plan_for(parts[0]) == :small { 10 } else { 7 }
      var extra = 0
      while (parts.sum(i => used(@events[i])) + extra) % step != 0 { extra += 1 }
      bytes + extra
    }
    :buy(_) | :switch_plan | :fee(_) => 0
  }
}

fn used(event: Event) -> Int {
  if event.action is :part(_, bytes, _) { bytes } else { 0 }
}

// The price of a minute, a message or a MB, in tenths of a cent.
table price(action: Action, plan: Plan, is_night: Bool) -> Int {
  :call(:middle, _)    | :small | _     => 1200
  :call(_, _)          | :small | true  => 300
  :call(_, _)          | :small | false => 600
  :call(:middle, _)    | :large | _     => 900
  :call(_, _)          | :large | _     => 60
  :message(:middle, _) | :small | _     => 201
  :message(_, _)       | :small | _     => 115
  :message(:middle, _) | :large | _     => 100
  :message(_, _)       | :large | _     => 50
  _                    | :small | _     => 3_000_000
  _                    | :large | _     => 1_000_000
}

fn Case.units_per_price(self, action: Action) -> Int {
  match action {
    :call(_, _) => 60
    :part(_, _, _) => @kilobyte * @kilobyte
    else => 1
  }
}

fn Case.divide(self, amount: Int, divisor: Int) -> Int {
  rest = amount % divisor
  goes_up = match @rounding {
    :nearest => 2 * rest >= divisor
    :up => rest > 0
    :down => false
  }

  amount / divisor + if goes_up { 1 } else { 0 }
}

fn Pot.suits(self, action: Action, hours: Int, is_night: Bool) -> Bool {
  fits = match action {
    :call(number, _) => @kind == :any_calls or (@kind == :near_calls and number.is_near)
    :message(number, _) =>
      @kind == :any_messages or (@kind == :near_day_messages and number.is_near and not is_night)
    else => @kind == :bytes
  }

  fits and @left > 0 and @from <= hours < @until
}

// Units of the record on `line`. They're free from `allowance`, which then has `left`, or with no
// allowance they're charged.
pub data Share { line: Int, allowance: Text? = none, units: Int = 1, left: Int? = none }

// One item's units, and its cents.
pub data Priced { shares: List<Share> = [], repriced: Int = 0, billed: Int = 0 }

fn Priced.add_unit(edit self, take unit: Share) {
  if @shares.last() is some(last) and (last.line, last.allowance) == (unit.line, unit.allowance) {
    @shares[@shares.size - 1] = Share { ..unit, units: last.units + 1 }
  } else {
    @shares.push(unit)
  }
}

// One month. `items` are by their id, or for a fee by its plan. `passed_on` has the name and size
// of each allowance from the month before. `ran_out` has the line, and the unit of that line, at
// which each allowance ran out.
pub data Outcome {
  items: Map<Text, Priced> = Map(),
  passed_on: List<(Text, Int)> = [],
  ran_out: List<(Int, Int)> = [],
  repriced: Int = 0,
  billed: Int = 0,
}

pub fn model(case: Case) -> List<Outcome> { model_from(case, []) }

fn model_from(case: Case, rolled_in: [Pot]) -> List<Outcome> {
  var pots = case.addon_pots() + rolled_in, exact = Map<Text, Int>(), months = List<Outcome>()
  for month in 0..=case.last_month {
    pots.append(case.rollover_pots(month, pots) + case.plan_pots(month))
    months.push(model_month(case, months, edit pots, edit exact))
  }

  months
}

// `exact` has what each id has been charged so far, before any rounding.
fn model_month(
  case: Case,
  earlier: [Outcome],
  edit pots: List<Pot>,
  edit exact: Map<Text, Int>,
) -> Outcome {
  month = earlier.size
  start = case.calendar.start_of(month).elapsed
  var outcome = Outcome {}
  outcome.passed_on = pots
    .filter(
      pot => pot.left > 0 and start < pot.until and (pot.from < start or pot.origin == :rollover)
    )
    .map(pot => (pot.name_in(start), pot.left))
    .sorted()
  for i in case.in_time_order() {
    event = case.events[i]
    if event.action == :switch_plan or case.time_of(i).month != month { continue }
    id = id_of(i, event.action)
    line = first_line + i
    plan = case.plan_for(i)
    time = case.time_of(i)
    is_night = not (8 <= time.hour < 20)
    edit item = outcome.items.get_or_insert(id, Priced {})
    edit owed = exact.get_or_insert(id, 0)
    for unit in 1..=case.billable(i) {
      suitable = List
        .filled_by(pots.size, p => p)
        .filter(p => pots[p].suits(event.action, time.elapsed, is_night))
      if plan == :large and is_night and event.action is :call(number, _) and number.is_near {
        item.add_unit(Share { line, allowance: "large nights" })
      } else if suitable.min_by(p => (pots[p].until, Int(pots[p].origin), p)) is some(p) {
        pots[p].left -= 1
        item.add_unit(Share { line, allowance: pots[p].name_in(start), left: pots[p].left })
        if pots[p].left == 0 { outcome.ran_out.push((line, unit)) }
      } else {
        item.add_unit(Share { line })
        owed += price(event.action, plan, is_night)
      }
    }

    item.billed += event.billed + (event.billed_again else 0)
    item.repriced = match event.action {
      :buy(:boost) => 200
      :buy(:pass) => 100
      :buy(:season) => 500
      :fee(_) => 0
      else => case.divide(owed, 10 * case.units_per_price(event.action))
        - earlier.sum(before => before.items.get(id)?.repriced else 0)
    }
  }

  for spell in case.spells(month) {
    fee = if spell.plan == :small { 300 } else { 700 }
    outcome.items.get_or_insert(spell.plan.name, Priced {}).repriced += case.divide(
      fee * spell.days,
      month_days[month],
    )
  }

  outcome.repriced = outcome.items.values().sum(item => item.repriced)
  outcome.billed = outcome.items.values().sum(item => item.billed)
  outcome.ran_out.sort()
  outcome
}

// Says that the month has a part of a session that skips one.
pub fn skips_a_part(case: Case, month: Int) -> Bool {
  Session.all.any(session => {
    numbers = case.parts_of(session).map(i => case.part_number(i))
    numbers.any(number => number > 1 and not numbers.has(number - 1))
      and case.parts_of(session).any(i => case.time_of(i).month == month)
  })
}

// Returns the month's warnings, apart from those for missing parts.
pub fn warnings_in(case: Case, month: Int) -> List<Text> {
  var warnings = List<Text>()
  saving = model(case)[month].repriced - model_from(case, case.whole_rollover())[month].repriced
  if saving > 0 {
    cause = "rollover from before the file's first month"
    warnings.push("WARNING: {cause} could make this month up to {show_cents(saving)} cheaper.")
  }

  for i in case.in_time_order() {
    :call(number, seconds) = case.events[i].action else continue
    if seconds == 0 or case.time_of(i).month != month { continue }
    for first in 0..i {
      if (case.events[first].action, case.time_of(first))
          != (case.events[i].action, case.time_of(i)) {
        continue
      }

      call = "call e{i} to {case.written(number, case.events[i].way)} (line {first_line + i})"
      warnings.push("WARNING: {call} may repeat call e{first} (line {first_line + first}).")
      break
    }
  }

  warnings
}

pub fn has_a_warning(case: Case, month: Int) -> Bool {
  skips_a_part(case, month) or not warnings_in(case, month).is_empty()
}
