// Compares the repricing with a slow model, which hands out allowances one unit at a time. The
// model has the tariff below written into it, and calls none of the program's code.
import ./problems { File }
import ./records { Records }
import ./repricing
import ./tariff { Tariff }

table tiny_tariff(file: File) -> Str {
  :settings   => "time_zone,kilobyte,cent_rounding\nUTC,1000,nearest"
  :plans      => "plan,monthly_fee\nsmall,3.10\nlarge,6.20"
  :addons     => "addon,price,days\nboost,2,\npass,1,1"
  :prefixes   => "prefix,destination\n12,far\n1,near\n123,near"
  :bands      => "band,days,from,to\nday,mon-sun,08:00,20:00\nnight,mon-sun,20:00,08:00"
  :rates      => rates
  :allowances => allowances
  :records    => ""
}

const rates = """
  plan,service,destination,band,price,minimum,step
  small,call,near,,0.60,10s,4s
  small,call,near,night,0.30,10s,4s
  small,call,far,,1.20,10s,4s
  small,data,,,3000,,10B
  large,call,near,,0.06,,
  large,call,far,,0.90,,
  large,data,,,1000,,7B
  """

const allowances = """
  product,allowance,service,amount,destinations,bands
  small,talk,call,40s,near,
  small,data,data,50B,,
  large,talk,call,62s,,
  large,nights,call,unlimited,near,night
  large,data,data,31B,,
  boost,data,data,25B,,
  pass,data,data,15B,,
  """

// There are few times, so that events often fall at the same one.
table When | day: Int | hour: Int {
  a        | 1        | 0
  b        | 10       | 6
  c        | 10       | 12
  d        | 11       | 6
  e        | 11       | 12
  f        | 21       | 12
}

fn When.hours(self) -> Int { (@day - 1) * 24 + @hour }
fn When.stamp(self) -> Text { "2026-03-{@day.zero_pad(2)} {@hour.zero_pad(2)}:00:00" }

table Number | digits: Str | is_near: Bool {
  short      | "19"        | true
  middle     | "129"       | false
  long       | "1239"      | true
}

type Session = x | y
type AddOn = boost | pass
type Few = Int where 0 <= it <= 40
type Action = call(Number, Few) | part(Session, Few) | buy(AddOn) | switch_plan
data Event { when: When, action: Action }

const month_hours = 31 * 24

// The event at index 0 is on this line of the file.
const first_line = 3

// The month starts on the small plan, and each of these times switches to the other one.
fn switches(events: [Event]) -> List<When> {
  When.all.filter(when => events.has(Event { when, action: :switch_plan }))
}

fn is_small(events: [Event], when: When) -> Bool {
  switches(events).count(switch => switch.hours() <= when.hours()) % 2 == 0
}

fn id_of(index: Int, action: Action) -> Text {
  if action is :part(session, _) { session.name } else { "e{index}" }
}

fn file_for(events: [Event]) -> Text {
  var text = "bill,ann,2026-03-01,2026-03-31\nplan,2026-01-01 00:00,small\n"
  for i, event in events {
    stamp = event.when.stamp()
    id = id_of(i, event.action)
    text.add(match event.action {
      :call(number, seconds) => "call,{stamp},{id},{number.digits},{seconds},0\n"
      :part(_, bytes) => "data,{stamp},{id},{i + 1},{bytes},0\n"
      :buy(addon) => "addon,{stamp},{id},{addon.name},0\n"
      :switch_plan =>
        "plan,{stamp},{if is_small(events, event.when) { "small" } else { "large" }}\n"
    })
  }

  text
}

type Kind = near_calls | any_calls | bytes
data Pot { kind: Kind, from: Int, until: Int, left: Int }

// Returns the limited allowances. The plans' come first, and then the add-ons' as they were bought.
fn pots_for(events: [Event]) -> List<Pot> {
  var pots = List<Pot>(), from = 0, small = true
  for until in switches(events).map(when => when.hours()) + [month_hours] {
    days = until / 24 - from / 24
    kind: Kind = if small { :near_calls } else { :any_calls }
    (seconds, bytes) = if small { (40, 50) } else { (62, 31) }
    pots.push(Pot { kind, from, until, left: (seconds * days + 30) / 31 })
    pots.push(Pot { kind: :bytes, from, until, left: (bytes * days + 30) / 31 })
    from = until
    small = not small
  }

  for i in in_time_order(events) {
    at = events[i].when.hours()
    if events[i].action == :buy(:boost) {
      pots.push(Pot { kind: :bytes, from: at, until: month_hours, left: 25 })
    }

    if events[i].action == :buy(:pass) {
      pots.push(Pot { kind: :bytes, from: at, until: at + 24, left: 15 })
    }
  }

  pots
}

fn in_time_order(events: [Event]) -> List<Int> {
  List.filled_by(events.size, i => i).sorted_by(i => events[i].when.hours())
}

fn billable(events: [Event], index: Int) -> Int {
  match events[index].action {
    :call(_, seconds) => {
      if seconds == 0 or not is_small(events, events[index].when) { return seconds }
      var rounded = 10
      while rounded < seconds { rounded += 4 }
      rounded
    }
    :part(session, bytes) => {
      parts =
        in_time_order(events).filter(i => events[i].action is :part(other, _) and other == session)
      if parts.last_where(i => used(events[i]) > 0) != index { return bytes }
      step = if is_small(events, events[parts[0]].when) { 10 } else { 7 }
      var extra = 0
      while (parts.sum(i => used(events[i])) + extra) % step != 0 { extra += 1 }
      bytes + extra
    }
    :buy(_) | :switch_plan => 0
  }
}

fn used(event: Event) -> Int {
  if event.action is :part(_, bytes) { bytes } else { 0 }
}

// The price of one second or byte, in tenths of a cent.
fn unit_price(action: Action, small: Bool, night: Bool) -> Int {
  :call(number, _) = action else return if small { 3 } else { 1 }
  if not number.is_near {
    return if small { 20 } else { 15 }
  }

  if not small { 1 } else if night { 5 } else { 10 }
}

fn Pot.suits(self, event: Event) -> Bool {
  fits = match event.action {
    :call(number, _) => @kind == :any_calls or (@kind == :near_calls and number.is_near)
    else => @kind == :bytes
  }

  fits and @left > 0 and @from <= event.when.hours() < @until
}

// `items` has the free units, charged units and cents of each call and session. `ran_out` has the
// line, and the unit of that line, at which each allowance ran out.
data Outcome {
  items: Map<Text, (Int, Int, Int)> = Map(),
  ran_out: List<(Int, Int)> = [],
  cents: Int = 0,
}

fn model(events: [Event]) -> Outcome {
  var pots = pots_for(events), outcome = Outcome {}
  for i in in_time_order(events) {
    event = events[i]
    if event.action is :buy(_) | :switch_plan { continue }
    small = is_small(events, event.when)
    night = event.when.hour < 8
    edit item = outcome.items.get_or_insert(id_of(i, event.action), (0, 0, 0))
    for unit in 1..=billable(events, i) {
      suitable = List.filled_by(pots.size, p => p).filter(p => pots[p].suits(event))
      if not small and night and event.action is :call(number, _) and number.is_near {
        item.0 += 1
      } else if suitable.min_by(p => (pots[p].until, p)) is some(p) {
        item.0 += 1
        pots[p].left -= 1
        if pots[p].left == 0 { outcome.ran_out.push((first_line + i, unit)) }
      } else {
        item.1 += 1
        item.2 += unit_price(event.action, small, night)
      }
    }
  }

  for _, edit item in outcome.items {
    item.2 = (item.2 + 5) / 10
    outcome.cents += item.2
  }

  outcome.cents += fixed_cents(events)
  outcome.ran_out.sort()
  outcome
}

fn fixed_cents(events: [Event]) -> Int {
  var cents = 200 * events.count(event => event.action == :buy(:boost))
  cents += 100 * events.count(event => event.action == :buy(:pass))
  for day in 1..=31 {
    cents += if switches(events).count(when => when.day <= day) % 2 == 0 { 10 } else { 20 }
  }

  cents
}

fn actual(events: [Event]) -> Outcome {
  tariff = Tariff.load(file => Text(tiny_tariff(file)))
  month = repricing.reprice(Records.parse(file_for(events), tariff.settings.zone), tariff)
  var outcome = Outcome { cents: month.repriced.units }
  for item in month.items {
    :usage(rated) = item.subject else continue
    free = rated.parts.sum(part => part.split.draws.sum(draw => draw.units))
    charged = rated.parts.sum(part => part.split.charged)
    outcome.items[rated.usage.first().id] = (free, charged, item.repriced.units)
  }

  outcome.ran_out = month.balances
    .filter_map(balance => balance.ran_out.map(out => (out.record.line, out.after)))
    .sorted()
  outcome
}

test "a month is priced as the model prices it" (events: List<Event>) {
  expect actual(events) == model(events)
}
