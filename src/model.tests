// Compares the repricing with a slow model, which hands out allowances one unit at a time. The
// model has the tariff below written into it, and calls none of the program's code.
import ./allowances { Split }
import ./grants { Carried, Grant }
import ./money { CentRounding }
import ./problems { File }
import ./records { Records }
import ./repricing { Repricing }
import ./tariff { Tariff }
import ./units { Kilobyte }

table tiny_tariff(file: File) -> Str {
  :settings   => "time_zone,kilobyte,cent_rounding"
  :plans      => "plan,monthly_fee\nsmall,3\nlarge,7"
  :addons     => "addon,price,days\nboost,2,\npass,1,1\nseason,5,45"
  :prefixes   => "prefix,destination"
  :bands      => "band,days,from,to\nday,mon-sun,08:00,20:00\nnight,mon-sun,20:00,08:00"
  :rates      => rate_rows
  :allowances => allowance_rows
  :records    => ""
}

// Each prefix is without what the country's numbers start with.
const prefix_rows: [(Str, Str); 3] = [("12", "far"), ("1", "near"), ("123", "near")]

const rate_rows = """
  plan,service,destination,band,price,minimum,step
  small,call,near,,0.60,10s,4s
  small,call,near,night,0.30,10s,4s
  small,call,far,,1.20,10s,4s
  small,message,near,,0.115,,
  small,message,far,,0.201,2,
  small,data,,,3000,,10B
  large,call,near,,0.06,,
  large,call,far,,0.90,,
  large,message,near,,0.05,,
  large,message,far,,0.10,,
  large,data,,,1000,,7B
  """

const allowance_rows = """
  product,allowance,service,amount,destinations,bands,rollover
  small,talk,call,40s,near,,yes
  small,texts,message,20,near,day,yes
  small,data,data,50B,,,
  large,talk,call,62s,,,
  large,nights,call,unlimited,near,night,
  large,texts,message,45,,,
  large,data,data,31B,,,yes
  boost,data,data,25B,,,
  pass,data,data,15B,,,
  season,data,data,35B,,,
  """

// `before` and `after` are the clocks' offsets in hours, around their change early on the 29th of
// the first month.
pub table Calendar | zone: Str       | year: Int | first_month: Int | before: Int | after: Int {
  steady           | "UTC"           | 2026      | 3                | 0           | 0
  spring           | "Europe/London" | 2026      | 3                | 0           | 1
  autumn           | "Europe/London" | 2028      | 10               | 1           | 0
}

// A file has up to three months, which are counted from 0.
pub type Place = Int where 0 <= it <= 2

const month_days: List<Int> = [31, 30, 31]

// There are few times, so that events often fall at the same one. Each is a day and an hour, and
// `late` is for the months in which the clocks change.
pub table When | early: (Int, Int) | late: (Int, Int) {
  a            | (1, 0)            | (1, 0)
  b            | (10, 6)           | (28, 8)
  c            | (10, 12)          | (29, 7)
  d            | (11, 6)           | (29, 8)
  e            | (11, 12)          | (30, 0)
  f            | (21, 12)          | (31, 23)
}

// A time on the carrier's clock. `elapsed` is the hours that have really passed since the first
// month began.
data Time { month: Int, day: Int, hour: Int, offset: Int, elapsed: Int }

fn Calendar.at(self, month: Int, day: Int, hour: Int) -> Time {
  offset = if (month, day, hour) > (0, 29, 2) { @after } else { @before }
  days = month_days[..month].sum() + day - 1
  Time { month, day, hour, offset, elapsed: days * 24 + hour - offset + @before }
}

fn Calendar.start_of(self, month: Int) -> Time { @at(month, 1, 0) }

fn Calendar.end_of(self, month: Int) -> Time { @at(month, month_days[month] + 1, 0) }

fn Calendar.time(self, month: Int, when: When) -> Time {
  (day, hour) = if self == :steady { when.early } else { when.late }
  @at(month, min(day, month_days[month]), hour)
}

pub fn Calendar.date(self, month: Int, day: Int) -> Text {
  "{@year}-{(@first_month + month).zero_pad(2)}-{day.zero_pad(2)}"
}

pub table Number | digits: Str | is_near: Bool {
  short          | "19"        | true
  middle         | "129"       | false
  long           | "1239"      | true
}

// The model prices a Number without looking at its country, or the way that it or a prefix is
// written.
pub type Way = in_full | international | national

// An `unset` country's settings have none of the three columns, so there's one way to write a
// number.
pub table Country | code: Str | national: Str | international: Str {
  unset           | ""        | ""            | ""
  uk              | "44"      | "0"           | "00"
  australia       | "61"      | "0"           | "0011"
  us              | "1"       | "1"           | "011"
}

// Returns what's written before a Number's digits.
fn Country.start(self, way: Way) -> Text {
  if self == :unset { return "" }
  match way {
    :in_full => "+{@code}"
    :international => "{@international}{@code}"
    :national => @national
  }
}

pub type Plan = small | large
pub type Session = x | y
pub type AddOn = boost | pass | season
pub type Few = Int where 0 <= it <= 40

// A session's parts are numbered by their rank and then their line, so they come in any order.
pub type Rank = Int where 0 <= it <= 2

// Each session's numbers are spread far apart, or else count up from 1, perhaps leaving one out.
pub type Numbering = spread | counted | skipping(Skipped)
pub type Skipped = Int where 1 <= it <= 4

pub type Action =
  | call(Number, Few)
  | message(Number, Few)
  | part(Session, Few, Rank)
  | buy(AddOn)
  | switch_plan
  | fee(Plan)

// `billed` is in cents. With `billed_again`, the line is repeated at the end of the file, where its
// time has an offset and its number is written in `way_again`. A `month` that the file doesn't have
// stands for its last one.
pub data Event {
  month: Place,
  when: When,
  action: Action,
  way: Way,
  billed: Few,
  way_again: Way,
  billed_again: Few?,
}

// `other_plan` is what's given to --plan. Each prefix has a row for each of its two `prefix_ways`,
// if they write it differently.
pub data Case {
  events: List<Event>,
  last_month: Place,
  kilobyte: Kilobyte,
  rounding: CentRounding,
  calendar: Calendar,
  other_plan: Plan?,
  numbering: Numbering,
  country: Country,
  prefix_ways: [(Way, Way); 3],
}

// The event at index 0 is on this line of the file.
const first_line = 3

fn Case.time_of(self, index: Int) -> Time {
  @calendar.time(min(@events[index].month, @last_month), @events[index].when)
}

fn Case.stamp(self, index: Int) -> Text {
  time = @time_of(index)
  "{@calendar.date(time.month, time.day)} {time.hour.zero_pad(2)}:00:00"
}

// The file starts on the small plan, and each of these times switches to the other one.
fn Case.switches(self) -> List<Time> {
  var times = List<Time>()
  for i, event in @events {
    if event.action == :switch_plan { times.push_unique(@time_of(i)) }
  }

  times.sorted_by(time => time.elapsed)
}

fn Case.held_at(self, time: Time) -> Plan {
  if @switches().count(switch => switch.elapsed <= time.elapsed) % 2 == 0 { :small } else { :large }
}

fn Case.plan_at(self, time: Time) -> Plan { @other_plan else @held_at(time) }

fn Case.plan_for(self, index: Int) -> Plan { @plan_at(@time_of(index)) }

fn id_of(index: Int, action: Action) -> Text {
  match action {
    :part(session, _, _) => session.name
    :fee(plan) => plan.name
    else => "e{index}"
  }
}

pub fn Case.files(self) -> Map<Text, Text> {
  Map.of(File.all, file => ("{file.name}.csv", @file(file)))
}

fn Case.file(self, file: File) -> Text {
  match file {
    :settings => @settings()
    :prefixes => @prefixes()
    :records => @records()
    else => tiny_tariff(file)
  }
}

fn Case.settings(self) -> Text {
  var header = Text(tiny_tariff(:settings)), row = "{@calendar.zone},{@kilobyte},{@rounding.name}"
  if @country != :unset {
    header.add(",country_code,national_prefix,international_prefix")
    row.add(",{@country.code},{@country.national},{@country.international}")
  }

  "{header}\n{row}"
}

fn Case.prefixes(self) -> Text {
  var lines: List<Text> = [tiny_tariff(:prefixes)]
  for i, (digits, destination) in prefix_rows {
    for way in [@prefix_ways[i].0, @prefix_ways[i].1] {
      lines.push_unique("{@country.start(way)}{digits},{destination}")
    }
  }

  lines.join("\n")
}

// Returns the number of the call or the message with this id, as it's first written and in full.
pub fn Case.number_of(self, id: Str) -> (Text, Text)? {
  for i, event in @events {
    if id_of(i, event.action) == id and event.action is :call(number, _) | :message(number, _) {
      return (@written(number, event.way), @written(number, :in_full))
    }
  }

  none
}

fn Case.written(self, number: Number, way: Way) -> Text { @country.start(way) + number.digits }

fn Case.bill_line(self, month: Int) -> Text {
  "bill,ann,{@calendar.date(month, 1)},{@calendar.date(month, month_days[month])}\n"
}

// Returns the records with a bill for one more month. Each fee then needs a day.
pub fn Case.with_next_month(self) -> Text {
  var text = @records()
  for plan in Plan.all {
    text = text.replace("fee,{plan.name}", "fee,{@calendar.date(0, 1)},{plan.name}")
  }

  next = @calendar.first_month + @last_month
  month = "{@calendar.year + next / 12}-{(next % 12 + 1).zero_pad(2)}"
  "{text}bill,ann,{month}-01,{month}-28\n"
}

// The last month's bill is the first line, and any others are the last ones.
fn Case.with_bills(self, lines: Str) -> Text {
  earlier = List.filled_by(@last_month, month => @bill_line(month)).join("")
  "{@bill_line(@last_month)}plan,2026-01-01 00:00,small\n{lines}{earlier}"
}

fn Case.records(self) -> Text {
  var text = ""
  for i, event in @events { text.add(@line(i, @stamp(i), event.way, event.billed)) }

  for i, event in @events {
    cents = event.billed_again else continue
    text.add(@line(i, "{@stamp(i)}+0{@time_of(i).offset}:00", event.way_again, cents))
  }

  @with_bills(text)
}

// Returns the same lines, with each item billed at the model's price. Generated amounts hardly ever
// come to that.
pub fn Case.rightly_billed(self) -> Text {
  var text = "", repeats = "", unbilled = model(self).map(month => month.items)
  for i, event in @events {
    cents = unbilled[@time_of(i).month].swap_remove(id_of(i, event.action))?.repriced else 0
    text.add(@line(i, @stamp(i), event.way, cents))
    if event.billed_again is not none { repeats.add(@line(i, @stamp(i), event.way_again, 0)) }
  }

  for month, fees in unbilled {
    for plan, fee in fees {
      text.add("fee,{@calendar.date(month, 1)},{plan},{show_cents(fee.repriced)}\n")
    }
  }

  @with_bills(text + repeats)
}

// Returns the indexes of the session's parts, in the order of their numbers.
fn Case.parts_of(self, session: Session) -> List<Int> {
  List
    .filled_by(@events.size, i => i)
    .filter(i => @events[i].action is :part(other, _, _) and other == session)
    .sorted_by(i => if @events[i].action is :part(_, _, rank) { rank } else { 0 })
}

fn Case.part_number(self, index: Int) -> Int {
  :part(session, _, rank) = @events[index].action else panic("only a part has a number")
  nth = 1 + (@parts_of(session).find(index) else panic("it's in its own session"))
  match @numbering {
    :spread => rank * @events.size + index + 1
    :counted => nth
    :skipping(skipped) => if nth < skipped { nth } else { nth + 1 }
  }
}

// Says that the month has a part of a session that skips one.
pub fn Case.skips_a_part(self, month: Int) -> Bool {
  Session.all.any(session => {
    numbers = @parts_of(session).map(i => @part_number(i))
    numbers.any(number => number > 1 and not numbers.has(number - 1))
      and @parts_of(session).any(i => @time_of(i).month == month)
  })
}

// Returns the month's warnings, apart from those for missing parts.
pub fn Case.warnings(self, month: Int) -> List<Text> {
  var warnings = List<Text>()
  saving = model(self)[month].repriced - model_from(self, @whole_rollover())[month].repriced
  if saving > 0 {
    cause = "rollover from before the file's first month"
    warnings.push("WARNING: {cause} could make this month up to {show_cents(saving)} cheaper.")
  }

  for i in @in_time_order() {
    :call(number, seconds) = @events[i].action else continue
    if seconds == 0 or @time_of(i).month != month { continue }
    for first in 0..i {
      if (@events[first].action, @time_of(first)) != (@events[i].action, @time_of(i)) { continue }
      call = "call e{i} to {@written(number, @events[i].way)} (line {first_line + i})"
      warnings.push("WARNING: {call} may repeat call e{first} (line {first_line + first}).")
      break
    }
  }

  warnings
}

pub fn Case.has_a_warning(self, month: Int) -> Bool {
  @skips_a_part(month) or not @warnings(month).is_empty()
}

fn Case.line(self, index: Int, stamp: Str, way: Way, cents: Int) -> Text {
  event = @events[index]
  id = id_of(index, event.action)
  billed = show_cents(cents)
  match event.action {
    :call(number, seconds) => "call,{stamp},{id},{@written(number, way)},{seconds},{billed}\n"
    :message(number, count) => "message,{stamp},{id},{@written(number, way)},{count},{billed}\n"
    :part(_, bytes, _) => "data,{stamp},{id},{@part_number(index)},{bytes},{billed}\n"
    :buy(addon) => "addon,{stamp},{id},{addon.name},{billed}\n"
    :switch_plan => "plan,{stamp},{@held_at(@time_of(index)).name}\n"
    :fee(plan) if @last_month == 0 => "fee,{plan.name},{billed}\n"
    :fee(plan) => "fee,{stamp.cut(' ').0},{plan.name},{billed}\n"
  }
}

pub fn show_cents(cents: Int) -> Text { "{cents / 100}.{(cents % 100).zero_pad(2)}" }

// An unbroken time on one plan within a month, in hours from the start of the first month.
data Spell { plan: Plan, from: Int, until: Int, days: Int }

fn Case.spells(self, month: Int) -> List<Spell> {
  var spells = List<Spell>(), from = @calendar.start_of(month)
  switches = if @other_plan is none { @switches().filter(time => time.month == month) } else { [] }
  for until in switches + [@calendar.end_of(month)] {
    if from != until {
      spells.push(Spell {
        plan: @plan_at(from),
        from: from.elapsed,
        until: until.elapsed,
        days: until.day - from.day,
      })
    }

    from = until
  }

  spells
}

type Kind = near_calls | any_calls | near_day_messages | any_messages | bytes

// In a tie, pots are used in this order.
type Origin = rollover | share | purchase

// An add-on has one pot for as long as it lasts, so the model carries nothing over.
data Pot { name: Text, origin: Origin, kind: Kind, from: Int, until: Int, left: Int }

fn Pot.name_in(self, month_start: Int) -> Text {
  if @from < month_start { @name.replace(")", ", carried over)") } else { @name }
}

// Returns the plans' limited allowances for a month.
fn Case.plan_pots(self, month: Int) -> List<Pot> {
  var pots = List<Pot>()
  for spell in @spells(month) {
    sizes: List<(Text, Kind, Int)> = match spell.plan {
      :small => [("talk", :near_calls, 40), ("texts", :near_day_messages, 20), ("data", :bytes, 50)]
      :large => [("talk", :any_calls, 62), ("texts", :any_messages, 45), ("data", :bytes, 31)]
    }

    for (name, kind, size) in sizes {
      pots.push(Pot {
        name: "{spell.plan.name} {name}",
        origin: :share,
        kind,
        from: spell.from,
        until: spell.until,
        left: (size * (if spell.days == 0 { 1 } else { spell.days }) + month_days[month] - 1)
          / month_days[month],
      })
    }
  }

  pots
}

fn Case.rollover_pots(self, month: Int, earlier: [Pot]) -> List<Pot> {
  spell = @spells(month)[0]
  names: List<Text> = if spell.plan == :small {
    ["small talk", "small texts"]
  } else {
    ["large data"]
  }

  earlier.filter(pot => names.has(pot.name) and pot.until == spell.from).map(pot => Pot {
    ..pot,
    name: "{pot.name} (rolled over)",
    origin: :rollover,
    from: spell.from,
    until: spell.until,
  })
}

// Returns the most that could have rolled into the first month. The small plan was held before it.
fn Case.whole_rollover(self) -> List<Pot> {
  spell = @spells(0)[0]
  if spell.plan != :small { return [] }
  sizes: List<(Text, Kind, Int)> = [("talk", :near_calls, 40), ("texts", :near_day_messages, 20)]
  sizes.map(((name, kind, left)) => Pot {
    name: "small {name} (rolled over)",
    origin: :rollover,
    kind,
    from: spell.from,
    until: spell.until,
    left,
  })
}

// Returns the add-ons' allowances, as they were bought.
fn Case.addon_pots(self) -> List<Pot> {
  var pots = List<Pot>()
  for i in @in_time_order() {
    :buy(addon) = @events[i].action else continue
    time = @time_of(i)
    (size, end) = match addon {
      :boost => (25, @calendar.end_of(time.month).elapsed)
      :pass => (15, time.elapsed + 24)
      :season => (35, time.elapsed + 45 * 24)
    }

    pots.push(Pot {
      name: "{addon.name} data (e{i})",
      origin: :purchase,
      kind: :bytes,
      from: time.elapsed,
      until: end,
      left: size,
    })
  }

  pots
}

// Each step takes the earliest event that isn't waiting for another part of its session.
fn Case.in_time_order(self) -> List<Int> {
  var waiting = List.filled_by(@events.size, i => i).sorted_by(i => @time_of(i).elapsed)
  var done = List<Int>()
  while waiting.find_where(i => not waiting.any(other => @waits_for(i, other))) is some(at) {
    done.push(waiting.remove(at))
  }

  done
}

fn Case.waits_for(self, index: Int, other: Int) -> Bool {
  @time_of(index) == @time_of(other)
    and @events[index].action is :part(session, _, rank)
    and @events[other].action is :part(other_session, _, other_rank)
    and session == other_session
    and (other_rank, other) < (rank, index)
}

fn Case.billable(self, index: Int) -> Int {
  is_small = @plan_for(index) == :small
  match @events[index].action {
    :call(_, seconds) => {
      if seconds == 0 or not is_small { return seconds }
      var rounded = 10
      while rounded < seconds { rounded += 4 }
      rounded
    }
    :message(number, count) => if count == 1 and is_small and not number.is_near {
      2
    } else {
      count
    }
    :part(session, bytes, _) => {
      parts =
        @in_time_order().filter(i => @events[i].action is :part(other, _, _) and other == session)
      if parts.last_where(i => used(@events[i]) > 0) != index { return bytes }
      step = if @plan_for(parts[0]) == :small { 10 } else { 7 }
      var extra = 0
      while (parts.sum(i => used(@events[i])) + extra) % step != 0 { extra += 1 }
      bytes + extra
    }
    :buy(_) | :switch_plan | :fee(_) => 0
  }
}

fn used(event: Event) -> Int {
  if event.action is :part(_, bytes, _) { bytes } else { 0 }
}

// The price of a minute, a message or a MB, in tenths of a cent.
table price(action: Action, plan: Plan, is_night: Bool) -> Int {
  :call(:middle, _)    | :small | _     => 1200
  :call(_, _)          | :small | true  => 300
  :call(_, _)          | :small | false => 600
  :call(:middle, _)    | :large | _     => 900
  :call(_, _)          | :large | _     => 60
  :message(:middle, _) | :small | _     => 201
  :message(_, _)       | :small | _     => 115
  :message(:middle, _) | :large | _     => 100
  :message(_, _)       | :large | _     => 50
  _                    | :small | _     => 3_000_000
  _                    | :large | _     => 1_000_000
}

fn Case.units_per_price(self, action: Action) -> Int {
  match action {
    :call(_, _) => 60
    :part(_, _, _) => @kilobyte * @kilobyte
    else => 1
  }
}

fn Case.divide(self, amount: Int, divisor: Int) -> Int {
  rest = amount % divisor
  goes_up = match @rounding {
    :nearest => 2 * rest >= divisor
    :up => rest > 0
    :down => false
  }

  amount / divisor + if goes_up { 1 } else { 0 }
}

fn Pot.suits(self, action: Action, hours: Int, is_night: Bool) -> Bool {
  fits = match action {
    :call(number, _) => @kind == :any_calls or (@kind == :near_calls and number.is_near)
    :message(number, _) =>
      @kind == :any_messages or (@kind == :near_day_messages and number.is_near and not is_night)
    else => @kind == :bytes
  }

  fits and @left > 0 and @from <= hours < @until
}

// Units of the record on `line`. They're free from `allowance`, which then has `left`, or with no
// allowance they're charged.
pub data Share { line: Int, allowance: Text? = none, units: Int = 1, left: Int? = none }

// One item's units, and its cents.
pub data Priced { shares: List<Share> = [], repriced: Int = 0, billed: Int = 0 }

fn Priced.add_unit(edit self, take unit: Share) {
  if @shares.last() is some(last) and (last.line, last.allowance) == (unit.line, unit.allowance) {
    @shares[@shares.size - 1] = Share { ..unit, units: last.units + 1 }
  } else {
    @shares.push(unit)
  }
}

// One month. `items` are by their id, or for a fee by its plan. `passed_on` has the name and size
// of each allowance from the month before. `ran_out` has the line, and the unit of that line, at
// which each allowance ran out.
pub data Outcome {
  items: Map<Text, Priced> = Map(),
  passed_on: List<(Text, Int)> = [],
  ran_out: List<(Int, Int)> = [],
  repriced: Int = 0,
  billed: Int = 0,
}

pub fn model(case: Case) -> List<Outcome> { model_from(case, []) }

fn model_from(case: Case, rolled_in: [Pot]) -> List<Outcome> {
  var pots = case.addon_pots() + rolled_in, exact = Map<Text, Int>(), months = List<Outcome>()
  for month in 0..=case.last_month {
    pots.append(case.rollover_pots(month, pots) + case.plan_pots(month))
    months.push(model_month(case, months, edit pots, edit exact))
  }

  months
}

// `exact` has what each id has been charged so far, before any rounding.
fn model_month(
  case: Case,
  earlier: [Outcome],
  edit pots: List<Pot>,
  edit exact: Map<Text, Int>,
) -> Outcome {
  month = earlier.size
  start = case.calendar.start_of(month).elapsed
  var outcome = Outcome {}
  outcome.passed_on = pots
    .filter(
      pot => pot.left > 0 and start < pot.until and (pot.from < start or pot.origin == :rollover)
    )
    .map(pot => (pot.name_in(start), pot.left))
    .sorted()
  for i in case.in_time_order() {
    event = case.events[i]
    if event.action == :switch_plan or case.time_of(i).month != month { continue }
    id = id_of(i, event.action)
    line = first_line + i
    plan = case.plan_for(i)
    time = case.time_of(i)
    is_night = not (8 <= time.hour < 20)
    edit item = outcome.items.get_or_insert(id, Priced {})
    edit owed = exact.get_or_insert(id, 0)
    for unit in 1..=case.billable(i) {
      suitable = List
        .filled_by(pots.size, p => p)
        .filter(p => pots[p].suits(event.action, time.elapsed, is_night))
      if plan == :large and is_night and event.action is :call(number, _) and number.is_near {
        item.add_unit(Share { line, allowance: "large nights" })
      } else if suitable.min_by(p => (pots[p].until, Int(pots[p].origin), p)) is some(p) {
        pots[p].left -= 1
        item.add_unit(Share { line, allowance: pots[p].name_in(start), left: pots[p].left })
        if pots[p].left == 0 { outcome.ran_out.push((line, unit)) }
      } else {
        item.add_unit(Share { line })
        owed += price(event.action, plan, is_night)
      }
    }

    item.billed += event.billed + (event.billed_again else 0)
    item.repriced = match event.action {
      :buy(:boost) => 200
      :buy(:pass) => 100
      :buy(:season) => 500
      :fee(_) => 0
      else => case.divide(owed, 10 * case.units_per_price(event.action))
        - earlier.sum(before => before.items.get(id)?.repriced else 0)
    }
  }

  for spell in case.spells(month) {
    fee = if spell.plan == :small { 300 } else { 700 }
    outcome.items.get_or_insert(spell.plan.name, Priced {}).repriced += case.divide(
      fee * spell.days,
      month_days[month],
    )
  }

  outcome.repriced = outcome.items.values().sum(item => item.repriced)
  outcome.billed = outcome.items.values().sum(item => item.billed)
  outcome.ran_out.sort()
  outcome
}

fn name_of(grant: Grant) -> Text {
  name = grant.allowance.name
  match grant.source {
    :plan(stint) => "{stint.plan.name} {name}"
    :rolled_over(stint) => "{stint.plan.name} {name} (rolled over)"
    :addon(bought) => "{bought.addon.name} {name} ({bought.purchase.id})"
    :carried_over(Carried { bought, .. }) =>
      "{bought.addon.name} {name} ({bought.purchase.id}, carried over)"
  }
}

fn shares_in(split: Split) -> List<Share> {
  line = split.demand.record.line
  var shares = split.draws.map(draw => Share {
    line,
    allowance: name_of(draw.grant),
    units: draw.units,
    left: draw.left,
  })

  if split.charged > 0 { shares.push(Share { line, units: split.charged }) }
  shares
}

fn actual(case: Case) -> List<Outcome> {
  tariff = Tariff.load(file => case.file(file))
  records = Records.parse(case.records(), tariff.settings.zone, tariff.settings.dialing)
  months = match case.other_plan {
    some(plan) => repricing.reprice_on_plan(records, tariff, plan.name)
    none => repricing.reprice(records, tariff)
  }

  months.map(month => outcome_of(month))
}

fn outcome_of(month: Repricing) -> Outcome {
  var outcome = Outcome { repriced: month.repriced.units, billed: month.billed.units }
  for item in month.items {
    var priced = Priced { repriced: item.repriced.units, billed: item.billed.units }
    id = match item.subject {
      :fee(fee) => fee.plan
      :addon(bought) => bought.purchase.id
      :usage(piece) => {
        priced.shares = piece.parts().flat_map(part => shares_in(part.split))
        piece.first().id
      }
    }

    expect not outcome.items.has(id)
    outcome.items[id] = priced
  }

  outcome.passed_on = month.ledger.balances
    .filter(balance => balance.grant.source is :rolled_over(_) | :carried_over(_))
    .map(
      balance => (
        name_of(balance.grant),
        Int(balance.grant.size else panic("the unlimited one isn't passed on")),
      )
    )
    .sorted()
  outcome.ran_out = month.ledger.balances
    .filter_map(balance => balance.ran_out.map(out => (out.record.line, out.after)))
    .sorted()
  outcome
}

test "each month is priced as the model prices it" (case: Case) {
  expect actual(case) == model(case)
}
