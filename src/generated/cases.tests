// The cases that tests draw: a few months of events, and the ways in which they're written. Both
// the files and the model are made from one, so this imports none of the program's code.

// `before` and `after` are the clocks' offsets in hours, around their change early on the 29th of
// the first month.
pub table Calendar | zone: Str       | year: Int | first_month: Int | before: Int | after: Int {
  steady           | "UTC"           | 2026      | 3                | 0           | 0
  spring           | "Europe/London" | 2026      | 3                | 0           | 1
  autumn           | "Europe/London" | 2028      | 10               | 1           | 0
}

// A file has up to three months, which are counted from 0.
pub type Place = Int where 0 <= it <= 2

pub const month_days: List<Int> = [31, 30, 31]

// There are few times, so that events often fall at the same one. Each is a day and an hour, and
// `late` is for the months in which the clocks change.
pub table When | early: (Int, Int) | late: (Int, Int) {
  a            | (1, 0)            | (1, 0)
  b            | (10, 6)           | (28, 8)
  c            | (10, 12)          | (29, 7)
  d            | (11, 6)           | (29, 8)
  e            | (11, 12)          | (30, 0)
  f            | (21, 12)          | (31, 23)
}

// A time on the carrier's clock. `elapsed` is the hours that have really passed since the first
// month began.
pub data Time { month: Int, day: Int, hour: Int, offset: Int, elapsed: Int }

fn Calendar.at(self, month: Int, day: Int, hour: Int) -> Time {
  offset = if (month, day, hour) > (0, 29, 2) { @after } else { @before }
  days = month_days[..month].sum() + day - 1
  Time { month, day, hour, offset, elapsed: days * 24 + hour - offset + @before }
}

pub fn Calendar.start_of(self, month: Int) -> Time { @at(month, 1, 0) }

pub fn Calendar.end_of(self, month: Int) -> Time { @at(month, month_days[month] + 1, 0) }

fn Calendar.time(self, month: Int, when: When) -> Time {
  (day, hour) = if self == :steady { when.early } else { when.late }
  @at(month, min(day, month_days[month]), hour)
}

pub fn Calendar.date(self, month: Int, day: Int) -> Text {
  "{@year}-{(@first_month + month).zero_pad(2)}-{day.zero_pad(2)}"
}

pub table Number | digits: Str | is_near: Bool {
  short          | "19"        | true
  middle         | "129"       | false
  long           | "1239"      | true
}

// The model prices a Number without looking at its country, or the way that it or a prefix is
// written.
pub type Way = in_full | international | national

// An `unset` country's settings have none of the three columns, so there's one way to write a
// number.
pub table Country | code: Str | national: Str | international: Str {
  unset           | ""        | ""            | ""
  uk              | "44"      | "0"           | "00"
  australia       | "61"      | "0"           | "0011"
  us              | "1"       | "1"           | "011"
}

// Returns what's written before a Number's digits.
pub fn Country.start(self, way: Way) -> Text {
  if self == :unset { return "" }
  match way {
    :in_full => "+{@code}"
    :international => "{@international}{@code}"
    :national => @national
  }
}

pub type Plan = small | large
pub type Session = x | y
pub type AddOn = boost | pass | season
pub type Few = Int where 0 <= it <= 40

// A session's parts are numbered by their rank and then their line, so they come in any order.
pub type Rank = Int where 0 <= it <= 2

// Each session's numbers are spread far apart, or else count up from 1, perhaps leaving one out.
pub type Numbering = spread | counted | skipping(Skipped)
pub type Skipped = Int where 1 <= it <= 4

pub type Action =
  | call(Number, Few)
  | message(Number, Few)
  | part(Session, Few, Rank)
  | buy(AddOn)
  | switch_plan
  | fee(Plan)

// `billed` is in cents. With `billed_again`, the line is repeated at the end of the file, where its
// time has an offset and its number is written in `way_again`. A `month` that the file doesn't have
// stands for its last one.
pub data Event {
  month: Place,
  when: When,
  action: Action,
  way: Way,
  billed: Few,
  way_again: Way,
  billed_again: Few?,
}

pub type Kilobyte = Int where it == 1000 or it == 1024
pub type Rounding = nearest | up | down

// `other_plan` is what's given to --plan. Each prefix has a row for each of its two `prefix_ways`,
// if they write it differently.
pub data Case {
  events: List<Event>,
  last_month: Place,
  kilobyte: Kilobyte,
  rounding: Rounding,
  calendar: Calendar,
  other_plan: Plan?,
  numbering: Numbering,
  country: Country,
  prefix_ways: [(Way, Way); 3],
}

// The event at index 0 is on this line of the file.
pub const first_line = 3

pub fn Case.time_of(self, index: Int) -> Time {
  @calendar.time(min(@events[index].month, @last_month), @events[index].when)
}

// The file starts on the small plan, and each of these times switches to the other one.
pub fn Case.switches(self) -> List<Time> {
  var times = List<Time>()
  for i, event in @events {
    if event.action == :switch_plan { times.push_unique(@time_of(i)) }
  }

  times.sorted_by(time => time.elapsed)
}

pub fn Case.held_at(self, time: Time) -> Plan {
  if @switches().count(switch => switch.elapsed <= time.elapsed) % 2 == 0 { :small } else { :large }
}

pub fn id_of(index: Int, action: Action) -> Text {
  match action {
    :part(session, _, _) => session.name
    :fee(plan) => plan.name
    else => "e{index}"
  }
}

// Returns the number of the call or the message with this id, as it's first written and in full.
pub fn Case.number_of(self, id: Str) -> (Text, Text)? {
  for i, event in @events {
    if id_of(i, event.action) == id and event.action is :call(number, _) | :message(number, _) {
      return (@written(number, event.way), @written(number, :in_full))
    }
  }

  none
}

pub fn Case.written(self, number: Number, way: Way) -> Text { @country.start(way) + number.digits }

// Returns the indexes of the session's parts, in the order of their numbers.
pub fn Case.parts_of(self, session: Session) -> List<Int> {
  List
    .filled_by(@events.size, i => i)
    .filter(i => @events[i].action is :part(other, _, _) and other == session)
    .sorted_by(i => if @events[i].action is :part(_, _, rank) { rank } else { 0 })
}

pub fn Case.part_number(self, index: Int) -> Int {
  :part(session, _, rank) = @events[index].action else panic("only a part has a number")
  nth = 1 + (@parts_of(session).find(index) else panic("it's in its own session"))
  match @numbering {
    :spread => rank * @events.size + index + 1
    :counted => nth
    :skipping(skipped) => if nth < skipped { nth } else { nth + 1 }
  }
}

pub fn show_cents(cents: Int) -> Text { "{cents / 100}.{(cents % 100).zero_pad(2)}" }
