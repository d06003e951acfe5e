// Reads a subscriber's file of typed lines.
import csv
import time
import zone
import ./calendar { Calendar, Month }
import ./dialing { Dialing, Number }
import ./money { Amount }
import ./prefixes
import ./problems { Problem }
import ./units { Service, Units }

const digits = ascii_set("0123456789")

pub data PlanChange { line: Int, at: Moment, plan: Text }
pub data Purchase { line: Int, at: Moment, id: Text, addon: Text, billed: Amount }

// `at` is the start of the fee's month.
pub data Fee { line: Int, at: Moment, plan: Text, billed: Amount }

pub type PartNumber = Int where it >= 1

// A call, a message, or one part of a data session. Only data has no number, and more than one
// part.
pub data Record {
  line: Int,
  service: Service,
  at: Moment,
  id: Text,
  number: Number? = none,
  part: PartNumber = 1,
  used: Units,
  billed: Amount,
}

pub fn Record.name(self) -> Text {
  if @service == :data { "data session {@id} part {@part}" } else { "{@service.name} {@id}" }
}

// Says that the two differ at most in how the number is written.
pub spec fn Record.is_respelling_of(self, other: Record) -> Bool {
  @number?.full == other.number?.full and self == Record { ..other, number: @number }
}

// Each list is in the file's order.
pub type Records {
  pub readonly subscriber: Text,
  pub readonly calendar: Calendar,
  pub readonly plan_changes: List<PlanChange> = [],
  pub readonly fees: List<Fee> = [],
  pub readonly purchases: List<Purchase> = [],
  pub readonly usage: List<Record> = [],
}
  // Each line that bills something is in one of the months.
  claim every line in @fees { @calendar.has(line.at) }
  claim every line in @purchases { @calendar.has(line.at) }
  claim every line in @usage { @calendar.has(line.at) }

// Returns the records that the file would give if each plan line named this plan.
pub fn Records.on_plan(self, plan: Str) -> Records {
  spec renamed = @plan_changes.map(change => PlanChange { line: change.line, at: change.at, plan })
  claim identical(result, Records { ..self, plan_changes: renamed })

  Records { ..self, plan_changes: @plan_changes.map(change => PlanChange { ..change, plan }) }
}

// A line starts with its kind's `word`. A fee has two forms, which differ in their number of cells.
table Kind  | word: Str | columns: Str {
  bill      | "bill"    | "SUBSCRIBER,FIRST_DAY,LAST_DAY"
  plan      | "plan"    | "TIME,PLAN"
  fee       | "fee"     | "PLAN,BILLED"
  dated_fee | "fee"     | "DAY,PLAN,BILLED"
  addon     | "addon"   | "TIME,ID,ADDON,BILLED"
  call      | "call"    | "TIME,ID,NUMBER,SECONDS,BILLED"
  message   | "message" | "TIME,ID,NUMBER,COUNT,BILLED"
  data      | "data"    | "TIME,SESSION,PART,BYTES,BILLED"
}

// The spec has no limit. This one is far above any real id or number, and keeps a damaged one from
// costing time for each of its prefixes, and space on each line of the report that names it.
type Cell = Text where it.size <= 1000

// `cells` has one cell for each of the kind's columns, and none of them is blank.
data Line { number: Int, kind: Kind, cells: List<Cell> }

pub fn Records.parse(text: Str, local: zone.Zone, dialing: Dialing) -> Records {
  claim if succeeds { result.is_dialed_by(dialing) }

  lines = typed_lines(text)
  var records = read_bills(lines.filter(line => line.kind == :bill), local)
  for line in lines { records.add(line, local, dialing) }
  records
}

// Says that each call and each message has a number, and that it's been put in full.
spec fn Records.is_dialed_by(self, dialing: Dialing) -> Bool {
  every record in @usage {
    record.service == :data or (record.number is some(number) and dialing.reads(number))
  }
}

// Returns the subscriber and the months, with no other lines yet.
fn read_bills(lines: [Line], local: zone.Zone) -> Records {
  bills = lines.map(line => (line, line.month(local))).sorted_by(((_, month)) => month.start)
  (first, first_month) = bills.first()
    else fail problems.in_file(:records, "there's no line like bill,{Kind.bill.columns}")

  subscriber = first.cells[0]
  var calendar = Calendar(first_month)
  for i in 1..bills.size {
    (line, month) = bills[i]
    if line.cells[0] != subscriber {
      fail line.misfit(0, "\"{subscriber}\", as on line {first.number}")
    }

    before = calendar.last()
    if month.start != before.end {
      fail line.misfit(
        1,
        "the day after {before.last_day}, when the month on line {bills[i - 1].0.number} ends",
      )
    }

    calendar.add(month)
  }

  Records { subscriber, calendar }
}

fn Records.add(edit self, line: Line, local: zone.Zone, dialing: Dialing) {
  match line.kind {
    :bill => {}  // These were read first.
    :plan => @plan_changes.push(PlanChange {
      line: line.number,
      at: line.time(local),
      plan: line.cells[1],
    })
    :fee => {
      [month] = @calendar.months
        else fail line.problem("there are several bills, so write fee,{Kind.dated_fee.columns}")
      @fees.push(line.fee(month, line.cells[0]))
    }
    :dated_fee => @fees.push(line.fee(line.month_in(@calendar), line.cells[1]))
    :addon => @purchases.push(Purchase {
      line: line.number,
      at: line.time_in(@calendar, local),
      id: line.cells[1],
      addon: line.cells[2],
      billed: line.billed(),
    })
    :call =>
      @usage.push(Record { ..line.usage(:call, @calendar, local), number: line.dialed(dialing) })
    :message =>
      @usage.push(Record { ..line.usage(:message, @calendar, local), number: line.dialed(dialing) })
    :data => @usage.push(Record { ..line.usage(:data, @calendar, local), part: line.part() })
  }
}

fn typed_lines(text: Str) -> List<Line> {
  var lines = List<Line>()
  for index, line in text.lines() {
    number = index + 1
    content = line.trim()

    // An editor shows a lone CR as the end of a line, so a comment mustn't run on past one.
    if content.has('\r') {
      fail problems.in_records(number, "a CR isn't followed by an LF")
    }

    if content.starts_with("#") { continue }
    var cells = cells_of(line, number)
    if cells.is_empty() { continue }

    word = cells.remove(0)
    kind = Kind.all.first_where(known => known.word == word and known.fits(cells))
      else fail problems.in_records(number, describe_forms(word))
    lines.push(Line { number, kind, cells })
  }

  lines
}

fn Kind.fits(self, cells: [Cell]) -> Bool {
  cells.size == @columns.split(',').count() and not cells.has("")
}

fn describe_forms(word: Str) -> Text {
  forms = Kind.all.filter(kind => kind.word == word).map(kind => "{word},{kind.columns}")
  if not forms.is_empty() { return "expected {forms.join(" or ")}" }

  words = Set.of(Kind.all.map(kind => Text(kind.word))).keys().join(", ")
  "the type is \"{word}\", but has to be one of {words}"
}

// A spreadsheet pads short lines with blank cells, so those at the end are dropped.
fn cells_of(line: Str, number: Int) -> List<Cell> {
  var reader = csv.reader(line, ',')
  has_row = reader.next() catch e { fail problems.in_records(number, "{e.kind.message()}") }
  if not has_row { return [] }

  var cells = reader.row.map(cell => {
    Cell.of(cell.trim()) else fail problems.in_records(number, "a cell has over 1,000 bytes")
  })

  while cells.last() == "" { _ = cells.pop() }
  cells
}

fn Line.problem(self, message: Str) -> Problem { problems.in_records(@number, message) }

fn Line.misfit(self, index: Int, expected: Str) -> Problem {
  column = @kind.columns.split(',').get(index) else panic("each cell has a column")
  @problem("{column} is \"{@cells[index]}\", but has to be {expected}")
}

fn Line.month(self, local: zone.Zone) -> Month {
  first_day = time.Date.parse(@cells[1]) else fail @misfit(1, "like 2026-03-01")
  last_day = time.Date.parse(@cells[2]) else fail @misfit(2, "like 2026-03-31")

  // Fees and allowances are monthly, so they'd be wrong for any other length.
  if not (28 <= time.days_between(first_day, last_day) + 1 <= 31) {
    fail @problem("a bill has to be for a month of 28 to 31 days")
  }

  day_after = last_day.plus_days(1) else fail @misfit(2, "before 9999-12-31")
  Month {
    first_day,
    last_day,
    start: local.start_of_day(first_day),
    end: local.start_of_day(day_after),
  }
}

// A time with no offset is on the carrier's clock.
fn Line.time(self, local: zone.Zone) -> Moment {
  text = @cells[0]
  micros = microseconds_in(text) else fail @misfit(0, "no finer than a microsecond")
  if time.parse(with_seconds(text)) is some(moment) { return moment }

  clock = parse_clock(text) else fail @misfit(0, "like 2026-03-02 09:15:00")
  match local.to_moment(clock) {
    :unique(moment) => moment + 1us * (micros % 1000)  // A LocalTime has only milliseconds.
    :ambiguous(_, _) =>
      fail @problem("the clocks showed {text} twice, so add an offset like +01:00")
    :skipped(_, _) => fail @problem("the clocks skipped {text}")
  }
}

// Returns a time's fraction of a second, or none if it's finer than a Moment can hold. The parsers
// would drop the rest, which could move a purchase to before the usage that it followed.
fn microseconds_in(text: Str) -> Int? {
  rest = text.cut('.').1 else return 0
  fraction = rest[..rest.skip(0, digits)].trim_end_chars("0")
  if fraction.size > 6 { none } else { fraction.pad_end(6, '0').parse_digits(10) }
}

// A time may go straight from its minutes to its offset, but `time.parse` needs the seconds.
fn with_seconds(text: Str) -> Text {
  end = "2026-03-02 09:15".size
  if text.get(end) is some('+' | '-' | 'Z') { "{text[..end]}:00{text[end..]}" } else { text }
}

fn parse_clock(text: Str) -> zone.LocalTime? {
  (day, time_of_day) = text.cut(if text.has('T') { 'T' } else { ' ' })
  zone.LocalTime { date: try time.Date.parse(day), time: try time.TimeOfDay.parse(try time_of_day) }
}

fn Line.time_in(self, calendar: Calendar, local: zone.Zone) -> Moment {
  at = @time(local)
  if not calendar.has(at) { fail @misfit(0, "in {calendar.describe()}") }
  at
}

fn Line.month_in(self, calendar: Calendar) -> Month {
  day = time.Date.parse(@cells[0]) else fail @misfit(0, "like 2026-03-01")
  calendar.months[calendar.find_day(day) else fail @misfit(0, "in {calendar.describe()}")]
}

fn Line.fee(self, month: Month, plan: Str) -> Fee {
  Fee { line: @number, at: month.start, plan, billed: @billed() }
}

fn Line.usage(self, service: Service, calendar: Calendar, local: zone.Zone) -> Record {
  at = @time_in(calendar, local)
  count = @cells[3].parse_digits(10) else fail @misfit(3, "a whole number")
  used = Units.of(count) else fail @misfit(3, "at most 10^18")
  Record { line: @number, service, at, id: @cells[1], used, billed: @billed() }
}

fn Line.dialed(self, dialing: Dialing) -> Number {
  if not prefixes.is_number(@cells[2]) { fail @misfit(2, "like +442079460000") }
  dialing.number(@cells[2])
}

fn Line.part(self) -> PartNumber {
  number = @cells[2].parse_digits(10) else fail @misfit(2, "a whole number")
  PartNumber.of(number) else fail @misfit(2, "1 or more")
}

fn Line.billed(self) -> Amount {
  last = @cells.size - 1
  money.parse_amount(@cells[last]) else fail @misfit(last, "like 0.30")
}
