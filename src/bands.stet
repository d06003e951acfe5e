// Time bands, such as peak and weekend, which divide up the week by the carrier's local clock.
import time
import zone
import ./problems
import ./tables { Row }

const day_names: [Str; 7] = ["mon", "tue", "wed", "thu", "fri", "sat", "sun"]
const minutes_per_day = 24 * 60
const minutes_per_week = 7 * minutes_per_day

// The band of each minute of the week, from Monday's first.
pub type Bands { by_minute: List<Text>, names: Set<Text> } where by_minute.size == minutes_per_week

// Every minute has to be in exactly one band, so that no price depends on the order of the rows.
pub fn Bands.parse(text: Str) -> Bands {
  var week: List<Text?> = List.filled(minutes_per_week, none)
  for row in tables.rows(:bands, text, ["band", "days", "from", "to"]) {
    name = row.name("band")
    for minute in minutes_in(row) {
      if week[minute] is some(other) {
        fail row.problem("{show_minute(minute)} is already in {other}")
      }

      week[minute] = name
    }
  }

  var by_minute = List<Text>()
  for minute, band in week {
    by_minute.push(band else fail problems.in_file(:bands, "{show_minute(minute)} is in no band"))
  }

  Bands { names: Set.of(by_minute), by_minute }
}

pub fn Bands.has(self, name: Str) -> Bool { @names.has(name) }

pub fn Bands.at(self, clock: zone.LocalTime) -> Str {
  day = clock.date.weekday() - 1
  @by_minute[day * minutes_per_day + clock.time.hour * 60 + clock.time.minute]
}

// Returns the minutes of the week that a row covers. If it doesn't end later in the day than it
// starts, it runs on into the next day.
fn minutes_in(row: Row) -> List<Int> {
  days = parse_days(row.cell("days")) else fail row.misfit("days", "like sat or mon-fri")
  start = parse_minute(row.cell("from")) else fail row.misfit("from", "a time like 07:00")
  stop = parse_minute(row.cell("to")) else fail row.misfit("to", "a time like 19:00")
  end = if stop > start { stop } else { stop + minutes_per_day }

  var minutes = List<Int>()
  for day in days {
    for minute in start..end {
      minutes.push((day * minutes_per_day + minute) % minutes_per_week)
    }
  }

  minutes
}

// Reads a day or a range of them, which may pass Sunday, as fri-mon does. Monday is 0.
fn parse_days(text: Str) -> List<Int>? {
  (first_name, last_name) = text.cut('-')
  first = try day_names.find(first_name)
  last = try day_names.find(last_name else first_name)
  List.filled_by((last - first).floor_mod(7) + 1, i => (first + i) % 7)
}

fn parse_minute(text: Str) -> Int? {
  if text == "24:00" { return minutes_per_day }
  clock = try time.TimeOfDay.parse(text)
  if clock.second != 0 or clock.ms != 0 { return none }
  clock.hour * 60 + clock.minute
}

fn show_minute(minute: Int) -> Text {
  hour = minute % minutes_per_day / 60
  "{day_names[minute / minutes_per_day]} {hour.zero_pad(2)}:{(minute % 60).zero_pad(2)}"
}
