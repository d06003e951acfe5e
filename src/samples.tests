// The example's tariff and a month on it, for the other modules' tests.
import time
import tzdata
import ./money { CentRounding }
import ./problems { File }
import ./records { Month, Records }
import ./tariff { Tariff }
import ./units { Kilobyte }

pub const tariff_files: [(Str, [u8])] = embed "../example/tariff/"

pub fn table_text(file: File) -> Text {
  (_, bytes) = tariff_files.first_where(((name, _)) => name == "{file.name}.csv")
    else panic("the example has every table")
  bytes.utf8_lossy()
}

pub fn example_tariff() -> Tariff { Tariff.load(file => table_text(file)) }

// Returns the example's tariff, with more rows at the end of one table.
pub fn tariff_with(changed: File, rows: Str) -> Tariff {
  Tariff.load(file => if file == changed { table_text(file) + rows } else { table_text(file) })
}

// Returns the example's tariff, with other settings.
pub fn tariff_set_to(kilobyte: Kilobyte, rounding: CentRounding) -> Tariff {
  settings = "time_zone,kilobyte,cent_rounding\nEurope/London,{kilobyte},{rounding.name}"
  Tariff.load(file => if file == :settings { settings } else { table_text(file) })
}

// Reads these lines as a bill for March 2026. The first of them is line 2.
pub fn march(lines: Str) -> Records {
  london = tzdata.load("Europe/London") else panic("that's the example's zone")
  Records.parse("bill,ann,2026-03-01,2026-03-31\n{lines}", london)
}

// Returns some days from before the clocks change, as if they were a month.
pub fn days_of_march(first: Int, last: Int) -> Month {
  first_day = time.Date.of(2026, 3, first) else panic("that's a day")
  last_day = time.Date.of(2026, 3, last) else panic("that's a day")
  Month { first_day, last_day, start: first_day.start_of_day(), end: last_day.start_of_day() + 24h }
}

pub fn utc(text: Str) -> Moment { time.parse("{text}Z") else panic("that's a time") }
