// The example's tariff and some months on it, for the other modules' tests.
import time
import tzdata
import ./checks
import ./dialing { Dialing, National }
import ./money { CentRounding }
import ./problems { File }
import ./records { Records }
import ./report
import ./repricing { Repricing }
import ./subscription { Stint }
import ./tariff { Tariff }
import ./units { Kilobyte }

pub const tariff_files: [(Str, [u8])] = embed "../example/tariff/"

pub const uk_dialing = Dialing {
  international_prefix: "00",
  national: National { prefix: "0", country_code: "44" },
}

pub fn table_text(file: File) -> Text {
  (_, bytes) = tariff_files.first_where(((name, _)) => name == "{file.name}.csv")
    else panic("the example has every table")
  bytes.utf8_lossy()
}

pub fn example_tariff() -> Tariff { Tariff.load(file => table_text(file)) }

// Returns the example's tariff, with more rows at the end of one table.
pub fn tariff_with(changed: File, rows: Str) -> Tariff {
  Tariff.load(file => if file == changed { table_text(file) + rows } else { table_text(file) })
}

// Returns the example's tariff with just these allowances, and with any more add-ons that they
// need.
pub fn tariff_allowing(rows: Str, addons: Str = "") -> Tariff {
  Tariff.load(file => match file {
    :addons => table_text(file) + addons
    :allowances => "product,allowance,service,amount,destinations,bands,rollover\n{rows}"
    else => table_text(file)
  })
}

// Returns the example's tariff, with other settings.
pub fn tariff_set_to(kilobyte: Kilobyte, rounding: CentRounding) -> Tariff {
  settings = "time_zone,kilobyte,cent_rounding\nEurope/London,{kilobyte},{rounding.name}"
  Tariff.load(file => if file == :settings { settings } else { table_text(file) })
}

// Reads these lines as a bill for March 2026. The first of them is line 2.
pub fn march(lines: Str) -> Records { in_london("bill,ann,2026-03-01,2026-03-31\n{lines}") }

// Reads these lines as bills for February to April 2026. The first of them is line 4.
pub fn spring(lines: Str) -> Records {
  in_london("""
    bill,ann,2026-02-01,2026-02-28
    bill,ann,2026-03-01,2026-03-31
    bill,ann,2026-04-01,2026-04-30
    {lines}
    """)
}

// The subscriber has had this plan since January. The first of these lines is line 3.
pub fn march_on(plan: Str, lines: Str = "") -> Records { march(since_january(plan) + lines) }

pub fn march_on_basic(lines: Str = "") -> Records { march_on("basic", lines) }

// The first of these lines is line 5.
pub fn spring_on_basic(lines: Str) -> Records { spring(since_january("basic") + lines) }

fn since_january(plan: Str) -> Text { "plan,2026-01-01 00:00,{plan}\n" }

pub fn in_london(text: Str) -> Records {
  london = tzdata.load("Europe/London") else panic("that's the example's zone")
  Records.parse(text, london, uk_dialing)
}

pub fn utc(text: Str) -> Moment { time.parse("{text}Z") else panic("that's a time") }

pub fn last_months_stints(records: Records, tariff: Tariff = example_tariff()) -> List<Stint> {
  subscription.stints(records.plan_changes, records.calendar.last(), tariff)
}

pub fn months_of(records: Records, tariff: Tariff = example_tariff()) -> List<Repricing> {
  repricing.reprice(records, tariff)
}

// The file's first month is 0.
pub fn report_of(records: Records, tariff: Tariff = example_tariff(), month: Int = 0) -> Text {
  report.bill_check(records, checks.by_month(records, tariff)[month], tariff.settings)
}
