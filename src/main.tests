// These tests run the real main on a simulated machine.
import server/scenarios { CommandResult, read_file, run_command, write_file }
import ./generated/printed { other_warnings }

// Each of these folders has a tariff/, and the cases that run on it. A case is a file of records,
// NAME.csv, and its whole report, NAME.out. Any tables in NAME/ take the place of the tariff's.
const example: [(Str, [u8])] = embed "../example/"
const standard: [(Str, [u8])] = embed "../test/cases/standard/"
const no_data: [(Str, [u8])] = embed "../test/cases/no_data/"

const quiet_month = "bill,ann,2026-03-01,2026-03-31\nplan,2026-01-01 00:00,basic\nfee,basic,9.30\n"

// Runs the scene on a machine that has the command, and these files by their paths.
pub fn with_files(files: Map<Text, Text>, scene: fn()) {
  scenarios.run(main, autostart: false, () => {
    for path, text in files { write_file(path, text) }
    scene()
  })
}

fn tariff_of(folder: [(Str, [u8])]) -> Map<Text, Text> {
  tables = folder.filter(((path, _)) => path.starts_with("tariff/"))
  Map.of(tables, ((path, bytes)) => (Text(path), bytes.utf8_lossy()))
}

// Returns a case's records and its tariff.
fn files_of(folder: [(Str, [u8])], name: Str) -> Map<Text, Text> {
  var files = tariff_of(folder)
  files["{name}.csv"] = text_in(folder, "{name}.csv")
  for (path, bytes) in folder {
    if path.strip_prefix("{name}/") is some(table) { files["tariff/{table}"] = bytes.utf8_lossy() }
  }

  files
}

fn text_in(folder: [(Str, [u8])], path: Str) -> Text {
  (_, bytes) = folder.first_where(((other, _)) => other == path) else panic("there's no {path}")
  bytes.utf8_lossy()
}

// A case that's run with several `options` has a `report` for each.
fn check_case(
  folder: [(Str, [u8])],
  name: Str,
  exit_code: Int,
  options: Str = "",
  report: Str? = none,
) {
  with_files(files_of(folder, name), () => {
    expect run_command("{name}.csv --tariff tariff {options}")
      == CommandResult { exit_code, stdout: text_in(folder, "{report else name}.out") }
  })
}

fn write_dialing(cells: Str) {
  columns = "time_zone,kilobyte,cent_rounding,country_code,national_prefix,international_prefix"
  write_file("tariff/settings.csv", "{columns}\nEurope/London,1000,nearest,{cells}\n")
}

fn refusal(message: Str) -> CommandResult {
  CommandResult { exit_code: 2, stderr: "billcheck: {message}\n" }
}

test "the example is explained, and its differences give exit code 1" with scenarios {
  check_case(example, "march", exit_code: 1)
}

test "the example of two months is explained" with scenarios {
  check_case(example, "months", exit_code: 1)
}

test "a bill that's right gives exit code 0" with scenarios {
  with_files(tariff_of(example), () => {
    write_file("quiet.csv", quiet_month)
    expect run_command("quiet.csv -t tariff").exit_code == 0
  })
}

test "differences that cancel out still give exit code 1" with scenarios {
  with_files(tariff_of(example), () => {
    lines = "message,2026-03-02 09:00,a,+331,1,0.26\nmessage,2026-03-02 09:00,b,+331,1,0.24\n"
    write_file("even.csv", quiet_month + lines)
    expect run_command("even.csv -t tariff").exit_code == 1
  })
}

test "a plan that's held for under a day has one day's allowances, and no fee" with scenarios {
  check_case(standard, each("first_morning", "joined_and_left"), exit_code: 0)
}

test "a short time's share can run out, and what's left is lost at the change" with scenarios {
  check_case(standard, "lost_at_change", exit_code: 0)
}

test "a plan that counts one day still has one day's allowances, and not two" with scenarios {
  check_case(standard, "second_morning", exit_code: 0)
}

test "a bill with parts missing isn't confirmed, and gives exit code 1" with scenarios {
  check_case(standard, each("middle_parts_missing", "first_part_missing"), exit_code: 1)
}

test "a difference is reported as usual when parts are missing too" with scenarios {
  check_case(standard, "parts_missing_and_differs", exit_code: 1)
}

test "--plan gives exit code 0 even if parts are missing" with scenarios {
  check_case(standard, "parts_missing_on_plan", exit_code: 0, options: "--plan plus")
}

test "a session that spans months is rounded once, and has an item in each" with scenarios {
  check_case(standard, "session_spans_months", exit_code: 1)
}

test "a pass is an item in its own month, and what's left is carried to the next" with scenarios {
  check_case(standard, "passes_carried", exit_code: 0)
}

test "what's left of a plan's share rolls over once, and is used first" with scenarios {
  check_case(standard, "rolls_once", exit_code: 1)
}

test "--month has what rolled over from a month that it doesn't print" with scenarios {
  check_case(
    standard,
    "rolls_once",
    exit_code: 0,
    options: "--month 2026-02-10",
    report: "rolls_once_february",
  )
}

test "--plan applies to what rolls over" with scenarios {
  check_case(
    standard,
    "rolls_once",
    exit_code: 0,
    options: "--plan plus --month 2026-03-31",
    report: "rolls_once_on_plan",
  )
}

test "a plan change at midnight stops a rollover, and a later one ends it" with scenarios {
  check_case(standard, "rollover_and_changes", exit_code: 1)
}

test "a part that's missing in an earlier month keeps a bill from being confirmed" with scenarios {
  check_case(standard, "parts_missing_earlier", exit_code: 1, options: "--month 2026-03-01")
}

test "numbers are priced in full, and shown as they were dialed" with scenarios {
  check_case(no_data, "dialed_each_way", exit_code: 0)
}

test "a number that's written in two ways is one record, billed twice" with scenarios {
  check_case(no_data, "dialed_twice", exit_code: 1)
}

test "--plan prices numbers in full too" with scenarios {
  check_case(no_data, "dialed_on_plan", exit_code: 0, options: "--plan plus")
}

test "another country has its own code and prefixes" with scenarios {
  check_case(no_data, "dialed_in_australia", exit_code: 1)
}

test "the international prefix may be the only one" with scenarios {
  check_case(no_data, "dialed_abroad_only", exit_code: 0)
}

test "a refusal gives the number as it was written" with scenarios {
  with_files(tariff_of(no_data), () => {
    write_file("month.csv", quiet_month + "call,2026-03-02 09:00,c1,00493023125000,60,0.60\n")
    expect run_command("month.csv --tariff tariff")
      == refusal("month.csv:4: no prefix in prefixes.csv matches 00493023125000")
  })
}

test "with blank settings, a number is matched as it's written" with scenarios {
  with_files(tariff_of(no_data), () => {
    write_dialing(",,")
    write_file("month.csv", quiet_month + "call,2026-03-02 09:00,c1,02079460000,60,0.00\n")
    expect run_command("month.csv --tariff tariff")
      == refusal("month.csv:4: no prefix in prefixes.csv matches 02079460000")
  })
}

test "a national prefix with no country code is refused on the settings' line" with scenarios {
  with_files(tariff_of(no_data), () => {
    write_dialing(",0,00")
    write_file("month.csv", quiet_month)
    expect run_command("month.csv --tariff tariff") == refusal(
      "tariff/settings.csv:2: country_code and national_prefix have to be given together"
    )
  })
}

test "a prefix that's written as it's dialed is matched and shown in full" with scenarios {
  check_case(standard, "rows_as_dialed", exit_code: 0)
}

test "a prefix that's written in two ways can't have two destinations" with scenarios {
  with_files(tariff_of(standard), () => {
    rows = "+44,landline\n+447,mobile\n+4470,premium\n+44800,freephone\n+33,abroad\n0800,premium"
    write_file("tariff/prefixes.csv", "prefix,destination\n{rows}\n")
    write_file("month.csv", quiet_month)
    expect run_command("month.csv --tariff tariff") == refusal(
      "tariff/prefixes.csv:7: 0800 leads to premium, but an earlier row for +44800 leads to freephone"
    )
  })
}

test "add-ons that outlast the file are used in the order that they really end" with scenarios {
  check_case(standard, "passes_outlast_the_file", exit_code: 0)
}

test "a misspelt optional column is refused" with scenarios {
  (file, column, misspelt) = each(
    ("allowances.csv", "rollover", "Rollover"),
    ("settings.csv", "international_prefix", "International_prefix"),
  )

  with_files(tariff_of(standard), () => {
    text = read_file("tariff/{file}") else panic("the tariff has it")
    write_file("tariff/{file}", text.replace(column, misspelt))
    write_file("month.csv", quiet_month)
    expect run_command("month.csv --tariff tariff") == refusal(
      "tariff/{file}: there's no column named \"{column}\", and the column \"{misspelt}\" is unknown"
    )
  })
}

test "a call that may repeat another under a new id isn't confirmed" with scenarios {
  check_case(standard, "calls_under_two_ids", exit_code: 1)
}

test "a month that earlier rollover could make cheaper isn't confirmed" with scenarios {
  check_case(standard, "rollover_unseen", exit_code: 1)
}

test "a month that no earlier rollover could change is confirmed" with scenarios {
  check_case(standard, "rollover_settled", exit_code: 0, options: "--month 2026-03-01")
}

test "the warnings are for missing parts, then rollover, then calls" with scenarios {
  // This case's allowances.csv also shows that a table with all its columns may have others too.
  check_case(standard, "each_warning", exit_code: 1)
  with_files(files_of(standard, "each_warning"), () => {
    on_plan = run_command("each_warning.csv --tariff tariff --plan basic")
    expect on_plan.exit_code == 0 and other_warnings(on_plan.stdout).is_empty()
  })
}

test "bands and add-ons go by the real time when the clocks go back" with scenarios {
  check_case(standard, "clocks_go_back", exit_code: 0)
}

test "a share of a month is worked out in the tariff's kilobytes, from lines with CR LF"
    with scenarios {
  check_case(standard, "binary_kilobyte", exit_code: 0)
}

test "a long message can use up an allowance, and its charge can be rounded down" with scenarios {
  check_case(standard, "messages_rounded_down", exit_code: 1)
}

test "of two add-ons that end after 9999, the shorter is used up first" with scenarios {
  check_case(standard, "passes_end_after_9999", exit_code: 0)
}

test "--plan with the subscriber's own plan costs the same, and has no warning" with scenarios {
  check_case(standard, "on_own_plan", exit_code: 0, options: "--plan basic")
}

test "a fee with no day is refused once a second bill is added" with scenarios {
  with_files(tariff_of(standard), () => {
    write_file("months.csv", quiet_month + "bill,ann,2026-04-01,2026-04-30\n")
    expect run_command("months.csv --tariff tariff")
      == refusal("months.csv:3: there are several bills, so write fee,DAY,PLAN,BILLED")
  })
}

test "a time that the clocks showed twice is refused without an offset" with scenarios {
  with_files(tariff_of(standard), () => {
    write_file(
      "month.csv",
      """
        bill,ann,2026-10-01,2026-10-31
        fee,basic,9.30
        plan,2026-10-01 00:00,basic
        call,2026-10-25 01:30,c1,02079460000,60,0.00
        """,
    )
    expect run_command("month.csv --tariff tariff") == refusal(
      "month.csv:4: the clocks showed 2026-10-25 01:30 twice, so add an offset like +01:00"
    )
  })
}

test "a prefix that's listed twice is refused, even with the same destination" with scenarios {
  with_files(tariff_of(standard), () => {
    write_file("tariff/prefixes.csv", text_in(standard, "tariff/prefixes.csv") + "+447,mobile\n")
    write_file("month.csv", quiet_month)
    expect run_command("month.csv --tariff tariff")
      == refusal("tariff/prefixes.csv:7: +447 is listed twice")
  })
}

test "a gap between months is refused, and no report is printed" with scenarios {
  with_files(tariff_of(example), () => {
    write_file(
      "months.csv",
      """
        bill,ann,2026-01-01,2026-01-31
        bill,ann,2026-03-01,2026-03-31
        plan,2026-01-01 00:00,basic
        fee,2026-01-01,basic,9.30
        fee,2026-03-01,basic,9.30
        """,
    )
    expect run_command("months.csv --tariff tariff") == refusal(
      `months.csv:2: FIRST_DAY is "2026-03-01", but has to be the day after 2026-01-31, when the month on line 1 ends`
    )
  })
}

// Only February's fee is billed right.
const two_months = """
  bill,ann,2026-02-01,2026-02-28
  bill,ann,2026-03-01,2026-03-31
  plan,2026-01-01 00:00,basic
  fee,2026-02-01,basic,9.30
  data,2026-02-28 23:00,s1,1,1,0
  data,2026-03-01 01:00,s1,2,1,0
  """

test "--month prints just that month's report, and gives its exit code" with scenarios {
  with_files(tariff_of(example), () => {
    write_file("two.csv", two_months)
    (option, exit_code) = each(("", 1), ("--plan plus", 0))
    february = run_command("two.csv -t tariff {option} --month 2026-02-{each("01", "28")}")
    march = run_command("two.csv -t tariff {option} --month 2026-03-31")
    expect (february.exit_code, march.exit_code) == (0, exit_code)
    expect run_command("two.csv -t tariff {option}")
      == CommandResult { exit_code, stdout: "{february.stdout}\n{march.stdout}" }
  })
}

test "--month still refuses bad input in another month, and a day that's in none" with scenarios {
  with_files(files_of(example, "march"), () => {
    write_file("two.csv", "{two_months}\ncall,2026-03-02 09:00,c1,999,60,0")
    expect run_command("two.csv -t tariff --month 2026-02-01")
      == refusal("two.csv:7: no prefix in prefixes.csv matches 999")

    day = each("2026-02-28", "2026-04-01")
    expect run_command("march.csv -t tariff --month {day}") == refusal(
      "march.csv: --month is {day}, but has to be in the bill's month, 2026-03-01 to 2026-03-31"
    )
    expect run_command("march.csv -t tariff --month 2026-03").exit_code == 2
  })
}

test "--help says what exit code 1 means" with scenarios {
  with_files(tariff_of(example), () => {
    expect run_command("--help").stdout
      .contains("Exits with 1 if any item differs or a session has parts missing")
  })
}

test "bad input is named by its file and line, and nothing is printed" with scenarios {
  with_files(files_of(example, "march"), () => {
    write_file("bad.csv", quiet_month + "call,2026-03-02 09:00,c1,999,60,0\n")
    expect run_command("bad.csv -t tariff")
      == refusal("bad.csv:4: no prefix in prefixes.csv matches 999")

    write_file("bad.csv", quiet_month + "fee,a,9e16\nfee,b,9e16\n")
    expect run_command("bad.csv -t tariff")
      == refusal("a charge or a total is too large to work out")

    expect run_command("none.csv -t tariff") == refusal("none.csv: no such file or folder")
    expect run_command("march.csv").exit_code == 2

    write_file("tariff/bands.csv", "band,days,from,to\n")
    expect run_command("march.csv -t tariff/")
      == refusal("tariff/bands.csv: mon 00:00 is in no band")
  })
}

test "--plan prices the same month under another plan" with scenarios {
  with_files(files_of(example, "march"), () => {
    on_plus = run_command("march.csv -t tariff --plan plus")
    expect on_plus.exit_code == 0
    expect on_plus.stdout.contains("Billed    19.90\nRepriced  18.79\nOn plus   21.03\n")
    expect on_plus.stdout.contains("On plus, the month would have cost 2.24 more.")
    expect on_plus.stdout.contains("would cost 0.00, billed 0.75\n")
    expect not on_plus.stdout.contains("RAN OUT") and not on_plus.stdout.contains("<<<")

    on_basic = run_command("march.csv -t tariff --plan basic").stdout
    expect on_basic.contains("On basic, the month would have cost 2.39 less.")
    expect on_basic.contains("RAN OUT in call c5 (line 12) of 2026-03-24 20:30:00, after 15 min")

    write_file("quiet.csv", quiet_month)
    expect run_command("quiet.csv -t tariff -p basic").stdout.contains("would have cost the same.")
    expect run_command("march.csv -t tariff -p max")
      == refusal("tariff/plans.csv: there's no plan named max, only basic, plus")
  })
}

test "--plan also warns beside its verdict that a session has parts missing" with scenarios {
  with_files(files_of(example, "march"), () => {
    write_file("skips.csv", quiet_month + "data,2026-03-02 09:00,s1,2,1,0\n")
    warning =
      "WARNING: data session s1 (line 4) has parts missing, so the prices here may be too low."
    expect run_command("skips.csv -t tariff -p plus").stdout.contains("is for plus.\n{warning}\n")
    expect not run_command("march.csv -t tariff -p plus").stdout.contains("WARNING")
  })
}
