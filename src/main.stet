// billcheck RECORDS --tariff FOLDER [--plan NAME] [--month DAY]
import cli
import io
import system
import time
import ./calendar { Calendar }
import ./checks
import ./money
import ./problems { File, Problem }
import ./records { Records }
import ./report
import ./repricing
import ./sessions
import ./tariff { Tariff }
import ./twins

// Reprices a subscriber's months, explains each item, and marks where the bill differs.
// Exits with 1 if any item differs or a session has parts missing, or for any other warning
// (but not with --plan), and with 2 for bad input.
data Options {
  records: cli.File,  // the subscriber's file of typed lines
  tariff: cli.File,   // the folder with the carrier's tables
  plan: Text?,        // price each month under this plan instead
  month: time.Date?,  // print just the month with this day, and exit with its code
}

Options is cli.Cli {
  records as "RECORDS",
  tariff as "-t --tariff FOLDER",
  plan as "-p --plan NAME",
  month as "-m --month DAY"
}

// There's a report for each month that's shown.
data Answer { reports: List<Text>, exit_code: u8 }

fn run(options: Options) -> Answer {
  tariff = Tariff.load(file => io.read_text("{options.tariff.path()}/{file.name}.csv"))
  text = io.read_text(options.records.path())
  records = Records.parse(text, tariff.settings.zone, tariff.settings.dialing)
  shown = months_to_show(records.calendar, options.month)
  plan = options.plan else return check_bills(records, tariff, shown)

  own = repricing.reprice(records, tariff)
  other = repricing.reprice_on_plan(records, tariff, plan)
  reports = shown.map(i => report.plan_comparison(records, own[i], other[i], plan, tariff.settings))
  Answer { reports, exit_code: 0 }
}

// Returns the months' positions. The others are still priced, since they may change these.
fn months_to_show(calendar: Calendar, chosen: time.Date?) -> List<Int> {
  claim if chosen is none { succeeds and result == range_list(0, calendar.months.size) }
  claim if succeeds and chosen is some(day) {
    result is [i] and calendar.months[i].first_day <= day <= calendar.months[i].last_day
  }

  day = chosen else return List.filled_by(calendar.months.size, i => i)
  place = calendar.find_day(day)
    else fail problems.in_file(:records, "--month is {day}, but has to be in {calendar.describe()}")
  [place]
}

fn check_bills(records: Records, tariff: Tariff, shown: [Int]) -> Answer {
  // The exit code is 0 just when no month that's shown has an item that differs, a line of a
  // session that skips a part, or one call under two ids, and none could be cheaper for rollover
  // from before the file.
  claim if succeeds
      and repricing.reprice(records, tariff) returns months
      and checks.unseen_rollover(records, tariff) returns rolled_in
      and repricing.reprice(records, tariff, rolled_in) returns supposed {
    is_right = every i in shown {
      (every item in months[i].items { item.billed == item.repriced })
        and not sessions.month_skips_a_part(records.calendar.months[i], records.usage)
        and not twins.has_any_in(records.calendar.months[i], records.usage)
        and supposed[i].repriced >= months[i].repriced
    }

    result.exit_code == if is_right { 0 } else { 1 }
  }

  // If every month is shown, no skipped part goes unnoticed. Unlike the claim above, this goes by
  // the whole file and not by its months, and it doesn't suppose that either pricing succeeds.
  claim if succeeds
      and shown == range_list(0, records.calendar.months.size)
      and sessions.any_session_skips_a_part(records.usage) {
    result.exit_code == 1
  }

  proof sessions.skipped_part_is_in_a_month(records)
  checked = checks.by_month(records, tariff)
  Answer {
    reports: shown.map(i => report.bill_check(records, checked[i], tariff.settings)),
    exit_code: if shown.all(i => checked[i].verdict() == :confirmed) { 0 } else { 1 },
  }
}

fn describe(problem: Problem, options: Options) -> Text {
  file = if problem.file == :records {
    Text(options.records.text())
  } else {
    "{options.tariff.text().trim_suffix("/")}/{problem.file.name}.csv"
  }

  if problem.line is some(line) {
    "{file}:{line}: {problem.message}"
  } else {
    "{file}: {problem.message}"
  }
}

fn main() -> u8 {
  options = cli.read<Options>("billcheck") catch e { return cli.report(e) }
  answer = run(options) catch e {
    message = match e {
      Problem(problem) => describe(problem, options)
      money.TooLarge(_) => "a charge or a total is too large to work out"
      io.Error(error) => "{error.unquoted()}"
    }

    return io.report(2, "billcheck: {system.unquoted_line(message)}")
  }

  io.with_stdout(
    add => for i, text in answer.reports {
      if i > 0 { add("\n") }
      add(text)
    }
  ) catch e {
    return io.report(3, "billcheck: the output is incomplete: {e}")
  }

  answer.exit_code
}
