// billcheck RECORDS --tariff FOLDER [--plan NAME]
import cli
import io
import system
import ./money
import ./problems { File, Problem }
import ./records { Records }
import ./report
import ./repricing
import ./sessions
import ./tariff { Tariff }

// Reprices a subscriber's months, explains each item, and marks where the bill differs.
// Exits with 1 if any item differs or a session has parts missing (but not with --plan),
// and with 2 for bad input.
data Options {
  records: cli.File,  // the subscriber's file of typed lines
  tariff: cli.File,   // the folder with the carrier's tables
  plan: Text?,        // price each month under this plan instead
}

Options is cli.Cli {
  records as "RECORDS", tariff as "-t --tariff FOLDER", plan as "-p --plan NAME"
}

// There's a report for each month.
data Answer { reports: List<Text>, exit_code: u8 }

fn run(options: Options) -> Answer {
  tariff = Tariff.load(file => io.read_text("{options.tariff.path()}/{file.name}.csv"))
  records = Records.parse(io.read_text(options.records.path()), tariff.settings.zone)
  plan = options.plan else return check_bills(records, tariff)

  own = repricing.reprice(records, tariff)
  other = repricing.reprice_on_plan(records, tariff, plan)
  reports = List.filled_by(
    own.size,
    i => report.plan_comparison(records, own[i], other[i], plan, tariff.settings),
  )
  Answer { reports, exit_code: 0 }
}

fn check_bills(records: Records, tariff: Tariff) -> Answer {
  // The exit code is 0 just when no item differs and the file skips no part of any session.
  claim if succeeds and repricing.reprice(records, tariff) returns months {
    is_right = every priced in months {
      every item in priced.items { item.billed == item.repriced }
    }

    result.exit_code == if is_right and not sessions.skips_a_part(records.usage) { 0 } else { 1 }
  }

  months = repricing.reprice(records, tariff)
  Answer {
    reports: months.map(month => report.bill_check(records, month, tariff.settings)),
    exit_code: if months.all(month => month.verdict() == :confirmed) { 0 } else { 1 },
  }
}

fn describe(problem: Problem, options: Options) -> Text {
  file = if problem.file == :records {
    Text(options.records.text())
  } else {
    "{options.tariff.text().trim_suffix("/")}/{problem.file.name}.csv"
  }

  if problem.line is some(line) {
    "{file}:{line}: {problem.message}"
  } else {
    "{file}: {problem.message}"
  }
}

fn main() -> u8 {
  options = cli.read<Options>("billcheck") catch e { return cli.report(e) }
  answer = run(options) catch e {
    message = match e {
      Problem(problem) => describe(problem, options)
      money.TooLarge(_) => "a charge or a total is too large to work out"
      io.Error(error) => "{error.unquoted()}"
    }

    return io.report(2, "billcheck: {system.unquoted_line(message)}")
  }

  io.with_stdout(
    add => for i, text in answer.reports {
      if i > 0 { add("\n") }
      add(text)
    }
  ) catch e {
    return io.report(3, "billcheck: the output is incomplete: {e}")
  }

  answer.exit_code
}
