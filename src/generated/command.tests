// Runs the real main on generated files, and compares what it prints with the model.
import server/scenarios { run_command, write_file }
import ../main { with_files }
import ./cases { Case, Place, show_cents }
import ./files { files_for, rightly_billed, with_next_month }
import ./model
import ./printed {
  check_differences, check_items, check_running_out, check_verdict, has_row, other_warnings,
}

test "generated months are printed as the model prices them" (case: Case, only: Place?)
    with scenarios {
  with_files(files_for(case), () => {
    option = if case.other_plan is some(plan) { " --plan {plan.name}" } else { "" }
    (exit_code, reports) = run_months("records.csv --tariff .{option}", case, only)

    months = model.model(case)
    own = model.model(Case { ..case, other_plan: none })
    var is_confirmed = true
    for month, report in reports {
      (top, some(items)) = report.cut_text("\nITEMS\n") else panic("the items come last")
      expected = months[month]
      expect has_row(top, "Billed {show_cents(own[month].billed)}")
      expect has_row(top, "Repriced {show_cents(own[month].repriced)}")
      if case.other_plan is some(plan) {
        expect has_row(top, "On {plan.name} {show_cents(expected.repriced)}")
        expect other_warnings(top).is_empty()
      } else {
        check_differences(
          top,
          expected,
          model.skips_a_part(case, month),
          model.warnings_in(case, month),
        )
        if model.has_a_warning(case, month)
            or expected.items.any((_, item) => item.billed != item.repriced) {
          is_confirmed = false
        }
      }

      check_running_out(top, expected)
      check_items(items, expected, case)
    }

    expect exit_code == if is_confirmed { 0 } else { 1 }
  })
}

test "a month that's billed right is confirmed unless it has a warning" (drawn: Case, only: Place?)
    with scenarios {
  case = Case { ..drawn, other_plan: none }
  with_files(files_for(case), () => {
    write_file("right.csv", rightly_billed(case))
    (exit_code, reports) = run_months("right.csv --tariff .", case, only)
    for month, report in reports {
      check_verdict(
        report,
        differs: false,
        skips_a_part: model.skips_a_part(case, month),
        warnings: model.warnings_in(case, month),
      )
    }

    expect exit_code
      == if reports.any((month, _) => model.has_a_warning(case, month)) { 1 } else { 0 }
  })
}

test "a later month with no usage changes nothing in the earlier reports" (case: Case)
    with scenarios {
  with_files(files_for(case), () => {
    write_file("longer.csv", with_next_month(case))
    option = if case.other_plan is some(plan) { " --plan {plan.name}" } else { "" }
    reports = run_command("records.csv --tariff .{option}").stdout
    longer = run_command("longer.csv --tariff .{option}").stdout
    expect longer.count("Bill for ann, ") == case.last_month + 2
    expect longer.first_bytes(reports.size + 1) == "{reports}\n"
  })
}

// Returns the exit code, and each report by its month. With `only`, it asks for just one.
fn run_months(args: Str, case: Case, only: Place?) -> (Int, Map<Int, Text>) {
  var months = List.filled_by(case.last_month + 1, month => month), option = ""
  if only is some(month) and months.has(month) {
    months = [month]
    option = " --month {case.calendar.date(month, 15)}"
  }

  printed = run_command("{args}{option}")
  reports = printed.stdout.trim_prefix("Bill for ann, ")
    .split_text("\nBill for ann, ")
    .map(text => Text(text))
  expect reports.map(report => Text(report.cut(' ').0))
    == months.map(month => case.calendar.date(month, 1))
  (printed.exit_code, Map.of(months, month => (month, reports[month - months[0]])))
}
