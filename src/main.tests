// These tests run the real main on a simulated machine that has the example's files.
import server/scenarios { CommandResult, run_command, write_file }
import ./samples { table_text }

const march_records: [u8] = embed "../example/march.csv"
const march_report: [u8] = embed "../example/march.out"

const quiet_month = "bill,ann,2026-03-01,2026-03-31\nplan,2026-01-01 00:00,basic\nfee,basic,9.30\n"

fn with_example(scene: fn()) {
  scenarios.run(main, autostart: false, files: [("march.csv", march_records)], () => {
    for file in File.all {
      if file != :records { write_file("tariff/{file.name}.csv", table_text(file)) }
    }

    scene()
  })
}

fn refusal(message: Str) -> CommandResult {
  CommandResult { exit_code: 2, stderr: "billcheck: {message}\n" }
}

test "the example is explained, and its differences give exit code 1" with scenarios {
  with_example(() => {
    expect run_command("march.csv --tariff tariff")
      == CommandResult { exit_code: 1, stdout: march_report.utf8_lossy() }
  })
}

test "a bill that's right gives exit code 0" with scenarios {
  with_example(() => {
    write_file("quiet.csv", quiet_month)
    expect run_command("quiet.csv -t tariff").exit_code == 0
  })
}

test "bad input is named by its file and line, and nothing is printed" with scenarios {
  with_example(() => {
    write_file("bad.csv", quiet_month + "call,2026-03-02 09:00,c1,999,60,0\n")
    expect run_command("bad.csv -t tariff")
      == refusal("bad.csv:4: no prefix in prefixes.csv matches 999")

    write_file("bad.csv", quiet_month + "fee,a,9e16\nfee,b,9e16\n")
    expect run_command("bad.csv -t tariff")
      == refusal("a charge or a total is too large to work out")

    expect run_command("none.csv -t tariff") == refusal("none.csv: no such file or folder")
    expect run_command("march.csv").exit_code == 2

    write_file("tariff/bands.csv", "band,days,from,to\n")
    expect run_command("march.csv -t tariff/")
      == refusal("tariff/bands.csv: mon 00:00 is in no band")
  })
}

test "--plan prices the same month under another plan" with scenarios {
  with_example(() => {
    on_plus = run_command("march.csv -t tariff --plan plus")
    expect on_plus.exit_code == 0
    expect on_plus.stdout.contains("Billed    19.90\nRepriced  18.79\nOn plus   21.03\n")
    expect on_plus.stdout.contains("On plus, the month would have cost 2.24 more.")
    expect on_plus.stdout.contains("would cost 0.00, billed 0.75\n")
    expect not on_plus.stdout.contains("RAN OUT") and not on_plus.stdout.contains("<<<")

    on_basic = run_command("march.csv -t tariff --plan basic").stdout
    expect on_basic.contains("On basic, the month would have cost 2.39 less.")
    expect on_basic.contains("RAN OUT in call c5 (line 12) of 2026-03-24 20:30:00, after 15 min")

    write_file("quiet.csv", quiet_month)
    expect run_command("quiet.csv -t tariff -p basic").stdout.contains("would have cost the same.")
    expect run_command("march.csv -t tariff -p max")
      == refusal("tariff/plans.csv: there's no plan named max, only basic, plus")
  })
}

test "--plan also warns beside its verdict that a session has parts missing" with scenarios {
  with_example(() => {
    write_file("gap.csv", quiet_month + "data,2026-03-02 09:00,s1,2,1,0\n")
    warning =
      "WARNING: data session s1 (line 4) has parts missing, so the prices here may be too low."
    expect run_command("gap.csv -t tariff -p plus").stdout.contains("is for plus.\n{warning}\n")
    expect not run_command("march.csv -t tariff -p plus").stdout.contains("WARNING")
  })
}
