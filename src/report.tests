import ./samples { example_tariff, march }

fn report_on(lines: Str) -> Text {
  records = march("plan,2026-01-01 00:00,basic\nfee,basic,9.30\n{lines}")
  tariff = example_tariff()
  bill_check(records, repricing.reprice(records, tariff), tariff.settings)
}

test "a bill that's right has no marks" {
  text = report_on("")
  expect text.contains("Billed    9.30\nRepriced  9.30\nEvery item matches the bill.\n")
  expect not text.contains("DIFFERENCES") and not text.contains("<<<")
}

test "each difference is marked, even if the totals agree" {
  text = report_on("message,2026-03-02 09:00,a,+331,1,0.26\nmessage,2026-03-02 09:00,b,+331,1,0.24")
  expect text.contains("The totals agree, but 2 items differ.")
  expect text.contains("message b to +331 (line 5)    0.24      0.25  0.01 too little\n")
  expect text.contains("repriced 0.25, billed 0.26  <<< 0.01 too much\n")
  expect text.contains("repriced 0.25, billed 0.24  <<< 0.01 too little\n")
}

test "an id can't control the terminal" {
  expect not report_on("message,2026-03-02 09:00,\u{1b}[2J,+331,1,0").contains("\u{1b}")
}

test "a session with parts missing is named beside the verdict" {
  warning =
    "WARNING: data session s1 (line 4) has parts missing, so the prices here may be too low."
  expect report_on("data,2026-03-02 09:00,s1,2,1,0").contains("matches the bill.\n{warning}\n")
}
