import ./samples { in_london, march_on, march_on_basic, report_of, tariff_set_to, tariff_with }

fn report_with_fee(lines: Str) -> Text { report_of(march_on_basic("fee,basic,9.30\n{lines}")) }

test "a bill that's right has no marks" {
  text = report_with_fee("")
  expect text.contains("Billed    9.30\nRepriced  9.30\nEvery item matches the bill.\n")
  expect not text.contains("DIFFERENCES") and not text.contains("<<<")
}

test "each difference is marked, even if the totals agree" {
  text = report_with_fee(
    "message,2026-03-02 09:00,a,+331,1,0.26\nmessage,2026-03-02 09:00,b,+331,1,0.24"
  )
  expect text.contains("The totals agree, but 2 items differ.")
  expect text.contains("message b to +331 (line 5)    0.24      0.25  0.01 too little\n")
  expect text.contains("repriced 0.25, billed 0.26  <<< 0.01 too much\n")
  expect text.contains("repriced 0.25, billed 0.24  <<< 0.01 too little\n")
}

test "an id can't control the terminal" {
  expect not report_with_fee("message,2026-03-02 09:00,\u{1b}[2J,+331,1,0").contains("\u{1b}")
}

test "a session with parts missing is named beside the verdict" {
  warning =
    "WARNING: data session s1 (line 4) has parts missing, so the prices here may be too low."
  verdict = "No item differs, but parts are missing, so the bill can't be confirmed."
  expect report_with_fee("data,2026-03-02 09:00,s1,2,1,0").contains("\n{verdict}\n{warning}\n")
}

test "each session with parts missing is warned of, however many it lacks" {
  text = report_with_fee("data,2026-03-02 09:00,s1,4,1,0\ndata,2026-03-02 10:00,s2,2,1,0")
  expect text.count("has parts missing") == 2
  expect text.contains("WARNING: the file skips 3 parts of this session")
}

test "amounts of data are shown by the tariff's kilobyte" {
  tariff = tariff_set_to(1024, :nearest)
  records = march_on_basic("data,2026-03-02 09:00:07,s1,1,2048,0")
  text = report_of(records, tariff)
  expect text.contains("""
    basic data: 620 MB, from 2026-03-01 00:00:00 until 2026-04-01 00:00:00
        used 1 MB, leaving 619 MB
    """)
  expect text.contains("""
    2026-03-02 09:00:07  data session s1 (line 3)
        used 2 kB, rounded up to 1 MB (in steps of 1 MB)
        1 MB free from basic data, leaving 619 MB
    """)
}

test "a share of a fee is shown as it's rounded" {
  // 13 of 28 days come to 4.3179.
  tariff = tariff_set_to(1000, :down)
  records = in_london("bill,ann,2026-02-01,2026-02-28\nplan,2026-02-16 12:00,basic")
  expect report_of(records, tariff)
    .contains("13 of 28 days at 9.30 a month: 4.31\n    repriced 4.31,")
}

test "a session from before an add-on isn't shown as after it when the clocks go back" {
  lines = """
    bill,ann,2026-10-01,2026-10-31
    plan,2026-01-01 00:00,basic
    data,2026-10-25 01:30:00+01:00,s1,1,700000000,0
    addon,2026-10-25 01:10:00+00:00,a1,day-pass,1.50
    """

  text = report_of(in_london(lines))
  expect text.contains("\n2026-10-25 01:30:00+01:00  data session s1")
  expect text.contains("unlimited, from 2026-10-25 01:10:00+00:00 until 2026-10-26 01:10:00\n")
}

test "a plan with no allowances says so" {
  tariff = tariff_with(:plans, "bare,1")
  records = march_on("bare")
  expect report_of(records, tariff).contains("ALLOWANCES\nnone\n")
}
