import ./problems { Problem }
import ./samples { example_tariff, last_months_stints, march, spring, tariff_with, utc }

fn stints_of(lines: Str) -> List<Stint> { last_months_stints(march(lines)) }

fn days_of(lines: Str) -> List<(Text, Int)> {
  stints_of(lines).map(stint => (stint.plan.name, stint.days))
}

test "only the plans that were in force this month count" {
  expect days_of("""
    plan,2026-04-01 00:00,plus
    plan,2026-03-10 00:00,basic
    plan,2025-06-01 00:00,basic
    plan,2024-01-01 00:00,retired
    """)
    == [("basic", 31)]
  expect days_of("plan,2026-01-01 00:00,basic\nplan,2026-03-01 00:00,plus") == [("plus", 31)]
}

test "the day of a change belongs to the new plan" {
  clock = each("00:00:00", "23:59:59")
  expect days_of("plan,2026-01-01 00:00,basic\nplan,2026-03-21 {clock},plus")
    == [("basic", 20), ("plus", 11)]
}

test "a plan that's left on the day that it's taken gets no days" {
  expect days_of("""
    plan,2026-03-05 09:00,basic
    plan,2026-03-30 10:00,plus
    plan,2026-03-30 11:00,basic
    """)
    == [("basic", 25), ("plus", 0), ("basic", 2)]
}

test "a fee and an allowance are shared out by days" {
  stint = stints_of("plan,2026-03-21 12:00,plus")[0]
  expect (stint.from, stint.until.moment())
    == (utc("2026-03-21 12:00:00"), utc("2026-03-31 23:00:00"))
  expect stint.fee(:nearest) == 5.50
  expect [0, 31, 100].map(size => stint.share_of(size)) == [0, 11, 36]
}

test "a time on a plan that counts no days has no fee, and one day's allowances" {
  until = each("00:00:00.000001", "23:59:59.999999")
  stint = stints_of("plan,2026-01-01 00:00,basic\nplan,2026-03-01 {until},plus")[0]
  expect (stint.days, stint.fee(:up)) == (0, 0.00)
  expect [0, 1, 31, 32].map(size => stint.share_of(size)) == [0, 1, 1, 2]
}

test "the plan has to be known" {
  expect stints_of(each("", "plan,2026-04-01 00:00,basic")) fails Problem { line: none, .. }
  expect stints_of("plan,2026-03-01 00:00,max") fails Problem { line: 2, .. }
  expect stints_of("plan,2026-03-01 00:00,basic\nplan,2026-03-01 00:00,plus") fails Problem {
    line: 3,
    message: "line 2 starts another plan at the same time",
    ..,
  }
}

test "an add-on lasts for its days, even past the month" {
  tariff = tariff_with(:addons, "lifetime,1,9223372036854775807")
  bought = addons(
    march("""
      addon,2026-03-02 08:00,a1,day-pass,1.50
      addon,2026-03-31 08:00,a2,day-pass,1.50
      addon,2026-03-02 08:00,a3,data-boost,4
      addon,2026-03-02 08:00,a4,lifetime,1
      """),
    tariff,
  )

  expect bought.map(one => one.until.moment())
    == [utc("2026-03-03 08:00:00"), utc("2026-04-01 07:00:00"), utc("2026-03-31 23:00:00"), none]
}

test "an add-on runs on into later months, unless it has no days" {
  bought = addons(
    spring("""
      addon,2026-02-28 08:00,a1,day-pass,1.50
      addon,2026-02-28 08:00,a2,data-boost,4
      addon,2026-03-01 00:00,a3,data-boost,4
      addon,2026-02-28 08:00,a4,lifetime,1
      """),
    tariff_with(:addons, "lifetime,1,9223372036854775807"),
  )

  expect bought.map(one => one.until.moment())
    == [utc("2026-03-01 08:00:00"), utc("2026-03-01 00:00:00"), utc("2026-03-31 23:00:00"), none]
}

test "an add-on's days are 24 hours each, even if the clocks change" {
  bought = addons(march("addon,2026-03-23 08:00,a1,week,1"), tariff_with(:addons, "week,1,7"))
  expect bought[0].until.moment() == utc("2026-03-30 08:00:00")
}

test "a repeated purchase is one add-on, and has to agree with the first" {
  tariff = example_tariff()
  line = "addon,2026-03-02 08:00,a1,day-pass,1.50"
  expect addons(march("{line}\n{line}"), tariff).map(one => (one.repeats, one.billed))
    == [([3], 3.00)]
  other = each("08:01,a1,day-pass", "08:00,a1,data-boost", "08:00,a2,unknown")
  expect addons(march("{line}\naddon,2026-03-02 {other},1"), tariff) fails Problem { line: 3, .. }
}
