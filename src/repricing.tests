import ./samples {
  example_tariff, in_london, march, march_on, march_on_basic, months_of, spring, spring_on_basic,
  tariff_set_to,
}

fn repriced(lines: Str) -> Repricing { months_of(march(lines))[0] }

fn amounts(items: [Item]) -> List<(Amount, Amount)> {
  items.map(item => (item.repriced, item.billed))
}

test "fees come first, and then the rest in order of time" {
  month = repriced("""
    call,2026-03-09 09:00,c1,+33142685300,60,0.60
    addon,2026-03-05 09:00,a1,day-pass,1.50
    message,2026-03-01 00:00,m1,+33142685300,1,0.25
    plan,2026-01-01 00:00,basic
    fee,basic,9.30
    """)

  expect amounts(month.items) == [(9.30, 9.30), (0.25, 0.25), (1.50, 1.50), (0.60, 0.60)]
  expect (month.repriced, month.billed, month.differences().size) == (11.65, 11.65, 0)
}

test "items with the same time are in the file's order" {
  month = repriced("""
    plan,2026-01-01 00:00,basic
    data,2026-03-09 10:00,s1,2,1,0
    call,2026-03-09 09:00,c1,+33142685300,60,0.01
    addon,2026-03-09 09:00,a1,day-pass,0.02
    data,2026-03-09 09:00,s1,1,1,0.03
    """)

  expect month.items.map(item => item.billed) == [0.00, 0.01, 0.02, 0.03]
}

test "usage from before the first plan is refused, and not priced by that plan" {
  expect repriced(
    "plan,2026-03-10 12:00,basic\ndata,2026-03-10 11:59:59,s1,1,1,0"
  ) fails problems.Problem { line: 3, .. }
}

test "differences that cancel out are still found" {
  month = repriced("""
    plan,2026-01-01 00:00,basic
    fee,basic,9.30
    call,2026-03-09 09:00,c1,+33142685300,60,0.70
    call,2026-03-09 10:00,c2,+33142685300,60,0.50
    """)

  expect month.billed == month.repriced
  expect month.differences().map(item => item.difference()) == [0.10, -0.10]
}

test "each plan's fee is compared, even if it wasn't billed or the plan wasn't held" {
  month = repriced("""
    plan,2026-01-01 00:00,basic
    plan,2026-03-11 00:00,plus
    plan,2026-03-21 00:00,basic
    fee,basic,3.00
    fee,retired,5.00
    fee,basic,3.30
    """)

  expect amounts(month.items) == [(6.30, 6.30), (5.00, 0.00), (0.00, 5.00)]
}

fn prices(records: Records, tariff: Tariff) -> List<Amount> {
  reprice(records, tariff)[0].items.map(item => item.repriced)
}

test "a MB is as large as the tariff's kilobyte makes it" {
  // This is 720 MB of 1024 kB, or nearly 755 MB of 1000 kB. The first 620 MB are free.
  records = march_on_basic("data,2026-03-02 09:00,s1,1,754974720,0")
  expect prices(records, tariff_set_to(1024, :nearest)) == [9.30, 2.00]
  expect prices(records, tariff_set_to(1000, :nearest)) == [9.30, 2.70]
}

test "a charge is rounded to a cent as the tariff says" {
  // The call comes to 0.475, and the session to 0.001.
  records = march_on(
    "plus",
    """
      call,2026-03-02 09:00,c1,+33142685300,95,0
      data,2026-03-02 10:00,s1,1,3100000001,0
      """,
  )

  expect prices(records, tariff_set_to(1000, :nearest)) == [15.50, 0.48, 0.00]
  expect prices(records, tariff_set_to(1000, :up)) == [15.50, 0.48, 0.01]
  expect prices(records, tariff_set_to(1000, :down)) == [15.50, 0.47, 0.00]
}

test "a share of a fee is rounded to a cent as the tariff says" {
  // 13 of 28 days on basic come to 4.3179, and 15 on plus to 8.3036.
  records = in_london(
    "bill,ann,2026-02-01,2026-02-28\nplan,2026-01-01 00:00,basic\nplan,2026-02-14 12:00,plus"
  )

  expect prices(records, tariff_set_to(1000, :nearest)) == [4.32, 8.30]
  expect prices(records, tariff_set_to(1000, :up)) == [4.32, 8.31]
  expect prices(records, tariff_set_to(1000, :down)) == [4.31, 8.30]
}

test "a total that's too large to hold is a failure" {
  expect repriced("plan,2026-01-01 00:00,basic\nfee,a,9e16\nfee,b,9e16") fails money.TooLarge {}
}

test "under another plan, the month starts at the same time and keeps its add-ons" {
  records = march("""
    plan,2026-03-11 00:00,basic
    plan,2026-03-21 00:00,plus
    addon,2026-03-12 09:00,a1,day-pass,1.50
    call,2026-03-13 09:00,c1,+33142685300,40,0.60
    """)

  expect amounts(reprice_on_plan(records, example_tariff(), "plus")[0].items)
    == [(10.50, 0.00), (1.50, 1.50), (0.20, 0.60)]
}

test "each line counts in the month that it begins in" {
  records = spring_on_basic("""
    fee,2026-04-30,basic,9.31
    fee,2026-02-01,basic,9.32
    call,2026-02-28 23:59:59,c1,+33142685300,120,0.01
    addon,2026-04-01 00:00,a1,data-boost,0.02
    """)

  expect months_of(records).map(month => amounts(month.items))
    == [[(9.30, 9.32), (1.20, 0.01)], [(9.30, 0.00)], [(9.30, 9.31), (4.00, 0.02)]]
}

test "ids count across the whole file" {
  (kind, rest) = each(("call", "+331,1,0"), ("data", "1,1,0"), ("addon", "day-pass,0"))
  records = spring_on_basic("{kind},2026-02-02 09:00,x,{rest}\n{kind},2026-03-02 09:00,x,{rest}")
  expect months_of(records) fails problems.Problem { line: 6, .. }
}

test "each month needs a plan" {
  expect reprice(spring("plan,2026-03-01 00:00,basic"), example_tariff()) fails problems.Problem {
    message: "no plan line gives a plan for this month, 2026-02-01 to 2026-02-28",
    ..,
  }
}
