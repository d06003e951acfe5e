import ./problems { Problem }
import ./samples { example_tariff, last_months_stints, march, march_on_basic }

// Rates these lines of March on basic. The first of them is line 3.
fn rated_on_basic(lines: Str) -> List<Rated> {
  records = march_on_basic(lines)
  tariff = example_tariff()
  stints = last_months_stints(records)
  var rated = rate_all(sessions.join(records.usage), stints, tariff)
  _ = cover_all(edit rated, records.calendar, [stints], subscription.addons(records, tariff), [])
  rated
}

fn cost(rated: Rated) -> Amount {
  rated.cost_before(march("").calendar.last().end, example_tariff().settings)
}

fn costs(lines: Str) -> List<Amount> { rated_on_basic(lines).map(rated => cost(rated)) }

fn charged_units(rated: Rated) -> List<Int> { rated.parts.map(part => part.split.charged) }

test "the longest prefix sets the rate, and whether minutes cover the call" {
  expect costs("""
    call,2026-03-02 09:00,mobile,+447700900001,61,0
    call,2026-03-02 09:10,premium,+447010000000,61,0
    call,2026-03-02 09:20,freephone,+448001111,61,0
    call,2026-03-02 09:30,unanswered,+33142685300,0,0
    """)
    == [0.00, 1.80, 0.00, 0.00]
}

test "a number has the same rate and allowances, however it was dialed" {
  start = each("+44", "0044", "0")
  expect costs("""
    call,2026-03-02 09:00,mobile,{start}7700900001,3721,0
    call,2026-03-02 08:00,premium,{start}7010000000,61,0
    message,2026-03-02 09:20,text,{start}7700900001,1,0
    """)
    == [0.25, 1.80, 0.00]
}

test "a number with no prefix is refused as it was written" {
  expect rated_on_basic("call,2026-03-02 09:00,c1,0015550100,1,0") fails Problem {
    line: 3,
    message: "no prefix in prefixes.csv matches 0015550100",
    ..,
  }
}

test "a call is in the band that it starts in, by the local clock" {
  expect costs("""
    call,2026-03-02 09:00,all-minutes,+442079460000,3720,0
    call,2026-03-27 18:59:59Z,winter,+442079460000,120,0
    call,2026-03-30 18:00:00Z,summer,+442079460000,120,0
    """)
    == [0.00, 0.40, 0.10]
}

test "an add-on that's bought during a session covers only the later parts" {
  session = rated_on_basic("""
    data,2026-03-10 11:00,s1,1,630000001,0
    addon,2026-03-10 11:30,a1,data-boost,4
    data,2026-03-10 12:00,s1,2,5000001,0
    """)[0]

  expect session.billable() == 636_000_000
  expect charged_units(session) == [10_000_001, 0]
}

test "an add-on doesn't cover a record that began a microsecond before it was bought" {
  session = rated_on_basic("""
    data,2026-03-10 11:00:00.000001{each("", "Z")},s1,1,630000000,0
    addon,2026-03-10 11:00:00.000002{each("", "Z")},a1,day-pass,1.50
    """)[0]

  expect charged_units(session) == [10_000_000]
}

test "sessions that overlap share an allowance in order of time" {
  expect rated_on_basic("""
    data,2026-03-10 11:00,long,1,300000000,0
    data,2026-03-10 13:00,long,2,300000000,0
    data,2026-03-10 12:00,short,1,300000000,0
    """)
      .map(rated => charged_units(rated))
    == [[0, 280_000_000], [0]]
}

test "a session's parts with the same time use an allowance in the order of their numbers" {
  session = rated_on_basic("""
    data,2026-03-10 11:00,s1,2,400000000,0
    data,2026-03-10 11:00,s1,1,400000000,0
    """)[0]

  expect charged_units(session) == [0, 180_000_000]
}

test "a session that spans a plan change is rounded by the old plan, and priced by both" {
  session = rated_on_basic("""
    data,2026-03-31 11:00,s1,1,610000000,0
    plan,2026-03-31 12:00,plus
    data,2026-03-31 13:00,s1,2,110000001,0
    """)[0]

  expect charged_units(session) == [10_000_000, 11_000_000]
  expect cost(session) == 0.31
}

test "usage that the tables can't price is refused" {
  expect rated_on_basic("call,2026-03-02 09:00,c1,+15550100,1,0") fails Problem {
    line: 3,
    message: "no prefix in prefixes.csv matches +15550100",
    ..,
  }

  expect rated_on_basic("message,2026-03-02 09:00,m1,+442079460000,1,0") fails Problem {
    line: 3,
    message: "rates.csv has no row for basic,message,landline,peak",
    ..,
  }

  record = march("data,2026-03-02 09:00,s1,1,1,0").usage[0]
  expect terms_for(record, none, [], example_tariff()) fails Problem {
    message: "data session s1 part 1 is from before the first plan began",
    ..,
  }
}
