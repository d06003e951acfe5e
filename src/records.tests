import ./samples { in_london, march, spring, utc }

test "each type of line is read" {
  records = march("""
    plan,2026-01-15 12:00,basic
    # A comment, with a "quote.
    fee, basic, 9.30,,,

    addon,2026-03-02T08:00:00,a1,day-pass,1.50
    call,2026-03-02 09:15:00,c1,"+442079460000",125,0.30
    message,2026-03-02 09:16:00,m1,+447700900001,2,0
    data,2026-03-02 09:17:00,s1,3,1500,0.02
    """)

  expect records.subscriber == "ann"
  expect records.plan_changes
    == [PlanChange { line: 2, at: utc("2026-01-15 12:00:00"), plan: "basic" }]
  expect records.fees
    == [Fee { line: 4, at: utc("2026-03-01 00:00:00"), plan: "basic", billed: 9.30 }]
  expect records.purchases == [
    Purchase { line: 6, at: utc("2026-03-02 08:00:00"), id: "a1", addon: "day-pass", billed: 1.50 },
  ]
  expect records.usage.map(
    record => (record.service, record.number?.written, record.part, record.used)
  ) == [(:call, "+442079460000", 1, 125), (:message, "+447700900001", 1, 2), (:data, none, 3, 1500)]
}

fn time_of(text: Str) -> Moment { march("plan,{text},basic").plan_changes[0].at }

test "a time is on the carrier's clock, unless it has an offset" {
  expect time_of("2026-03-30 12:00:00") == utc("2026-03-30 11:00:00")
  expect time_of("2026-03-30T12:00:00Z") == utc("2026-03-30 12:00:00")
  expect time_of("2026-10-25 01:30:00+01:00") == utc("2026-10-25 00:30:00")
}

fn refusal(line: Str) -> Text {
  _ = march(line) catch problem {
    expect problem.line == 2
    return problem.message
  }

  "accepted"
}

type MinuteOfDay = Int where 0 <= it < 24 * 60

test "each way to write a time may have an offset" (minute: MinuteOfDay) {
  clock = "{(minute / 60).zero_pad(2)}:{(minute % 60).zero_pad(2)}{each("", ":59", ":59.5")}"
  text = "2026-07-01{each(" ", "T")}{clock}"
  (offset, later) = each(("+01:00", 0h), ("Z", 1h), ("-03:30", 270m))
  expect time_of(text + offset) == time_of(text) + later
}

type Digit = Int where 0 <= it <= 9

test "a time is read exactly, or else refused" (digits: [Digit; 12]) {
  fraction = digits[..each(1..=12)].map(digit => "{digit}").join("") + each("", "0000000")
  text = "2026-07-01{each(" ", "T")}12:00:00.{fraction}{each("", "+01:00")}"
  picoseconds = fraction.pad_end(12, '0')[..12].parse_digits(10) else panic("they're digits")
  if picoseconds % 1_000_000 == 0 {
    expect time_of(text) == utc("2026-07-01 11:00:00") + 1us * (picoseconds / 1_000_000)
  } else {
    expect refusal("plan,{text},basic")
      == `TIME is "` + text + `", but has to be no finer than a microsecond`
  }
}

test "a time that isn't exactly one moment is refused" {
  expect refusal("plan,2026-03-29 01:30:00,basic") == "the clocks skipped 2026-03-29 01:30:00"
  expect refusal("plan,2026-10-25 01:30:00,basic").contains("twice")
  expect refusal("addon,2026-03-14,a1,day-pass,1.50").starts_with("TIME is")
}

test "a time that the clocks showed twice is accepted once it has the offset that was asked for" {
  expect refusal("plan,2026-10-25 01:30,basic").ends_with("add an offset like +01:00")
  expect time_of("2026-10-25 01:30+01:00") == utc("2026-10-25 00:30:00")
}

test "usage and purchases have to be in the month, by the carrier's clock" {
  expect refusal("data,2026-03-01 00:00:00,s1,1,1,0") == "accepted"
  expect refusal("data,2026-03-31 23:59:59,s1,1,1,0") == "accepted"
  expect refusal("data,2026-03-31 23:00:00Z,s1,1,1,0").contains("in the bill's month")
  expect refusal("addon,2026-02-28 23:59:59,a1,day-pass,0").contains("in the bill's month")
}

test "a fee may name any day of its month" {
  expect march("fee,2026-03-{each("01", "15", "31")},basic,9.30").fees
    == march("fee,basic,9.30").fees
  expect refusal("fee,{each("2026-02-28", "2026-04-01")},basic,9.30")
    .contains("in the bill's month")
  expect refusal("fee,2026-03-01,basic,x") == `BILLED is "x", but has to be like 0.30`
}

test "a malformed line is refused" {
  expect refusal("fax,1")
    == `the type is "fax", but has to be one of bill, plan, fee, addon, call, message, data`
  expect refusal(each("fee,basic", "fee,,1", "fee,,basic,1", "fee,2026-03-01,basic,1,2"))
    == "expected fee,PLAN,BILLED or fee,DAY,PLAN,BILLED"
  expect refusal("fee,basic,1,2") == `DAY is "basic", but has to be like 2026-03-01`
  expect refusal("fee,basic,-1") == `BILLED is "-1", but has to be like 0.30`
  expect refusal("call,2026-03-02 09:15,c1,ann,1,0").starts_with("NUMBER is")
  expect refusal("call,2026-03-02 09:15,c1,999,-1,0").starts_with("SECONDS is")
  expect refusal("data,2026-03-02 09:15,s1,0,1,0").starts_with("PART is")
  expect refusal("data,2026-03-02 09:15,s1,1,9000000000000000000,0").starts_with("BYTES is")
  expect refusal(`fee,"basic,1`) != "accepted"
}

test "a cell may have 1,000 bytes, and a comment more" {
  expect refusal("fee, {"x".repeat(1000)} ,1") == "accepted"
  expect refusal("fee,{"x".repeat(1001)},1") == "a cell has over 1,000 bytes"
  expect refusal("#{"x".repeat(1001)}") == "accepted"
}

test "a comment that ends with a lone CR doesn't hide the next line" {
  expect refusal("# calls\rcall,2026-03-02 09:15,c1,999,60,5.00") != "accepted"
}

table Ending | characters: Str {
  lf         | "\n"
  crlf       | "\r\n"
  cr         | "\r"
}

table Sample | content: Str {
  blank      | ""
  padding    | " ,,"
  comment    | "# a \"note"
  fee        | "fee,basic,1"
}

test "however lines end, each is read or the file is refused" (lines: List<(Sample, Ending)>) {
  text = lines.map(((line, ending)) => "{line.content}{ending.characters}").join("")
  records = march(text) catch _ {
    expect lines.any(((_, ending)) => ending == :cr)
    return
  }

  expect records.fees.size == lines.count(((line, _)) => line == :fee)
}

test "bills may be in any order, and of any length that's a month" {
  records = in_london(
    "bill,ann,2026-03-29,2026-04-28\nbill,ann,2026-01-29,2026-02-28\nbill,ann,2026-03-01,2026-03-28"
  )
  expect records.calendar.months.map(month => "{month.first_day}")
    == ["2026-01-29", "2026-03-01", "2026-03-29"]
}

test "another subscriber, a gap or an overlap is refused on the later month's line" {
  march_bill = "bill,ann,2026-03-01,2026-03-31"
  later = each(
    "bill,bob,2026-04-01,2026-04-30",
    "bill,ann,2026-04-02,2026-04-30",
    "bill,ann,2026-03-31,2026-04-30",
  )
  expect in_london("{march_bill}\n{later}") fails Problem { line: 2, .. }
  expect in_london("{later}\n{march_bill}") fails Problem { line: 1, .. }
  expect refusal("bill,bob,2026-03-01,2026-03-31")
    == `SUBSCRIBER is "bob", but has to be "ann", as on line 1`
  expect refusal(march_bill)
    == `FIRST_DAY is "2026-03-01", but has to be the day after 2026-03-31, when the month on line 1 ends`
}

test "with several bills, a fee needs its day, and each line has to be in one of them" {
  expect spring("fee,basic,9.30") fails Problem {
    line: 4,
    message: "there are several bills, so write fee,DAY,PLAN,BILLED",
    ..,
  }

  expect spring("fee,2026-05-01,basic,9.30") fails Problem {
    line: 4,
    message: `DAY is "2026-05-01", but has to be in the bills' months, 2026-02-01 to 2026-04-30`,
    ..,
  }

  at = each("2026-01-31 23:59:59", "2026-05-01 00:00")
  expect spring(each("data,{at},s1,1,1,0", "addon,{at},a1,day-pass,0")) fails Problem {
    line: 4,
    ..,
  }
}

test "a file has a bill, which is for a month" {
  expect Records.parse("", zone.Zone.new_utc(), Dialing {}) fails Problem { line: none, .. }
  days = each("2026-03-01,2026-03-27", "2026-03-01,2026-04-01", "9999-12-01,9999-12-31", "x,y")
  expect Records.parse("bill,ann,{days}", zone.Zone.new_utc(), Dialing {}) fails Problem {
    line: 1,
    ..,
  }
}
