import time
import tzdata
import ./samples { example_tariff, march, march_on_basic, months_of, spring_on_basic, utc }

// The first of these lines is line 3.
fn last_item(lines: Str) -> Text {
  items = months_of(march_on_basic(lines))[0].items
  explain(items[items.size - 1].subject, example_tariff().settings).join("\n")
}

test "a call shows its prefix, its rounding and where its allowance ran out" {
  expect last_item("call,2026-03-02 09:00,c1,+447700900001,3790,0") == """
    2026-03-02 09:00:00  call c1 to +447700900001 (line 3)
        its longest prefix is +447: mobile
        used 63 min 10 s, rounded up to 64 min (in steps of 1 min)
        62 min free from basic minutes, which RAN OUT here
        2 min charged at 0.25 a minute (basic, peak)
    """
}

test "a number is shown as it was written, and then in full" {
  written = each("07700900001", "00447700900001")
  expect last_item("message,2026-03-02 09:00,m1,{written},1,0").lines()[..3] == [
    "2026-03-02 09:00:00  message m1 to {written} (line 3)",
    "    in full, the number is +447700900001",
    "    its longest prefix is +447: mobile",
  ]
}

test "a session shows each part, and any that are repeated or missing" {
  expect last_item("""
    data,2026-03-02 09:00,s1,1,400000,0
    data,2026-03-02 10:00,s1,3,300000,0
    data,2026-03-02 10:00,s1,3,300000,0
    """)
    == """
      2026-03-02 09:00:00  data session s1 (2 parts from line 3)
          repeated on line 5, but counted once
          WARNING: the file skips 1 part of this session
          used 700 kB, rounded up once to 1 MB (in steps of 1 MB)
          part 1 at 2026-03-02 09:00:00 (line 3): 400 kB
              400 kB free from basic data, leaving 619,600 kB
          part 3 at 2026-03-02 10:00:00 (line 4): 300 kB + 300 kB of rounding
              600 kB free from basic data, leaving 619 MB
          in all, 1 MB free + 0 B charged = 1 MB
      """
}

test "a month shows its own parts and repeats of a session, and what the whole skips" {
  records = spring_on_basic("""
    data,2026-02-28 23:00,s1,1,621250000,0
    data,2026-03-01 00:00,s1,3,1100000,0
    data,2026-03-01 00:00,s1,3,1100000,0
    """)

  tariff = example_tariff()
  months = months_of(records)
  expect explain(months[0].items[1].subject, tariff.settings).join("\n") == """
    2026-02-28 23:00:00  data session s1 (line 5)
        WARNING: the file skips 1 part of this session
        used 622,350 kB, rounded up once to 623 MB (in steps of 1 MB)
        this month has 1 of its 2 parts
        part 1 at 2026-02-28 23:00:00 (line 5): 621,250 kB
            620 MB free from basic data, which RAN OUT here
            1,250 kB charged at 0.02 a MB (basic, offpeak)
        in this month, 620 MB free + 1,250 kB charged = 621,250 kB
    """
  expect explain(months[1].items[1].subject, tariff.settings).join("\n") == """
    2026-03-01 00:00:00  data session s1 (line 6)
        repeated on line 7, but counted once
        WARNING: the file skips 1 part of this session
        used 622,350 kB, rounded up once to 623 MB (in steps of 1 MB)
        this month has 1 of its 2 parts
        part 3 at 2026-03-01 00:00:00 (line 6): 1,100 kB + 650 kB of rounding
            1,750 kB free from basic data, leaving 618,250 kB
        in this month, 1,750 kB free + 0 B charged = 1,750 kB
        so far it costs 0.03, less 0.03 in earlier months
    """
}

test "a fee shows the days that it's for" {
  expect last_item("plan,2026-03-21 12:00,plus") == """
    monthly fee for plus (no line in the file)
        from 2026-03-21 12:00:00, 11 of 31 days at 15.50 a month: 5.50
    """
  expect last_item("fee,old,1\nfee,old,2")
    == "monthly fee for old (lines 3, 4)\n    this plan isn't part of the month"
}

test "an add-on shows when it ends, and any line that repeats it" {
  line = "addon,2026-03-05 09:00,a1,day-pass,1.50"
  expect last_item("{line}\n{line}") == """
    2026-03-05 09:00:00  add-on a1, day-pass (line 3)
        covers usage from then until 2026-03-06 09:00:00
        repeated on line 4, but counted once
    """
}

test "an end that's past the year 9999 on the carrier's clock is shown as after it" {
  (zone_name, offset) = each(("UTC", "Z"), ("Asia/Tokyo", "+09:00"), ("America/Lima", "-05:00"))
  settings = Settings {
    ..example_tariff().settings,
    zone: tzdata.load(zone_name) else panic("that's a zone"),
  }

  last = time.parse("9999-12-31T12:00:00{offset}") else panic("that's a time")
  expect show_end(End.at(last + 12h - 1s), settings) == "9999-12-31 23:59:59"
  expect show_end(End.at(last + 12h), settings) == "after 9999"
  expect show_end(End.days_after(last, each(1, 100_000_000, Int.max_value())), settings)
    == "after 9999"
}

test "an allowance shows what's left, or where it ran out" {
  records = march_on_basic("""
    message,2026-03-02 09:00,m1,+447700900001,33,0
    call,2026-03-02 09:00,c1,+447700900001,1,0
    addon,2026-03-05 09:00,a1,day-pass,0
    """)

  settings = example_tariff().settings
  balances = months_of(records)[0].ledger.balances
  expect balances[..3].flat_map(balance => explain_balance(balance, settings)) == [
    "day-pass data (a1): unlimited, from 2026-03-05 09:00:00 until 2026-03-06 09:00:00",
    "basic minutes: 62 min, from 2026-03-01 00:00:00 until 2026-04-01 00:00:00",
    "    used 1 min, leaving 61 min",
    "basic texts: 31 messages, from 2026-03-01 00:00:00 until 2026-04-01 00:00:00",
    "    RAN OUT in message m1 (line 3) of 2026-03-02 09:00:00, after 31 messages",
  ]
}

type Micros = Int where 0 <= it < 1_000_000
type Minutes = Int where -120 <= it <= 120

// So no two moments are shown alike.
test "a time that's shown reads back as the same moment" (minutes: Minutes, micros: Micros) {
  clock_change = utc(each("2026-03-29 01:00:00", "2026-10-25 01:00:00"))
  at = clock_change + 1m * minutes + 1us * each(0, micros)
  shown = show_time(at, example_tariff().settings)
  expect march("plan,{shown},basic").plan_changes[0].at == at
}
