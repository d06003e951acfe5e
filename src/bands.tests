import ./problems { Problem }

fn parse_rows(rows: Str) -> Bands { Bands.parse("band,days,from,to\n{rows}") }

// 2 March 2026 is a Monday.
fn band_at(bands: Bands, day: Int, clock: Str) -> Text {
  date = time.Date.of(2026, 3, day) else panic("that's a date")
  bands.at(zone.LocalTime { date, time: time.TimeOfDay.parse(clock) else panic("that's a time") })
}

test "a band has its first minute, and not the one that it ends at" {
  bands = parse_rows("day,mon-sun,07:00,19:00\nnight,mon-sun,19:00,07:00")
  expect ["06:59:59", "07:00:00", "18:59:59", "19:00:00"].map(clock => band_at(bands, 2, clock))
    == ["night", "day", "day", "night"]
  expect bands.has("day") and not bands.has("peak")
}

test "a band may start in the middle of an hour" {
  bands = parse_rows("day,mon-sun,07:30,19:15\nnight,mon-sun,19:15,07:30")
  expect ["07:29:59", "07:30:00", "19:14:59", "19:15:00"].map(clock => band_at(bands, 2, clock))
    == ["night", "day", "day", "night"]
}

test "a range of days may pass Sunday" {
  bands = parse_rows("long,fri-mon,00:00,24:00\nmid,tue-wed,00:00,24:00\nthu,thu,00:00,00:00")
  expect List.filled_by(7, i => band_at(bands, 2 + i, "12:00"))
    == ["long", "mid", "mid", "thu", "long", "long", "long"]
}

test "a row that passes midnight runs into the next day, even from Sunday" {
  bands = parse_rows("day,mon-sun,07:00,19:00\nweek,mon-thu,19:00,07:00\nend,fri-sun,19:00,07:00")
  expect List.filled_by(7, i => band_at(bands, 2 + i, "03:00"))
    == ["end", "week", "week", "week", "week", "end", "end"]
}

test "a gap or an overlap is refused" {
  expect parse_rows("all,mon-sat,00:00,24:00") fails Problem {
    line: none,
    message: "sun 00:00 is in no band",
    ..,
  }

  expect parse_rows("all,mon-sun,00:00,24:00\npeak,tue,07:30,19:00") fails Problem {
    line: 3,
    message: "tue 07:30 is already in all",
    ..,
  }
}

test "days and times have to be well formed" {
  row = each("a,monday,00:00,24:00", "a,mon-,00:00,24:00", "a,mon,7,19:00", "a,mon,07:00,19:00:30")
  expect parse_rows(row) fails Problem { file: :bands, line: 2, .. }
}
