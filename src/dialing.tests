const all_columns = "country_code,national_prefix,international_prefix"

fn parsed(cells: Str, columns: Str = all_columns) -> Dialing {
  header = "time_zone,{columns}"
  rows = tables.rows(:settings, "{header}\nUTC,{cells}", header.split(',').list(), setting_names)
  Dialing.parse(rows[0])
}

fn refusal(cells: Str, columns: Str = all_columns) -> Text {
  _ = parsed(cells, columns) catch problem {
    expect (problem.file, problem.line) == (:settings, 2)
    return problem.message
  }

  "accepted"
}

test "each setting may be blank or left out" {
  national = National { prefix: "0", country_code: "44" }
  expect parsed("44,0,00") == Dialing { international_prefix: "00", national }
  expect parsed("44,0,") == Dialing { national }
  expect parsed("0,44", "national_prefix,country_code") == Dialing { national }
  expect parsed(",,00") == Dialing { international_prefix: "00" }
  expect parsed("00", "international_prefix") == Dialing { international_prefix: "00" }
  expect parsed(",,") == Dialing {}
  expect parsed("1000", "kilobyte") == Dialing {}
}

test "a setting has only digits" {
  cell = each("+44", "-1", "4 4", "0x", "*", "1.0", "٤٤")
  (column, cells) = each(
    ("country_code", "{cell},0,00"),
    ("national_prefix", "44,{cell},00"),
    ("international_prefix", "44,0,{cell}"),
  )

  expect refusal(cells) == "{column} is \"{cell}\", but has to be only digits, or blank"
}

test "the country code and the national prefix come together" {
  message = "country_code and national_prefix have to be given together"
  expect refusal(each(",0,00", "44,,00", ",0,", "44,,")) == message
  expect refusal("1", each("country_code", "national_prefix")) == message
}

test "the national prefix can't start with the international one" {
  expect refusal("44,00,0") == "national_prefix 00 starts with international_prefix 0"
  expect refusal("44,0,0") == "national_prefix 0 starts with international_prefix 0"
  expect refusal(each("7,8,810", "1,1,011", "36,06,00", "44,10,0")) == "accepted"
}

test "a number is put in full by the international prefix, or else the national one" {
  (cells, written, full) = each(
    ("44,0,00", "0033142685300", "+33142685300"),
    ("44,0,00", "00442079460000", "+442079460000"),
    ("44,0,00", "02079460000", "+442079460000"),
    ("44,0,00", "000", "+0"),
    ("44,0,00", "00", "+"),
    ("44,0,00", "0", "+44"),
    ("61,0,0011", "001133142685300", "+33142685300"),
    ("61,0,0011", "0012", "+61012"),
    ("36,06,00", "0612345678", "+3612345678"),
    ("44,0,", "0033142685300", "+44033142685300"),
    (",,00", "00442079460000", "+442079460000"),
  )

  expect parsed(cells).number(written) == Number { written, full }
}

test "any other number is already in full" {
  (cells, written) = each(
    ("44,0,00", "123"),
    ("44,0,00", "442079460000"),
    ("44,0,00", "+4402079460000"),
    ("44,0,00", "+0033"),
    ("44,0,00", "*00#"),
    (",,00", "02079460000"),
    (",,", "02079460000"),
    (",,", "0033142685300"),
  )

  expect parsed(cells).number(written) == Number { written, full: written }
}
