import ./samples { table_text, uk_dialing }

fn destination_of(number: Str) -> Text? {
  var prefixes: Prefixes = Map()
  for (prefix, destination) in [("+447", "mobile"), ("+4470", "premium"), ("+44", "landline")] {
    prefixes[copy prefix.bytes] = destination
  }

  longest_match(prefixes, number)?.destination
}

test "the longest prefix wins, wherever it is in the table" {
  expect destination_of("+442079460000") == "landline"
  expect destination_of("+447700900001") == "mobile"
  expect destination_of("+447010000000") == "premium"
  expect destination_of("+4470") == "premium"
  expect destination_of(each("+4", "+33142685300", "447700900001", "")) is none
}

test "a number has only what can be dialed" {
  expect is_number(each("+447700900001", "999", "*100#"))
  expect not is_number(each("", "020 7946", "4.477E+11"))
}

fn example_with(rows: Str) -> Prefixes { parse(table_text(:prefixes) + rows, uk_dialing) }

fn refusal(rows: Str) -> Text {
  _ = example_with(rows) catch problem {
    expect problem.file == :prefixes
    return problem.message
  }

  "accepted"
}

test "rows that are the same in full count as one, unless they're also written alike" {
  expect example_with("07,mobile\n00447,mobile") == example_with("")
  expect refusal("07,mobile\n00447,mobile\n07,mobile") == "07 is listed twice"
  expect refusal("+447,mobile") == "+447 is listed twice"
  expect refusal("0,mobile") == "0 leads to mobile, but an earlier row for +44 leads to landline"
  expect refusal("09,premium\n+449,mobile")
    == "+449 leads to mobile, but an earlier row for +449 leads to premium"
}
