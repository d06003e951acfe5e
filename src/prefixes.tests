fn destination_of(number: Str) -> Text? {
  var prefixes: Prefixes = Map()
  for (prefix, destination) in [("+447", "mobile"), ("+4470", "premium"), ("+44", "landline")] {
    prefixes[copy prefix.bytes] = destination
  }

  longest_match(prefixes, number)?.destination
}

test "the longest prefix wins, wherever it is in the table" {
  expect destination_of("+442079460000") == "landline"
  expect destination_of("+447700900001") == "mobile"
  expect destination_of("+447010000000") == "premium"
  expect destination_of("+4470") == "premium"
  expect destination_of(each("+4", "+33142685300", "447700900001", "")) is none
}

test "a number has only what can be dialed" {
  expect is_number(each("+447700900001", "999", "*100#"))
  expect not is_number(each("", "020 7946", "4.477E+11"))
}
