test "amounts are read in their service's units" {
  expect Service.call.parse_amount("90s", 1000) == 90
  expect Service.call.parse_amount("100 min", 1000) == 6000
  expect Service.call.parse_amount("2h", 1000) == 7200
  expect Service.message.parse_amount("50", 1000) == 50
  expect Service.data.parse_amount("7B", 1000) == 7
  expect Service.data.parse_amount("10kB", 1024) == 10_240
  expect Service.data.parse_amount("3MB", 1000) == 3_000_000
  expect Service.data.parse_amount("1GB", 1024) == 1_073_741_824
}

test "an amount with no unit, the wrong unit or no whole number is refused" {
  expect Service.call.parse_amount(each("100", "5MB", "min", "", "-1s", "1.5h"), 1000) is none
  expect Service.data.parse_amount(each("100", "5min", "99999999999999GB"), 1000) is none
}

test "amounts are shown exactly" {
  expect [0, 59, 60, 125, 60_000].map(seconds => Service.call.show(seconds, 1000))
    == ["0 s", "59 s", "1 min", "2 min 5 s", "1,000 min"]
  expect [0, 1500, 1_500_000, 2_000_000, 3_000_000_000].map(n => Service.data.show(n, 1000))
    == ["0 B", "1,500 B", "1,500 kB", "2 MB", "3 GB"]
  expect Service.data.show(2048, 1024) == "2 kB"
  expect Service.data.show(1000 * 1024 * 1024, 1024) == "1,000 MB"
  expect Service.message.show(1, 1000) == "1 message"
}
