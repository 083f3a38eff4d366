test "seconds are read to the nearest millisecond" {
  expect parse_seconds("12") == 12_000
  expect parse_seconds("12.48") == 12_480
  expect parse_seconds("1.2399999999999998") == 1240
  expect parse_seconds("359999.999") == 359_999_999
}

test "anything else isn't a time" {
  text = each("", ".", "1.", "-1", "+1", "1.-5", "1e3", "1.2.3", "360000", "99999999999999999999")
  expect parse_seconds(text) is none
}
