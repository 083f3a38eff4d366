test "seconds are read to the nearest millisecond" {
  expect parse_seconds("12") == 12_000
  expect parse_seconds("12.48") == 12_480
  expect parse_seconds("1.2399999999999998") == 1240
  expect parse_seconds("359999.999") == 359_999_999
}

test "anything else isn't a time" {
  text = each("", ".", "1.", "-1", "+1", "1.-5", "1e3", "1.2.3", "360000", "99999999999999999999")
  expect parse_seconds(text) is none
}

test "seconds are the same only if they're exactly the same number" {
  expect are_same_seconds(each("9.04", "09.04", "9.040000"), "9.040")
  expect are_same_seconds(each("10", "10.0"), "10.000")
  expect not are_same_seconds(each("9.05", "9.0401", "9.03999", "90.4", "9.04 ", "soon"), "9.040")
}

const pal = Rate { nominal: 25 }
const ntsc = Rate { nominal: 30, is_ntsc: true }

test "a rate is a whole number or one of NTSC's" {
  expect Rate.read("25") == pal and Rate.read("29.97") == ntsc
  expect "{pal} {ntsc}" == "25 29.97"
  expect Rate.read(each("", "0", "-25", "25.5", "1001")) is none
}

test "a time goes to the nearest frame" {
  expect [19, 20, 59, 60].map(time => pal.frames(time)) == [0, 1, 1, 2]
  expect ntsc.frames(3_600_000) == 107_892 and ntsc.millis(30) == 1001
}

test "a count gets enough frames, and no more" {
  expect pal.frames_for(17, 17) == 25 and pal.frames_for(18, 17) == 27
  expect ntsc.frames_for(1001, 10) == 3000
  expect pal.frames_for(1, Int.max_value()) == 1
}

test "a timecode counts every frame" {
  expect pal.timecode(93_079) == "01:02:03:04" and ntsc.timecode(1800) == "00:01:00:00"
  bad = each("00:00:00:25", "00:60:00:00", "00:00:60:00", "00:00:01", "00:00:01;02", "100:0:0:0")
  expect pal.parse_timecode(bad) is none
}

test "a frame is read back from its timecode and from its time" (rate: Rate, time: Millis) {
  frame = rate.frames(time / 2)
  expect rate.parse_timecode(rate.timecode(frame)) == frame
  expect rate.frames(rate.millis(frame)) == frame
  expect parse_seconds(rate.seconds(frame)) == rate.millis(frame)
}
