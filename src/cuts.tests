const pal = Rate { nominal: 25 }

test "cuts come in seconds or timecodes, in any order" {
  cuts = parse("\u{feff}# reel 1\r\n4.01\n\n00:00:02:05  # wide shot\n4\n", pal)
  expect cuts.frames == [55, 100]
  expect parse("", pal).frames.is_empty()
}

test "a comment ends with its line, in a file whose lines end in CR" {
  expect parse("# reel 1\r4\r5\r", pal).frames == [100, 125]
}

table LineEnd | text: Str {
  lf          | "\n"
  cr_lf       | "\r\n"
  cr          | "\r"
}

test "every cut is read, and lines are counted, however they end" (rows: List<(Bool, LineEnd)>) {
  var text = ""
  for second, (has_comment, end) in rows {
    text.add("{second}{if has_comment { " # shot" } else { "" }}{end.text}")
  }

  expect parse(text, pal).frames == List.filled_by(rows.size, second => second * 25)
  expect parse("{text}soon", pal) fails BadInput { line: rows.size + 1, .. }
}

test "a bad cut is refused, with its line" {
  bad = each("soon", "-1", "00:00:01:25", "00:01:00;02")
  expect parse("1\n\n{bad}", pal) fails BadInput { line: 3, .. }
}

test "the cuts in a range are found" {
  cuts = parse("1\n2\n3", pal)
  (low, high) = (each(-1, 25, 26, 75, 76), each(0, 25, 74, 75))
  expect cuts.between(low, high) == cuts.frames.filter(cut => low <= cut <= high)
}
