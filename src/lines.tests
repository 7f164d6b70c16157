fn folded(line: Str) -> Text {
  var out = Lines()
  out.add(line)
  out.text
}

test "a line is folded only when it has more than 75 bytes" {
  expect folded("") == "\r\n"
  expect folded("a".repeat(75)) == "a".repeat(75) + "\r\n"
  expect folded("a".repeat(76)) == "a".repeat(75) + "\r\n a\r\n"
  expect folded("a".repeat(150)) == "{"a".repeat(75)}\r\n {"a".repeat(74)}\r\n a\r\n"
}

test "a character that doesn't fit goes whole to the next line" {
  wide = each("é", "€", "🧘")
  start = "a".repeat(76 - wide.size)
  expect folded(start + wide) == "{start}\r\n {wide}\r\n"
}

test "unfolding gives the line back, and no line is too long" (text: Text, times: u8) {
  // Every caller of `add` is proved to pass no control character but a tab, and no leading blank.
  printable =
    text.chars.filter(c => c == '\t' or (c >= ' ' and Int(c) != 127)).map(c => "{c}").join("")
  line = "{printable.trim_start()}é€ 🧘".repeat(times)
  out = folded(line)
  expect out.replace("\r\n ", "") == line + "\r\n"
  expect out.split_text("\r\n").all(part => part.size <= 75)
}
