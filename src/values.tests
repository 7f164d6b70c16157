import ./helpers { at }

test "text is escaped" {
  expect text(`Tea, cake; C:\new`) == `Tea\, cake\; C:\\new`
  expect text("a\nb\r\nc\rd") == `a\nb\nc\nd`
  expect text("\"Café\"\t🧘") == "\"Café\"\t🧘"
}

test "a parameter is quoted, and can't end its quotes" {
  expect parameter("Lee, Ann: PhD; MD") == `"Lee, Ann: PhD; MD"`
  expect parameter("\"Bo\" ^n\r\nLi") == `"^'Bo^' ^^n^nLi"`
}

test "only tabs and line breaks are writable among the control characters" {
  expect is_writable("a\t\r\n é~")
  expect not is_writable("a{Char(each(u8(0), 8, 11, 27, 31, 127))}")
}

test "an offset has seconds only if it needs them" {
  expect [0, 19_800, -12_600, -2670].map(seconds => offset(seconds))
    == ["+0000", "+0530", "-0330", "-004430"]
}

test "a duration follows iCalendar's grammar" {
  expect [0s, 45m, 90m, 48h, 1h + 5s].map(duration)
    == ["PT0M", "PT45M", "PT1H30M", "PT48H", "PT1H0M5S"]
}

test "an address is a mailto URI" {
  expect address("o'neil+yoga@example.com") == "mailto:o'neil+yoga@example.com"
  expect address("zoë?cc=a,b%@example.com") == "mailto:zo%C3%AB%3Fcc%3Da%2Cb%25@example.com"
}

test "a time has every digit, and no fraction of a second" {
  expect local_time(at("0001-02-03T04:05:06")) == "00010203T040506"
  expect utc_time(Moment.from_ms(time.max_millis)) == "99991231T235959Z"
  expect utc_time(Moment.from_ms(-1)) == "19691231T235959Z"
}
