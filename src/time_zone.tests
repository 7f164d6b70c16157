import ./helpers { at, utc, zone_named }

// Returns a VTIMEZONE's lines, joined by spaces.
fn definition(name: Str, from: Str, to: Str) -> Text {
  var out = Lines()
  zone_named(name).write(edit out, utc(from), utc(to))
  out.text.lines().join(" ")
}

test "a skipped time has no instant, and a repeated one means the first" {
  berlin = zone_named("Europe/Berlin")
  expect berlin.instant(at("2027-03-28T02:30")) is none
  expect berlin.instant(at("2027-10-31T02:30")) == utc("2027-10-31T00:30")
}

test "a zone needs a name from the tz database" {
  expect TimeZone.named(each("Mars/Olympus", "", "Asia/Tokyo\r\nX:1")) is none
}

test "a definition has the change before its span, and each one in it" {
  expect definition("Europe/Berlin", "2027-01-05T00:00", "2027-03-28T01:00")
    == "BEGIN:VTIMEZONE TZID:Europe/Berlin BEGIN:STANDARD DTSTART:20261025T030000 "
      + "TZOFFSETFROM:+0200 TZOFFSETTO:+0100 TZNAME:CET END:STANDARD "
      + "BEGIN:DAYLIGHT DTSTART:20270328T020000 "
      + "TZOFFSETFROM:+0100 TZOFFSETTO:+0200 TZNAME:CEST END:DAYLIGHT END:VTIMEZONE"
}

test "a zone whose clocks never changed still has an observance" {
  expect definition("Etc/GMT+5", "2027-01-05T12:00", "2028-01-01T00:00")
    == "BEGIN:VTIMEZONE TZID:Etc/GMT+5 BEGIN:STANDARD DTSTART:20270105T070000 "
      + "TZOFFSETFROM:-0500 TZOFFSETTO:-0500 TZNAME:-05 END:STANDARD END:VTIMEZONE"
}

// This is what `keeps_days_in_order` needs. A later time on the clocks could only come first if
// they went back to show a time that they'd skipped. By 2100, each zone just repeats a yearly rule.
test "no zone's clocks go back to a time that they skipped" {
  set_time_limit(120s)
  for name in tzdata.names() {
    clocks = zone_named(name).clocks
    var change = utc("0001-01-01T00:00"), unbroken_from = change, latest = change
    while clocks.next_change(change) is some(next) and next < utc("2100-01-01T00:00") {
      change = next
      latest = max(latest, change + Duration.from_seconds(clocks.offset_at(change - 1s).seconds))
      resumes = change + Duration.from_seconds(clocks.offset_at(change).seconds)
      expect resumes >= unbroken_from
      if resumes > latest { unbroken_from = resumes }
    }
  }
}
