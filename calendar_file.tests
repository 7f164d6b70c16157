// A file as a whole: its identifiers, its rules and its zones. The other tests lie beside their
// modules in src/.
import tzdata
import ./src/helpers { file, file_of, january, lines_of, move, pottery }

test "a whole file" {
  starts = "2027-01-05T18:00 2027-01-12T18:00 2027-01-26T18:00 2027-02-02T18:00 2027-02-06T10:00"
  series = Series {
    ..pottery(starts),
    revision: 2,
    location: "Studio 1, Mill Lane",
    description: "Bring:\nan apron",
  }

  expect file(series)
    == """
      BEGIN:VCALENDAR
      VERSION:2.0
      PRODID:-//Calendar File Builder//calendar_file//EN
      BEGIN:VTIMEZONE
      TZID:Europe/Berlin
      BEGIN:STANDARD
      DTSTART:20261025T030000
      TZOFFSETFROM:+0200
      TZOFFSETTO:+0100
      TZNAME:CET
      END:STANDARD
      END:VTIMEZONE
      BEGIN:VEVENT
      UID:pottery@example.com
      DTSTAMP:20270101T000000Z
      SEQUENCE:2
      DTSTART;TZID=Europe/Berlin:20270105T180000
      DURATION:PT1H30M
      RRULE:FREQ=WEEKLY;BYDAY=TU;COUNT=5
      RDATE;TZID=Europe/Berlin:20270206T100000
      EXDATE;TZID=Europe/Berlin:20270119T180000
      SUMMARY:Pottery
      LOCATION:Studio 1\\, Mill Lane
      DESCRIPTION:Bring:\\nan apron
      END:VEVENT
      END:VCALENDAR

      """.replace("\n", "\r\n")
}

test "a calendar with no series is still valid" {
  expect file_of([]).lines().join(" ")
    == "BEGIN:VCALENDAR VERSION:2.0 PRODID:-//Calendar File Builder//calendar_file//EN "
      + "BEGIN:VTIMEZONE TZID:UTC BEGIN:STANDARD DTSTART:19700101T000000 TZOFFSETFROM:+0000 "
      + "TZOFFSETTO:+0000 TZNAME:UTC END:STANDARD END:VTIMEZONE END:VCALENDAR"
}

// Identifiers

test "the identifier depends only on the id and the domain" {
  changed = Series { ..pottery("2028-05-01T09:00"), title: "Clay", time_zone: "UTC", revision: 9 }
  expect lines_of(file(changed), "UID") == lines_of(file(pottery()), "UID")
}

test "the identifier is escaped, on the series and on a moved session" {
  moves = [move("2027-01-12T18:00", "2027-01-14T19:00")]
  text = write("a,b.example", [Series { ..pottery(), id: `clay,wheel;C:\new`, moves }])
  uid: Text = `UID:clay\,wheel\;C:\\new@a\,b.example`
  expect lines_of(text, "UID") == [uid, uid]
}

// Rules

test "a single session has no rule, and UTC needs no definition" {
  text = file(Series { ..pottery("2027-01-05T18:00"), time_zone: "UTC" })
  expect lines_of(text, "DTSTART RRULE RDATE") == ["DTSTART:20270105T180000Z"]
  expect not text.contains("VTIMEZONE")
}

test "a series with no pattern has a rule for its added dates to go with" {
  expect lines_of(file(pottery("2027-01-05T18:00 2027-01-12T10:00")), "RRULE RDATE")
    == ["RRULE:FREQ=DAILY;COUNT=1", "RDATE;TZID=Europe/Berlin:20270112T100000"]
}

test "the order of the starts and any repeats make no difference" {
  expect file(pottery("2027-01-12T18:00 2027-01-05T18:00 2027-01-12T18:00")) == file(pottery())
}

test "a class keeps its time on the clock when the clocks change" {
  expect lines_of(file(pottery("2027-03-23T18:00 2027-03-30T18:00")), "RRULE RDATE EXDATE")
    == ["RRULE:FREQ=WEEKLY;BYDAY=TU;COUNT=2"]
}

// Berlin's clocks skip from 02:00 to 03:00 on 28 March 2027.
const around_the_gap =
  "2027-03-07T02:30 2027-03-14T02:30 2027-03-21T02:30 2027-04-04T02:30 2027-04-11T02:30"

test "a rule that crosses a skipped time excludes it, and doesn't rely on a count" {
  expect lines_of(file(pottery(around_the_gap)), "RRULE RDATE EXDATE") == [
    "RRULE:FREQ=WEEKLY;BYDAY=SU;UNTIL=20270411T003000Z",
    "EXDATE;TZID=Europe/Berlin:20270328T023000",
  ]
}

test "a skipped time isn't excluded if that could remove a real session" {
  shifted = each("033000", "013000")
  text = file(pottery("{around_the_gap} 2027-03-28T{shifted[..2]}:30"))
  expect lines_of(text, "RRULE RDATE EXDATE") == [
    "RRULE:FREQ=MONTHLY;BYDAY=1SU,2SU;COUNT=4",
    "RDATE;TZID=Europe/Berlin:20270321T023000",
    "RDATE;TZID=Europe/Berlin:20270328T{shifted}",
  ]
}

// Time zones

test "series in one zone share a definition that covers them all" {
  text = file_of([pottery(), Series { ..pottery("2027-11-02T18:00"), id: "later" }])
  expect text.count("BEGIN:VTIMEZONE") == 1 and text.count("TZOFFSETTO") == 3
  expect lines_of(text, "UID") == ["UID:pottery@example.com", "UID:later@example.com"]
}

test "each zone but UTC is defined once, in the order of its first use" {
  zones = ["Europe/London", "UTC", "Etc/UTC", "Europe/Berlin", "Europe/London"]
  text =
    file_of(List.filled_by(5, n => Series { ..pottery(january), id: "{n}", time_zone: zones[n] }))

  expect text.lines().filter(line => line.starts_with("TZID:"))
    == ["TZID:Europe/London", "TZID:Etc/UTC", "TZID:Europe/Berlin"]
  expect lines_of(text, "DTSTART")[1..3]
    == ["DTSTART:20270105T180000Z", "DTSTART;TZID=Etc/UTC:20270105T180000"]
}

test "a zone's definition reaches the end of a session that runs over a change of the clocks" {
  eve = "2027-03-27T23:00"
  expect not file(Series { ..pottery(eve), length: 2h }).contains("TZNAME:CEST")
  expect file(Series { ..pottery(eve), length: 4h }).contains("TZNAME:CEST")
  expect file(Series { ..pottery("2027-03-20T23:00 {eve}"), length: 4h }).contains("TZNAME:CEST")

  moved = Move { ..move("2027-01-12T18:00", eve), length: 4h }
  expect file(Series { ..pottery(), moves: [moved] }).contains("TZNAME:CEST")
}

test "every zone can be written, from before it had clocks of its own" {
  for time_zone in tzdata.names() {
    expect file(Series { ..pottery("1800-06-15T12:00 2050-06-15T12:00"), time_zone }) succeeds
  }
}
