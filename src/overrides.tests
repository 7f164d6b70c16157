// The events of sessions that are moved or cancelled.
import ../calendar_file { Move }
import ./helpers { at, file, january, lines_of, move, pottery }

test "a moved session keeps the identifier and names its original start" {
  moves = [move("2027-01-12T18:00", "2027-01-14T19:00")]
  text = file(Series { ..pottery(), location: "Studio", description: "Clay", moves })
  expect lines_of(text, "UID DTSTART RRULE RDATE EXDATE REC DUR SUM LOC DESC") == [
    "UID:pottery@example.com",
    "DTSTART;TZID=Europe/Berlin:20270105T180000",
    "DURATION:PT1H30M",
    "RRULE:FREQ=WEEKLY;BYDAY=TU;COUNT=2",
    "SUMMARY:Pottery",
    "LOCATION:Studio",
    "DESCRIPTION:Clay",
    "UID:pottery@example.com",
    "DTSTART;TZID=Europe/Berlin:20270114T190000",
    "DURATION:PT1H30M",
    "RECURRENCE-ID;TZID=Europe/Berlin:20270112T180000",
    "SUMMARY:Pottery",
    "LOCATION:Studio",
    "DESCRIPTION:Clay",
  ]
}

test "a moved session has its series' revision and time of change" {
  moves = [move("2027-01-12T18:00", "2027-01-14T19:00")]
  stamps: List<Text> = ["DTSTAMP:20270101T000000Z", "SEQUENCE:7"]
  expect lines_of(file(Series { ..pottery(), revision: 7, moves }), "DTSTAMP SEQUENCE")
    == stamps + stamps
}

test "a move may change the length, title and place, and the zone covers its new time" {
  moved = Move {
    ..move("2027-01-12T18:00", "2027-06-01T18:00"),
    length: 3h,
    title: "Firing",
    location: "Kiln",
  }

  text = file(Series { ..pottery(), moves: [moved] })
  expect lines_of(text, "DUR SUM LOC")
    == ["DURATION:PT1H30M", "SUMMARY:Pottery", "DURATION:PT3H", "SUMMARY:Firing", "LOCATION:Kiln"]

  expect text.contains("TZNAME:CEST")
}

test "a lone session that moves has a rule for the move to refer to" {
  series = Series {
    ..pottery("2027-01-05T18:00"),
    moves: [move("2027-01-05T18:00", "2027-01-06T18:00")],
  }

  expect lines_of(file(series), "RRULE REC")
    == ["RRULE:FREQ=DAILY;COUNT=1", "RECURRENCE-ID;TZID=Europe/Berlin:20270105T180000"]
}

test "a cancelled session counts for the pattern, and has one event even if it's moved" {
  series = Series {
    ..pottery(january),
    moves: [move("2027-01-19T18:00", "2027-01-20T19:00")],
    cancelled: "2027-01-05T18:00 2027-01-19T18:00 2027-01-19T18:00".words().map(at),
  }

  expect lines_of(file(series), "UID DTSTART RRULE RDATE EXDATE REC STATUS") == [
    "UID:pottery@example.com",
    "DTSTART;TZID=Europe/Berlin:20270105T180000",
    "RRULE:FREQ=WEEKLY;BYDAY=TU;COUNT=4",
    "UID:pottery@example.com",
    "DTSTART;TZID=Europe/Berlin:20270120T190000",
    "RECURRENCE-ID;TZID=Europe/Berlin:20270119T180000",
    "STATUS:CANCELLED",
    "UID:pottery@example.com",
    "DTSTART;TZID=Europe/Berlin:20270105T180000",
    "RECURRENCE-ID;TZID=Europe/Berlin:20270105T180000",
    "STATUS:CANCELLED",
  ]
}

test "a lone session that's cancelled, even twice, has one event and a rule for it to refer to" {
  start = at("2027-01-05T18:00")
  series = Series { ..pottery("{start}"), cancelled: [start, start] }
  expect lines_of(file(series), "RRULE REC")
    == ["RRULE:FREQ=DAILY;COUNT=1", "RECURRENCE-ID;TZID=Europe/Berlin:20270105T180000"]
}

test "a series that's cancelled as a whole has that status on every event, and nothing else new" {
  series = Series { ..pottery(january), moves: [move("2027-01-19T18:00", "2027-01-20T19:00")] }
  text = file(Series { ..series, is_cancelled: true })
  expect lines_of(text, "STATUS END:VEVENT")
    == ["STATUS:CANCELLED", "END:VEVENT", "STATUS:CANCELLED", "END:VEVENT"]
  expect text.replace("STATUS:CANCELLED\r\n", "") == file(series)
}
