import tzdata
import ./src/helpers { at, events_of, file, file_of, january, lines_of, move, of_pottery, pottery }

test "a whole file" {
  starts = "2027-01-05T18:00 2027-01-12T18:00 2027-01-26T18:00 2027-02-02T18:00 2027-02-06T10:00"
  series = Series {
    ..pottery(starts),
    revision: 2,
    location: "Studio 1, Mill Lane",
    description: "Bring:\nan apron",
  }

  expect file(series)
    == """
      BEGIN:VCALENDAR
      VERSION:2.0
      PRODID:-//Calendar File Builder//calendar_file//EN
      BEGIN:VTIMEZONE
      TZID:Europe/Berlin
      BEGIN:STANDARD
      DTSTART:20261025T030000
      TZOFFSETFROM:+0200
      TZOFFSETTO:+0100
      TZNAME:CET
      END:STANDARD
      END:VTIMEZONE
      BEGIN:VEVENT
      UID:pottery@example.com
      DTSTAMP:20270101T000000Z
      SEQUENCE:2
      DTSTART;TZID=Europe/Berlin:20270105T180000
      DURATION:PT1H30M
      RRULE:FREQ=WEEKLY;BYDAY=TU;COUNT=5
      RDATE;TZID=Europe/Berlin:20270206T100000
      EXDATE;TZID=Europe/Berlin:20270119T180000
      SUMMARY:Pottery
      LOCATION:Studio 1\\, Mill Lane
      DESCRIPTION:Bring:\\nan apron
      END:VEVENT
      END:VCALENDAR

      """.replace("\n", "\r\n")
}

test "a single session has no rule, and UTC needs no definition" {
  text = file(Series { ..pottery("2027-01-05T18:00"), time_zone: "UTC" })
  expect lines_of(text, "DTSTART RRULE RDATE") == ["DTSTART:20270105T180000Z"]
  expect not text.contains("VTIMEZONE")
}

test "a series with no pattern has a rule for its added dates to go with" {
  expect lines_of(file(pottery("2027-01-05T18:00 2027-01-12T10:00")), "RRULE RDATE")
    == ["RRULE:FREQ=DAILY;COUNT=1", "RDATE;TZID=Europe/Berlin:20270112T100000"]
}

test "the order of the starts and any repeats make no difference" {
  expect file(pottery("2027-01-12T18:00 2027-01-05T18:00 2027-01-12T18:00")) == file(pottery())
}

test "the identifier depends only on the id and the domain" {
  changed = Series { ..pottery("2028-05-01T09:00"), title: "Clay", time_zone: "UTC", revision: 9 }
  expect lines_of(file(changed), "UID") == lines_of(file(pottery()), "UID")
}

test "the identifier is escaped, on the series and on a moved session" {
  moves = [move("2027-01-12T18:00", "2027-01-14T19:00")]
  text = write("a,b.example", [Series { ..pottery(), id: `clay,wheel;C:\new`, moves }])
  uid: Text = `UID:clay\,wheel\;C:\\new@a\,b.example`
  expect lines_of(text, "UID") == [uid, uid]
}

test "series in one zone share a definition that covers them all" {
  text = file_of([pottery(), Series { ..pottery("2027-11-02T18:00"), id: "later" }])
  expect text.count("BEGIN:VTIMEZONE") == 1 and text.count("TZOFFSETTO") == 3
  expect lines_of(text, "UID") == ["UID:pottery@example.com", "UID:later@example.com"]
}

test "each zone but UTC is defined once, in the order of its first use" {
  zones = ["Europe/London", "UTC", "Etc/UTC", "Europe/Berlin", "Europe/London"]
  text =
    file_of(List.filled_by(5, n => Series { ..pottery(january), id: "{n}", time_zone: zones[n] }))

  expect text.lines().filter(line => line.starts_with("TZID:"))
    == ["TZID:Europe/London", "TZID:Etc/UTC", "TZID:Europe/Berlin"]
  expect lines_of(text, "DTSTART")[1..3]
    == ["DTSTART:20270105T180000Z", "DTSTART;TZID=Etc/UTC:20270105T180000"]
}

test "a zone's definition reaches the end of a session that runs over a change of the clocks" {
  eve = "2027-03-27T23:00"
  expect not file(Series { ..pottery(eve), length: 2h }).contains("TZNAME:CEST")
  expect file(Series { ..pottery(eve), length: 4h }).contains("TZNAME:CEST")
  expect file(Series { ..pottery("2027-03-20T23:00 {eve}"), length: 4h }).contains("TZNAME:CEST")

  moved = Move { ..move("2027-01-12T18:00", eve), length: 4h }
  expect file(Series { ..pottery(), moves: [moved] }).contains("TZNAME:CEST")
}

test "a calendar with no series is still valid" {
  expect file_of([]).lines().join(" ")
    == "BEGIN:VCALENDAR VERSION:2.0 PRODID:-//Calendar File Builder//calendar_file//EN "
      + "BEGIN:VTIMEZONE TZID:UTC BEGIN:STANDARD DTSTART:19700101T000000 TZOFFSETFROM:+0000 "
      + "TZOFFSETTO:+0000 TZNAME:UTC END:STANDARD END:VTIMEZONE END:VCALENDAR"
}

test "every zone can be written, from before it had clocks of its own" {
  for time_zone in tzdata.names() {
    expect file(Series { ..pottery("1800-06-15T12:00 2050-06-15T12:00"), time_zone }) succeeds
  }
}

test "a class keeps its time on the clock when the clocks change" {
  expect lines_of(file(pottery("2027-03-23T18:00 2027-03-30T18:00")), "RRULE RDATE EXDATE")
    == ["RRULE:FREQ=WEEKLY;BYDAY=TU;COUNT=2"]
}

// Berlin's clocks skip from 02:00 to 03:00 on 28 March 2027.
const around_the_gap =
  "2027-03-07T02:30 2027-03-14T02:30 2027-03-21T02:30 2027-04-04T02:30 2027-04-11T02:30"

test "a rule that crosses a skipped time excludes it, and doesn't rely on a count" {
  expect lines_of(file(pottery(around_the_gap)), "RRULE RDATE EXDATE") == [
    "RRULE:FREQ=WEEKLY;BYDAY=SU;UNTIL=20270411T003000Z",
    "EXDATE;TZID=Europe/Berlin:20270328T023000",
  ]
}

test "a skipped time isn't excluded if that could remove a real session" {
  shifted = each("033000", "013000")
  text = file(pottery("{around_the_gap} 2027-03-28T{shifted[..2]}:30"))
  expect lines_of(text, "RRULE RDATE EXDATE") == [
    "RRULE:FREQ=MONTHLY;BYDAY=1SU,2SU;COUNT=4",
    "RDATE;TZID=Europe/Berlin:20270321T023000",
    "RDATE;TZID=Europe/Berlin:20270328T{shifted}",
  ]
}

test "a moved session keeps the identifier and names its original start" {
  moves = [move("2027-01-12T18:00", "2027-01-14T19:00")]
  text = file(Series { ..pottery(), location: "Studio", description: "Clay", moves })
  expect lines_of(text, "UID DTSTART RRULE RDATE EXDATE REC DUR SUM LOC DESC") == [
    "UID:pottery@example.com",
    "DTSTART;TZID=Europe/Berlin:20270105T180000",
    "DURATION:PT1H30M",
    "RRULE:FREQ=WEEKLY;BYDAY=TU;COUNT=2",
    "SUMMARY:Pottery",
    "LOCATION:Studio",
    "DESCRIPTION:Clay",
    "UID:pottery@example.com",
    "DTSTART;TZID=Europe/Berlin:20270114T190000",
    "DURATION:PT1H30M",
    "RECURRENCE-ID;TZID=Europe/Berlin:20270112T180000",
    "SUMMARY:Pottery",
    "LOCATION:Studio",
    "DESCRIPTION:Clay",
  ]
}

test "a moved session has its series' revision and time of change" {
  moves = [move("2027-01-12T18:00", "2027-01-14T19:00")]
  stamps: List<Text> = ["DTSTAMP:20270101T000000Z", "SEQUENCE:7"]
  expect lines_of(file(Series { ..pottery(), revision: 7, moves }), "DTSTAMP SEQUENCE")
    == stamps + stamps
}

test "a move may change the length, title and place, and the zone covers its new time" {
  moved = Move {
    ..move("2027-01-12T18:00", "2027-06-01T18:00"),
    length: 3h,
    title: "Firing",
    location: "Kiln",
  }

  text = file(Series { ..pottery(), moves: [moved] })
  expect lines_of(text, "DUR SUM LOC")
    == ["DURATION:PT1H30M", "SUMMARY:Pottery", "DURATION:PT3H", "SUMMARY:Firing", "LOCATION:Kiln"]

  expect text.contains("TZNAME:CEST")
}

test "a lone session that moves has a rule for the move to refer to" {
  series = Series {
    ..pottery("2027-01-05T18:00"),
    moves: [move("2027-01-05T18:00", "2027-01-06T18:00")],
  }

  expect lines_of(file(series), "RRULE REC")
    == ["RRULE:FREQ=DAILY;COUNT=1", "RECURRENCE-ID;TZID=Europe/Berlin:20270105T180000"]
}

test "a cancelled session counts for the pattern, and has one event even if it's moved" {
  series = Series {
    ..pottery(january),
    moves: [move("2027-01-19T18:00", "2027-01-20T19:00")],
    cancelled: "2027-01-05T18:00 2027-01-19T18:00 2027-01-19T18:00".words().map(at),
  }

  expect lines_of(file(series), "UID DTSTART RRULE RDATE EXDATE REC STATUS") == [
    "UID:pottery@example.com",
    "DTSTART;TZID=Europe/Berlin:20270105T180000",
    "RRULE:FREQ=WEEKLY;BYDAY=TU;COUNT=4",
    "UID:pottery@example.com",
    "DTSTART;TZID=Europe/Berlin:20270120T190000",
    "RECURRENCE-ID;TZID=Europe/Berlin:20270119T180000",
    "STATUS:CANCELLED",
    "UID:pottery@example.com",
    "DTSTART;TZID=Europe/Berlin:20270105T180000",
    "RECURRENCE-ID;TZID=Europe/Berlin:20270105T180000",
    "STATUS:CANCELLED",
  ]
}

test "a lone session that's cancelled, even twice, has one event and a rule for it to refer to" {
  start = at("2027-01-05T18:00")
  series = Series { ..pottery("{start}"), cancelled: [start, start] }
  expect lines_of(file(series), "RRULE REC")
    == ["RRULE:FREQ=DAILY;COUNT=1", "RECURRENCE-ID;TZID=Europe/Berlin:20270105T180000"]
}

test "a series that's cancelled as a whole has that status on every event, and nothing else new" {
  series = Series { ..pottery(january), moves: [move("2027-01-19T18:00", "2027-01-20T19:00")] }
  text = file(Series { ..series, is_cancelled: true })
  expect lines_of(text, "STATUS END:VEVENT")
    == ["STATUS:CANCELLED", "END:VEVENT", "STATUS:CANCELLED", "END:VEVENT"]
  expect text.replace("STATUS:CANCELLED\r\n", "") == file(series)
}

fn alarm(trigger: Str, description: Str) -> Text {
  "BEGIN:VALARM\r\nACTION:DISPLAY\r\nTRIGGER:{trigger}\r\nDESCRIPTION:{description}\r\nEND:VALARM\r\n"
}

test "an event ends with an alarm for each reminder, once and longest first" {
  series = Series { ..pottery(january), reminders: [15m, 24h, 15m] }
  ending = """
    BEGIN:VALARM
    ACTION:DISPLAY
    TRIGGER:-PT24H
    DESCRIPTION:Pottery
    END:VALARM
    BEGIN:VALARM
    ACTION:DISPLAY
    TRIGGER:-PT15M
    DESCRIPTION:Pottery
    END:VALARM
    END:VEVENT
    """.replace("\n", "\r\n")

  expected = file(pottery(january)).replace("END:VEVENT", ending)
  expect file(series) == expected
  expect file_of(load(save([series]))) == expected
}

test "alarms come after an event's description and attendees" {
  series = Series { ..pottery(), description: "Clay", attendees: [Person { email: "a@b" }] }
  expect file(Series { ..series, reminders: [1h] })
    == file(series).replace("END:VEVENT", alarm("-PT1H", "Pottery") + "END:VEVENT")
}

test "a trigger is a minus sign and a length" {
  expect lines_of(file(Series { ..pottery(january), reminders: [0s, 672h] }), "TRIGGER")
    == ["TRIGGER:-PT672H", "TRIGGER:-PT0M"]
  expect lines_of(file(Series { ..pottery(january), reminders: [1s, 1h + 5s] }), "TRIGGER")
    == ["TRIGGER:-PT1H0M5S", "TRIGGER:-PT0M1S"]
}

fn with_titled_moves() -> Series {
  Series {
    ..pottery(january),
    reminders: [90m],
    moves: [
      Move { ..move("2027-01-12T18:00", "2027-01-13T19:00"), title: "Glazing, part 1" },
      Move { ..move("2027-01-19T18:00", "2027-01-20T19:00"), title: "" },
    ],
  }
}

// Returns what each event has from its first alarm to its end.
fn alarms_by_event(series: Series) -> List<Text> {
  events_of(series).map(event => "{event[event.find_bytes("BEGIN:VALARM") else event.size..]}")
}

test "a moved session has the alarm too, with its own title or a stand-in" {
  expect alarms_by_event(with_titled_moves()) == [
    alarm("-PT1H30M", "Pottery"),
    alarm("-PT1H30M", `Glazing\, part 1`),
    alarm("-PT1H30M", "Reminder"),
  ]

  expect lines_of(file(with_titled_moves()), "DESCRIPTION").size == 3
  expect alarms_by_event(Series { ..with_titled_moves(), title: "" })[0]
    == alarm("-PT1H30M", "Reminder")
}

test "a cancelled session has no alarm, whether or not it's moved" {
  cancelled = "2027-01-05T18:00 2027-01-12T18:00".words().map(at)
  series = Series { ..with_titled_moves(), cancelled }
  expect lines_of(file(series), "DTSTART").map(line => "{line.cut(':').1 else ""}")
    == ["20270105T180000", "20270113T190000", "20270120T190000", "20270105T180000"]
  expect alarms_by_event(series)
    == [alarm("-PT1H30M", "Pottery"), "", alarm("-PT1H30M", "Reminder"), ""]
}

test "a series that's cancelled as a whole has no alarm" {
  expect alarms_by_event(Series { ..with_titled_moves(), is_cancelled: true }) == ["", "", ""]
}

test "the organizer and attendees are on the series and on each moved session" {
  series = Series {
    ..pottery(),
    organizer: Person { email: "studio@example.com", name: "The \"Mill\"" },
    attendees: [
      Person { email: "ann@example.org", name: "Lee, Ann" },
      Person { email: "bo@example.org" },
    ],
    moves: [move("2027-01-12T18:00", "2027-01-13T18:00")],
  }

  people: List<Text> = [
    `ORGANIZER;CN="The ^'Mill^'":mailto:studio@example.com`,
    `ATTENDEE;CN="Lee, Ann":mailto:ann@example.org`,
    "ATTENDEE:mailto:bo@example.org",
  ]

  expect lines_of(file(series), "ORGANIZER ATTENDEE") == people + people
}

test "an unusual address is written" {
  attendees = "o'neil+x@example.org jürgen@müller.example a/b=c?d%e@example.org".words()
    .map(email => Person { email })

  expect lines_of(file(Series { ..pottery(january), attendees }), "ATTENDEE") == [
    "ATTENDEE:mailto:o'neil+x@example.org",
    "ATTENDEE:mailto:j%C3%BCrgen@m%C3%BCller.example",
    "ATTENDEE:mailto:a%2Fb%3Dc%3Fd%25e@example.org",
  ]
}

test "no text can add a line to the file, or make one too long" (text: Text) {
  hostile = "{text}\r\nEND:VEVENT\n{text}\r€".repeat(4)
  with_text = Series {
    ..pottery(),
    title: hostile,
    location: hostile,
    description: hostile,
    attendees: [Person { email: "ann@example.org", name: hostile }],
  }

  if text.chars.any(c => (c < ' ' or Int(c) == 127) and c is not '\t' | '\r' | '\n') {
    expect file(with_text) fails of_pottery(:control_character)
    return
  }

  written = file(with_text)
  names = lines_of(written, "A B C D E L R S U").map(line => "{line.cut_in(ascii_set(":;")).0}")
  expect names.join(" ")
    == "UID DTSTAMP SEQUENCE DTSTART DURATION RRULE SUMMARY LOCATION DESCRIPTION ATTENDEE END END"
  expect written.replace("\r\n ", "").count("\r\n") == 25
  expect written.split_text("\r\n")
    .all(line => line.size <= 75 and not line.has('\r') and not line.has('\n'))
}

test "Unicode's other line breaks are escaped in a text or a name" {
  broken = "Yoga{each("\u{85}", "\u{2028}", "\u{2029}")}Level 2"
  series = Series { ..pottery(), title: broken, attendees: [Person { email: "a@b", name: broken }] }
  expect lines_of(file(series), "SUMMARY ATTENDEE")
    == [`SUMMARY:Yoga\nLevel 2`, `ATTENDEE;CN="Yoga^nLevel 2":mailto:a@b`]
}

// Each place where a caller's text can go.
type Place =
  | domain
  | id
  | title
  | location
  | description
  | move_title
  | move_location
  | organizer_name
  | organizer_email
  | attendee_name
  | attendee_email
  | title_in_alarm

fn file_with(text: Str, place: Place) -> Text {
  moved = move("2027-01-12T18:00", "2027-01-14T19:00")
  series = match place {
    :domain => return write(text, [pottery()])
    :id => Series { ..pottery(), id: text }
    :title => Series { ..pottery(), title: text }
    :location => Series { ..pottery(), location: text }
    :description => Series { ..pottery(), description: text }
    :move_title => Series { ..pottery(), moves: [Move { ..moved, title: text }] }
    :move_location => Series { ..pottery(), moves: [Move { ..moved, location: text }] }
    :organizer_name => Series { ..pottery(), organizer: Person { email: "a@b", name: text } }
    :organizer_email => Series { ..pottery(), organizer: Person { email: "{text}@{text}" } }
    :attendee_name => Series { ..pottery(), attendees: [Person { email: "a@b", name: text }] }
    :attendee_email => Series { ..pottery(), attendees: [Person { email: "{text}@{text}" }] }
    :title_in_alarm => Series { ..pottery(), title: text, reminders: [15m] }
  }

  file(series)
}

// Counts the characters at which any reader might end a line. These are Unicode's mandatory breaks
// (UAX #14), and the three separators that Python adds.
fn line_breaks_in(text: Str) -> Int {
  text.char_list().count(c => Int(c) is 0x0a..=0x0d | 0x1c..=0x1e | 0x85 | 0x2028 | 0x2029)
}

const spaces_and_controls: List<Char> = List
  .filled_by(0x1_0000, code => u32(code))
  .filter_map(code => Char.of(code))
  .filter(c => c.is_space() or c.is_unsafe_to_print())

test "no space or control character in any field adds a line, wherever a reader ends its lines" {
  place = each(Place.all)
  usual = line_breaks_in(file_with("ab", place))
  for c in spaces_and_controls {
    // The claims on `write` say which of these it may refuse.
    written = file_with("a{c}b", place) catch _ { continue }
    expect line_breaks_in(written.replace("\r\n ", "")) == usual
  }
}
