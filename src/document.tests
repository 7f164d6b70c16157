// How an event's reminders, people and texts are written.
import ../calendar_file { Move, load, save, write }
import ./helpers { at, events_of, file, file_of, january, lines_of, move, of_pottery, pottery }

// Reminders

fn alarm(trigger: Str, description: Str) -> Text {
  "BEGIN:VALARM\r\nACTION:DISPLAY\r\nTRIGGER:{trigger}\r\nDESCRIPTION:{description}\r\nEND:VALARM\r\n"
}

test "an event ends with an alarm for each reminder, once and longest first" {
  series = Series { ..pottery(january), reminders: [15m, 24h, 15m] }
  ending = """
    BEGIN:VALARM
    ACTION:DISPLAY
    TRIGGER:-PT24H
    DESCRIPTION:Pottery
    END:VALARM
    BEGIN:VALARM
    ACTION:DISPLAY
    TRIGGER:-PT15M
    DESCRIPTION:Pottery
    END:VALARM
    END:VEVENT
    """.replace("\n", "\r\n")

  expected = file(pottery(january)).replace("END:VEVENT", ending)
  expect file(series) == expected
  expect file_of(load(save([series]))) == expected
}

test "alarms come after an event's description and attendees" {
  series = Series { ..pottery(), description: "Clay", attendees: [Person { email: "a@b" }] }
  expect file(Series { ..series, reminders: [1h] })
    == file(series).replace("END:VEVENT", alarm("-PT1H", "Pottery") + "END:VEVENT")
}

test "a trigger is a minus sign and a length" {
  expect lines_of(file(Series { ..pottery(january), reminders: [0s, 672h] }), "TRIGGER")
    == ["TRIGGER:-PT672H", "TRIGGER:-PT0M"]
  expect lines_of(file(Series { ..pottery(january), reminders: [1s, 1h + 5s] }), "TRIGGER")
    == ["TRIGGER:-PT1H0M5S", "TRIGGER:-PT0M1S"]
}

fn with_titled_moves() -> Series {
  Series {
    ..pottery(january),
    reminders: [90m],
    moves: [
      Move { ..move("2027-01-12T18:00", "2027-01-13T19:00"), title: "Glazing, part 1" },
      Move { ..move("2027-01-19T18:00", "2027-01-20T19:00"), title: "" },
    ],
  }
}

// Returns what each event has from its first alarm to its end.
fn alarms_by_event(series: Series) -> List<Text> {
  events_of(series).map(event => "{event[event.find_bytes("BEGIN:VALARM") else event.size..]}")
}

test "a moved session has the alarm too, with its own title or a stand-in" {
  expect alarms_by_event(with_titled_moves()) == [
    alarm("-PT1H30M", "Pottery"),
    alarm("-PT1H30M", `Glazing\, part 1`),
    alarm("-PT1H30M", "Reminder"),
  ]

  expect lines_of(file(with_titled_moves()), "DESCRIPTION").size == 3
  expect alarms_by_event(Series { ..with_titled_moves(), title: "" })[0]
    == alarm("-PT1H30M", "Reminder")
}

test "a cancelled session has no alarm, whether or not it's moved" {
  cancelled = "2027-01-05T18:00 2027-01-12T18:00".words().map(at)
  series = Series { ..with_titled_moves(), cancelled }
  expect lines_of(file(series), "DTSTART").map(line => "{line.cut(':').1 else ""}")
    == ["20270105T180000", "20270113T190000", "20270120T190000", "20270105T180000"]
  expect alarms_by_event(series)
    == [alarm("-PT1H30M", "Pottery"), "", alarm("-PT1H30M", "Reminder"), ""]
}

test "a series that's cancelled as a whole has no alarm" {
  expect alarms_by_event(Series { ..with_titled_moves(), is_cancelled: true }) == ["", "", ""]
}

// People

test "the organizer and attendees are on the series and on each moved session" {
  series = Series {
    ..pottery(),
    organizer: Person { email: "studio@example.com", name: "The \"Mill\"" },
    attendees: [
      Person { email: "ann@example.org", name: "Lee, Ann" },
      Person { email: "bo@example.org" },
    ],
    moves: [move("2027-01-12T18:00", "2027-01-13T18:00")],
  }

  people: List<Text> = [
    `ORGANIZER;CN="The ^'Mill^'":mailto:studio@example.com`,
    `ATTENDEE;CN="Lee, Ann":mailto:ann@example.org`,
    "ATTENDEE:mailto:bo@example.org",
  ]

  expect lines_of(file(series), "ORGANIZER ATTENDEE") == people + people
}

test "an unusual address is written" {
  attendees = "o'neil+x@example.org jürgen@müller.example a/b=c?d%e@example.org".words()
    .map(email => Person { email })

  expect lines_of(file(Series { ..pottery(january), attendees }), "ATTENDEE") == [
    "ATTENDEE:mailto:o'neil+x@example.org",
    "ATTENDEE:mailto:j%C3%BCrgen@m%C3%BCller.example",
    "ATTENDEE:mailto:a%2Fb%3Dc%3Fd%25e@example.org",
  ]
}

// Texts

test "no text can add a line to the file, or make one too long" (text: Text) {
  hostile = "{text}\r\nEND:VEVENT\n{text}\r€".repeat(4)
  with_text = Series {
    ..pottery(),
    title: hostile,
    location: hostile,
    description: hostile,
    attendees: [Person { email: "ann@example.org", name: hostile }],
  }

  if text.chars.any(c => (c < ' ' or Int(c) == 127) and c is not '\t' | '\r' | '\n') {
    expect file(with_text) fails of_pottery(:control_character)
    return
  }

  written = file(with_text)
  names = lines_of(written, "A B C D E L R S U").map(line => "{line.cut_in(ascii_set(":;")).0}")
  expect names.join(" ")
    == "UID DTSTAMP SEQUENCE DTSTART DURATION RRULE SUMMARY LOCATION DESCRIPTION ATTENDEE END END"
  expect written.replace("\r\n ", "").count("\r\n") == 25
  expect written.split_text("\r\n")
    .all(line => line.size <= 75 and not line.has('\r') and not line.has('\n'))
}

test "Unicode's other line breaks are escaped in a text or a name" {
  broken = "Yoga{each("\u{85}", "\u{2028}", "\u{2029}")}Level 2"
  series = Series { ..pottery(), title: broken, attendees: [Person { email: "a@b", name: broken }] }
  expect lines_of(file(series), "SUMMARY ATTENDEE")
    == [`SUMMARY:Yoga\nLevel 2`, `ATTENDEE;CN="Yoga^nLevel 2":mailto:a@b`]
}

// Each place where a caller's text can go.
type Place =
  | domain
  | id
  | title
  | location
  | description
  | move_title
  | move_location
  | organizer_name
  | organizer_email
  | attendee_name
  | attendee_email
  | title_in_alarm

fn file_with(text: Str, place: Place) -> Text {
  moved = move("2027-01-12T18:00", "2027-01-14T19:00")
  series = match place {
    :domain => return write(text, [pottery()])
    :id => Series { ..pottery(), id: text }
    :title => Series { ..pottery(), title: text }
    :location => Series { ..pottery(), location: text }
    :description => Series { ..pottery(), description: text }
    :move_title => Series { ..pottery(), moves: [Move { ..moved, title: text }] }
    :move_location => Series { ..pottery(), moves: [Move { ..moved, location: text }] }
    :organizer_name => Series { ..pottery(), organizer: Person { email: "a@b", name: text } }
    :organizer_email => Series { ..pottery(), organizer: Person { email: "{text}@{text}" } }
    :attendee_name => Series { ..pottery(), attendees: [Person { email: "a@b", name: text }] }
    :attendee_email => Series { ..pottery(), attendees: [Person { email: "{text}@{text}" }] }
    :title_in_alarm => Series { ..pottery(), title: text, reminders: [15m] }
  }

  file(series)
}

// Counts the characters at which any reader might end a line. These are Unicode's mandatory breaks
// (UAX #14), and the three separators that Python adds.
fn line_breaks_in(text: Str) -> Int {
  text.char_list().count(c => Int(c) is 0x0a..=0x0d | 0x1c..=0x1e | 0x85 | 0x2028 | 0x2029)
}

const spaces_and_controls: List<Char> = List
  .filled_by(0x1_0000, code => u32(code))
  .filter_map(code => Char.of(code))
  .filter(c => c.is_space() or c.is_unsafe_to_print())

test "no space or control character in any field adds a line, wherever a reader ends its lines" {
  place = each(Place.all)
  usual = line_breaks_in(file_with("ab", place))
  for c in spaces_and_controls {
    // The claims on `write` say which of these it may refuse.
    written = file_with("a{c}b", place) catch _ { continue }
    expect line_breaks_in(written.replace("\r\n ", "")) == usual
  }
}
