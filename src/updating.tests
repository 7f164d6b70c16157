import ../calendar_file { Move, Person, load, save, update }
import ./helpers {
  at, file, file_of, in_full, january, lines_of, move, noon, of_pottery, pottery, skipped, utc,
}

fn new_year() -> Moment { utc("2027-01-01T12:00") }

fn updated(earlier: Series, today: Series) -> Series {
  [series] = update([earlier], [today], new_year()) else panic("one series in, one out")
  series
}

fn missing(earlier: Series, now: Str) -> Series {
  [series] = update([earlier], [], utc(now)) else panic("a missing series stays")
  series
}

fn with_two_moves() -> Series {
  Series {
    ..pottery(january),
    revision: 3,
    moves: [
      move("2027-01-12T18:00", "2027-01-13T18:00"),
      move("2027-01-19T18:00", "2027-01-20T19:00"),
    ],
  }
}

fn attended_by(email: Str) -> Series {
  Series { ..pottery(january), attendees: [Person { email }] }
}

const times = "SEQUENCE DTSTART RRULE RDATE EXDATE RECURRENCE-ID STATUS"

// The revisions, times and statuses in a series' file, with "05T18" for 5 January at 18:00.
fn outline(series: Series) -> Text {
  lines_of(file(series), times)
    .map(line => "{line.replace(";TZID=Europe/Berlin:202701", ":").trim_suffix("0000")}")
    .join(" ")
}

const weekly = "DTSTART:05T18 RRULE:FREQ=WEEKLY;BYDAY=TU;COUNT=4"

// What counts as a change

test "today's series come first and a new one is as supplied, and then come the missing ones" {
  earlier = "a b c d".words().map(id => Series { ..pottery(), id })
  new = Series { ..with_two_moves(), id: "new" }
  expect update(earlier, [earlier[2], new, earlier[0]], utc("2028-01-01T00:00"))
    == [earlier[2], new, earlier[0], earlier[1], earlier[3]]
}

test "a series keeps its bytes in any order, and a change raises the revision of every event" {
  earlier = with_two_moves()
  today = Series {
    ..earlier,
    starts: earlier.starts.reversed() + [earlier.starts[1]],
    moves: earlier.moves.reversed(),
    revision: 9,
    updated: utc("2026-06-01T00:00"),
  }

  expect file(updated(earlier, today)) == file(earlier)

  stamps: List<Text> = ["DTSTAMP:20270101T120000Z", "SEQUENCE:4"]
  expect lines_of(file(updated(earlier, Series { ..today, title: "Pottery II" })), "DTSTAMP SEQ")
    == stamps + stamps + stamps
}

test "another way to say the same isn't a change" {
  earlier = in_full()
  moved = earlier.moves[0]
  today = each(
    Series {
      ..earlier,
      title: "Pottery\r\nI",
      location: "Mill\rLane",
      description: "Bring\u{85}clay",
    },
    Series { ..earlier, organizer: Person { email: "mill@example.com", name: "The\u{2028}Mill" } },
    Series {
      ..earlier,
      attendees: earlier.attendees.map(who => Person { ..who, name: who.name.replace("\n", "\r") }),
    },
    Series {
      ..earlier,
      moves: [Move { ..moved, length: 90m, title: "Pottery\rI", location: "Mill\rLane" }],
    },
    Series { ..earlier, moves: [move("2027-01-26T18:00", "2027-01-26T18:00"), moved] },
    Series { ..earlier, cancelled: earlier.cancelled.reversed() + earlier.cancelled },
    Series { ..earlier, reminders: [24h, 15m, 24h] },
  )

  expect updated(earlier, today) == earlier
}

test "cancelling a moved session of a series that's cancelled as a whole isn't a change" {
  earlier = Series { ..with_two_moves(), is_cancelled: true }
  expect updated(earlier, Series { ..earlier, cancelled: [at("2027-01-12T18:00")] }) == earlier
}

test "new reminders aren't a change to a cancelled series until it comes back" {
  earlier = Series { ..with_two_moves(), reminders: [15m], is_cancelled: true }
  today = Series { ..earlier, reminders: [1h] }
  expect updated(earlier, today) == earlier
  expect lines_of(file(updated(earlier, Series { ..today, is_cancelled: false })), "TRIGGER")
    == ["TRIGGER:-PT1H", "TRIGGER:-PT1H", "TRIGGER:-PT1H"]
}

test "a change to anything that's written raises the revision" {
  earlier = in_full()
  moved = earlier.moves[0]
  today = each(
    Series { ..earlier, title: "Clay" },
    Series { ..earlier, location: "" },
    Series { ..earlier, description: "" },
    Series { ..earlier, length: 2h },
    Series { ..earlier, starts: earlier.starts[1..] },
    Series { ..earlier, starts: earlier.starts + [at("2027-02-02T18:00")] },
    Series { ..earlier, organizer: none },
    Series { ..earlier, organizer: Person { email: "mill@example.com" } },
    Series { ..earlier, organizer: Person { email: "kiln@example.com", name: "The\nMill" } },
    Series { ..earlier, attendees: earlier.attendees[..1] },
    Series { ..earlier, attendees: earlier.attendees.reversed() },
    Series { ..earlier, moves: [Move { ..moved, to: at("2027-01-13T19:00") }] },
    Series { ..earlier, moves: [Move { ..moved, length: 2h }] },
    Series { ..earlier, moves: [Move { ..moved, title: "" }] },
    Series { ..earlier, moves: [Move { ..moved, location: "" }] },
    Series { ..earlier, moves: [moved, move("2027-01-05T18:00", "2027-01-05T18:00")] },
    Series { ..earlier, cancelled: earlier.cancelled + [moved.from] },
    Series { ..earlier, is_cancelled: true },
    Series { ..earlier, reminders: [] },
    Series { ..earlier, reminders: [15m, 23h] },
    Series { ..earlier, reminders: [15m, 24h, 0s] },
  )

  expect updated(earlier, today) == Series { ..today, revision: 1, updated: new_year() }
}

// Events that are kept

test "an undone move keeps its event, which is cancelled if the session is dropped" {
  moved = Series { ..pottery(january), moves: [move("2027-01-19T18:00", "2027-01-20T19:00")] }
  undone = updated(moved, pottery(january))
  expect outline(undone) == "SEQUENCE:1 {weekly} SEQUENCE:1 DTSTART:19T18 RECURRENCE-ID:19T18"
  expect updated(undone, pottery(january)) == undone

  without = pottery("2027-01-05T18:00 2027-01-12T18:00 2027-01-26T18:00")
  dropped = updated(undone, without)
  expect outline(dropped)
    == "SEQUENCE:2 {weekly} SEQUENCE:2 DTSTART:19T18 RECURRENCE-ID:19T18 STATUS:CANCELLED"
  expect updated(dropped, without) == dropped
  expect outline(updated(dropped, pottery(january)))
    == "SEQUENCE:3 {weekly} SEQUENCE:3 DTSTART:19T18 RECURRENCE-ID:19T18"

  expect outline(updated(pottery(january), without)) == "SEQUENCE:1 {weekly} EXDATE:19T18"
}

test "an event that's kept has today's details, and none of its move's" {
  moved = Move {
    ..move("2027-01-12T18:00", "2027-01-13T19:00"),
    length: 3h,
    title: "Firing",
    location: "Kiln",
  }

  starts = each("2027-01-05T18:00", "2027-01-05T18:00 2027-01-12T18:00")
  today = Series { ..pottery(starts), length: 1h, title: "Clay", location: "Studio" }
  text = file(updated(Series { ..pottery(), moves: [moved] }, today))
  details: List<Text> = ["DURATION:PT1H", "SUMMARY:Clay", "LOCATION:Studio"]
  expect lines_of(text, "DUR SUM LOC") == details + details
  expect lines_of(text, "DTSTART")[1] == "DTSTART;TZID=Europe/Berlin:20270112T180000"
}

test "the time zone can change only if no session has had an event of its own" {
  in_london = Series { ..pottery(january), time_zone: "Europe/London" }
  expect updated(pottery(january), in_london).revision == 1
  expect updated(Series { ..pottery(january), is_cancelled: true }, in_london).revision == 1
  expect updated(pottery(january), Series { ..with_two_moves(), time_zone: "UTC" }).revision == 1

  earlier = each(
    with_two_moves(),
    Series { ..pottery(january), cancelled: [at("2027-01-12T18:00")] },
    updated(with_two_moves(), pottery(january)),
  )

  expect update([earlier], [in_london], new_year()) fails of_pottery(:time_zone_changed)
}

test "another name for the same zone is a change of zone" {
  kiev = Series { ..pottery(january), time_zone: "Europe/Kiev" }
  kyiv = Series { ..kiev, time_zone: "Europe/Kyiv" }
  expect update([kiev], [kyiv], noon()) == [Series { ..kyiv, revision: 1, updated: noon() }]

  cancelled = [at("2027-01-12T18:00")]
  expect update(
    [Series { ..kiev, cancelled }],
    [Series { ..kyiv, cancelled }],
    noon(),
  ) fails of_pottery(:time_zone_changed)
}

// Missing series

fn postponed() -> Series {
  Series { ..pottery(january), moves: [move("2027-01-12T18:00", "2027-01-21T18:00")] }
}

test "a missing series loses the sessions that haven't begun, going by their moved times" {
  midway = missing(postponed(), "2027-01-20T11:00")
  expect outline(midway)
    == "SEQUENCE:1 {weekly} SEQUENCE:1 DTSTART:21T18 RECURRENCE-ID:12T18 STATUS:CANCELLED "
      + "SEQUENCE:1 DTSTART:26T18 RECURRENCE-ID:26T18 STATUS:CANCELLED"
  expect midway.updated == utc("2027-01-20T11:00")
  expect missing(midway, each("2027-01-20T11:00", "2027-02-01T00:00")) == midway

  expect outline(missing(postponed(), "2027-01-26T17:00:00"))
    == "SEQUENCE:1 {weekly} SEQUENCE:1 DTSTART:21T18 RECURRENCE-ID:12T18 "
      + "SEQUENCE:1 DTSTART:26T18 RECURRENCE-ID:26T18 STATUS:CANCELLED"
  expect missing(postponed(), each("2027-01-26T17:00:01", "2027-01-26T17:00:00.001")) == postponed()

  early = Series { ..pottery(january), moves: [move("2027-01-26T18:00", "2027-01-06T18:00")] }
  expect missing(early, "2027-01-20T11:00") == early
}

test "a missing series that's ended partway through keeps its details and its people" {
  earlier = Series {
    ..attended_by("ann@example.org"),
    location: "Studio 2",
    description: "Bring an apron",
    organizer: Person { email: "eva@example.org" },
  }

  ended = missing(earlier, "2027-01-20T11:00")
  expect outline(ended)
    == "SEQUENCE:1 {weekly} SEQUENCE:1 DTSTART:26T18 RECURRENCE-ID:26T18 STATUS:CANCELLED"

  details: List<Text> = [
    "LOCATION:Studio 2",
    "DESCRIPTION:Bring an apron",
    "ORGANIZER:mailto:eva@example.org",
    "ATTENDEE:mailto:ann@example.org",
  ]

  expect lines_of(file(ended), "LOCATION DESCRIPTION ORGANIZER ATTENDEE") == details + details
}

test "a missing series that hasn't begun is cancelled as a whole, and can come back" {
  cancelled = missing(postponed(), "2027-01-01T12:00")
  expect cancelled == Series { ..postponed(), is_cancelled: true, revision: 1, updated: new_year() }
  expect file(cancelled).count("BEGIN:VEVENT") == 2
  expect missing(cancelled, "2027-01-20T11:00") == cancelled

  yoga = Series { ..pottery(), id: "yoga", title: "Yoga", revision: 7 }
  both = update([cancelled], [yoga, pottery(january)], utc("2027-01-20T11:00"))
  expect both.size == 2 and both[0] == yoga
  expect outline(both[1]) == "SEQUENCE:2 {weekly} SEQUENCE:2 DTSTART:12T18 RECURRENCE-ID:12T18"
}

test "the real list undoes an empty one, but each session that was to come keeps an event" {
  ended = missing(pottery(january), "2027-01-13T11:00")
  expect update([ended], [pottery(january)], utc("2027-01-13T11:01")).map(outline) == [
    "SEQUENCE:2 {weekly} SEQUENCE:2 DTSTART:19T18 RECURRENCE-ID:19T18 "
      + "SEQUENCE:2 DTSTART:26T18 RECURRENCE-ID:26T18",
  ]
}

test "a missing series isn't cancelled as a whole if a session is past, even a cancelled one" {
  earlier = Series { ..pottery(), cancelled: [at("2027-01-05T18:00")] }
  series = missing(earlier, "2027-01-06T00:00")
  expect series.cancelled == earlier.starts and not series.is_cancelled
}

test "a missing session in the hour that repeats begins the first time round" {
  earlier = pottery("2027-10-24T02:30 2027-10-31T02:30")
  expect missing(earlier, "2027-10-31T00:30").cancelled == [at("2027-10-31T02:30")]
  expect missing(earlier, "2027-10-31T01:00") == earlier
}

// Refusals

test "an update refuses what writing refuses, in either list" {
  yoga = Series { ..pottery(), id: "yoga" }
  (list, problem): (List<Series>, Problem) = each(
    ([pottery(), yoga, pottery()], :duplicate_id),
    ([yoga, pottery("")], :no_sessions),
    ([Series { ..pottery(), time_zone: "Berlin" }], :unknown_time_zone("Berlin")),
    ([Series { ..pottery(), updated: utc("0000-01-01T00:00") }], :out_of_range),
    (
      [Series { ..pottery(), cancelled: [at("2027-01-06T18:00")] }],
      :no_session_to_cancel(at("2027-01-06T18:00")),
    ),
    ([Series { ..pottery(), reminders: [-1s], is_cancelled: true }], :bad_reminder(-1s)),
  )

  other = each([yoga], [pottery()])
  expect file_of(list) fails of_pottery(problem)
  expect update(list, other, new_year()) fails of_pottery(problem)
  expect update(other, list, new_year()) fails of_pottery(problem)
}

test "a series at the last revision can't change" {
  last = Series { ..pottery(january), revision: 2_147_483_647 }
  renamed = Series { ..last, title: "Clay" }
  expect updated(last, pottery(january)) == last
  expect update([last], [renamed], new_year()) fails of_pottery(:revision_at_limit)
  expect updated(Series { ..last, revision: 2_147_483_646 }, renamed).revision == last.revision
}

test "a missing series at the last revision is refused only if it would change" {
  last = Series { ..pottery(), revision: 2_147_483_647 }
  expect missing(last, "2027-02-01T00:00") == last
  expect update([last], [], new_year()) fails of_pottery(:revision_at_limit)
}

test "a series can't be given a time of change that can't be written" {
  too_early = utc("0000-12-31T23:59")
  expect update([pottery()], [pottery()], too_early) succeeds
  expect update([pottery()], [pottery(january)], too_early) fails of_pottery(:out_of_range)
}

test "a dropped session isn't kept with a length that can't be written" {
  last = "9999-12-31T18:00"
  earlier = Series { ..pottery("9999-12-01T18:00 {last}"), cancelled: [at(last)] }
  today = Series { ..pottery("9999-12-01T18:00"), length: 24h }
  expect update([earlier], [today], new_year()) fails of_pottery(:out_of_range)
}

// Correctable faults

fn night(last: Str = "02:30") -> Series {
  starts = "2027-03-14T02:30 2027-03-21T02:30 2027-03-28T{last}"
  Series { ..pottery(starts), id: "night", title: "Night" }
}

fn of_night(problem: Problem) -> BadSeries { BadSeries { id: "night", problem } }

test "a saved address that's refused stops an update only if today's list doesn't correct it" {
  email: Text = each("mailto:ann@example.org", "Ann <ann@example.org>", "")
  earlier = load(save([Series { ..attended_by(email), revision: 3 }]))
  [latest] = update(earlier, [attended_by("ann@example.org")], noon()) else panic("one series")
  expect latest == Series { ..attended_by("ann@example.org"), revision: 4, updated: noon() }
  expect lines_of(file(latest), "ATTENDEE") == ["ATTENDEE:mailto:ann@example.org"]

  expect update(earlier, [], noon()) fails of_pottery(:bad_email(email))
  expect update(earlier, earlier, noon()) fails of_pottery(:bad_email(email))
}

test "today's list can correct a start that the clocks skip" {
  latest = update([Series { ..night(), revision: 3 }], [night("03:30")], noon())
  expect latest == [Series { ..night("03:30"), revision: 4, updated: noon() }]
  expect file(latest[0]).count("BEGIN:VEVENT") == 1
}

test "today's list can undo a move to a time that the clocks skip" {
  earlier = Series { ..pottery(january), moves: [move("2027-01-26T18:00", "{skipped()}")] }
  expect update([earlier], [pottery(january)], noon()).map(outline)
    == ["SEQUENCE:1 {weekly} SEQUENCE:1 DTSTART:26T18 RECURRENCE-ID:26T18"]
}

test "a missing series with a skipped time is refused until one update corrects it" {
  earlier = [Series { ..night(), revision: 3, is_cancelled: each(false, true) }]
  expect update(earlier, [pottery(january)], noon()) fails of_night(:skipped_time(skipped()))

  // This is the README's way out.
  corrected = update(earlier, [pottery(january), night("03:30")], noon())
  expect update(corrected, [pottery(january)], noon()) == [
    pottery(january),
    Series { ..night("03:30"), is_cancelled: true, revision: 5, updated: noon() },
  ]
}

test "a missing series with a refused address is refused until one update corrects it" {
  earlier = Series {
    ..pottery(january),
    revision: 3,
    organizer: Person { email: "<eva@example.org>" },
  }

  expect update([earlier], [], noon()) fails of_pottery(:bad_email("<eva@example.org>"))

  // This is the README's way out.
  today = Series { ..pottery(january), organizer: Person { email: "eva@example.org" } }
  [ended] = update(update([earlier], [today], noon()), [], noon()) else panic("one series")
  expect outline(ended)
    == "SEQUENCE:5 {weekly} SEQUENCE:5 DTSTART:26T18 RECURRENCE-ID:26T18 STATUS:CANCELLED"
  expect lines_of(file(ended), "ORGANIZER")
    == ["ORGANIZER:mailto:eva@example.org", "ORGANIZER:mailto:eva@example.org"]
}

test "a skipped start is refused until its own event is taken out of the earlier list" {
  var earlier = each(
    Series { ..night(), revision: 3, cancelled: [skipped()] },
    Series { ..night(), revision: 3, moves: [move("{skipped()}", "2027-03-29T02:30")] },
  )

  // With the second of these, the cancelled session would have come back unchanged.
  today = each(night("03:30"), Series { ..night(), starts: night().starts[..2] })
  expect update([earlier], [today], noon()) fails of_night(:skipped_time(skipped()))

  // This is the README's way out.
  earlier.cancelled.retain(start => start != skipped())
  earlier.moves.retain(moved => moved.from != skipped())
  expect update([earlier], [today], noon()) == [Series { ..today, revision: 4, updated: noon() }]
}

test "whatever else is wrong with an earlier series is refused, though today's corrects it" {
  sixth = at("2027-01-06T18:00")
  expect update(
    [Series { ..pottery(january), cancelled: [sixth] }],
    [pottery(january)],
    noon(),
  ) fails of_pottery(:no_session_to_cancel(sixth))

  // Neither a skipped time nor a refused address hides another fault.
  correctable = Series {
    ..night(),
    starts: [skipped()],
    organizer: Person { email: "<eva@example.org>" },
  }

  (earlier, problem): (Series, Problem) = each(
    (Series { ..correctable, cancelled: [sixth] }, :no_session_to_cancel(sixth)),
    (Series { ..correctable, starts: [at("2027-03-28T02:30:00.500")] }, :fraction_of_second),
    (Series { ..correctable, length: 1.5s }, :fraction_of_second),
    (Series { ..correctable, length: -1s }, :negative_length),
    (Series { ..correctable, length: 100_000_000h }, :out_of_range),
    (Series { ..correctable, attendees: [Person { email: "", name: "\0" }] }, :control_character),
    (Series { ..correctable, reminders: [-1s] }, :bad_reminder(-1s)),
    (Series { ..correctable, revision: 2_147_483_647 }, :revision_at_limit),
  )

  expect update([earlier], [night("03:30")], noon()) fails of_night(problem)
  expect update([correctable, correctable], [night("03:30")], noon()) fails of_night(:duplicate_id)
}
