// What writing and updating refuse in a series, and which fault a refusal names.
import time { Date }
import ../calendar_file { BadDomain, BadSeries, update, write }
import ./helpers { at, day, file, file_of, january, move, noon, of_pottery, pottery, skipped }

// Identifiers

test "an identifier needs a domain, and an id that no other series has" {
  expect write(each("", "a@b", "a b", "a\nb"), [pottery()]) fails BadDomain {}

  changed = Series { ..pottery("2028-05-01T09:00"), title: "Clay", time_zone: "UTC", revision: 9 }
  expect file_of([pottery(), changed]) fails of_pottery(:duplicate_id)
}

test "Unicode's other line breaks are refused in an identifier" {
  id = "Yoga{each("\u{85}", "\u{2028}", "\u{2029}")}Level 2"
  expect file(Series { ..pottery(), id }) fails BadSeries { id, problem: :bad_id }
  expect write(id.replace(" ", ""), [pottery()]) fails BadDomain {}
}

// A series' fields

test "what the file can't hold is refused" {
  id: Text = each("", "a\nb")
  expect file(Series { ..pottery(), id }) fails BadSeries { id, problem: :bad_id }
  expect file(Series { ..pottery(), time_zone: "Berlin" }) fails of_pottery(
    :unknown_time_zone("Berlin")
  )
  expect file(pottery("")) fails of_pottery(:no_sessions)
  expect file(pottery("2027-03-28T02:30")) fails of_pottery(:skipped_time(at("2027-03-28T02:30")))
  expect file(pottery("2027-01-05T18:00:00.500")) fails of_pottery(:fraction_of_second)
  expect file(Series { ..pottery(), length: 1.5s }) fails of_pottery(:fraction_of_second)
  expect file(Series { ..pottery(), length: -1s }) fails of_pottery(:negative_length)
  expect file(Series { ..pottery(), description: "a\0" }) fails of_pottery(:control_character)
}

test "a control character is refused in every text" {
  bad = "a{Char(each(u8(0), 27, 127))}b"
  person = Person { email: "ann@example.org", name: bad }
  moved = move("2027-01-12T18:00", "2027-01-14T19:00")
  series = each(
    Series { ..pottery(), title: bad },
    Series { ..pottery(), location: bad },
    Series { ..pottery(), description: bad },
    Series { ..pottery(), organizer: person },
    Series { ..pottery(), attendees: [Person { email: "bo@example.org" }, person] },
    Series { ..pottery(), moves: [Move { ..moved, title: bad }] },
    Series { ..pottery(), moves: [Move { ..moved, location: bad }] },
  )

  expect file(series) fails of_pottery(:control_character)
}

test "a reminder is a whole number of seconds from zero to 28 days, even in a cancelled series" {
  series = Series { ..pottery(january), reminders: [0s, 672h], is_cancelled: each(false, true) }
  expect file(series) succeeds

  reminder = each(672h + 1s, -1s, 0.5s, 672h + 1us, -1us, Duration.from_ms(Int.max_value()))
  refused = Series { ..series, reminders: [15m, reminder] }
  expect file(refused) fails of_pottery(:bad_reminder(reminder))
}

test "a person needs an address, and a name that can be written" {
  email: Text = each("", "ann", "@example.org", "ann@", "Ann <ann@example.org>", "a@b\nX:1")
  expect file(Series { ..pottery(), attendees: [Person { email }] }) fails of_pottery(
    :bad_email(email)
  )
  expect file(Series { ..pottery(), organizer: Person { email } }) fails of_pottery(
    :bad_email(email)
  )
  expect file(Series {
    ..pottery(),
    attendees: [Person { email: "a@b", name: "\0" }],
  }) fails of_pottery(:control_character)
}

test "a pasted address is refused" {
  email: Text = each(
    "mailto:ann@example.org",
    "<ann@example.org>",
    "ann@example.org,bob@example.org",
    "ann@example.org;",
    "ann@@example.org",
    "ann@example.org\u{a0}",
  )

  series = each(
    Series { ..pottery(january), attendees: [Person { email }] },
    Series { ..pottery(january), organizer: Person { email } },
  )

  expect file(series) fails of_pottery(:bad_email(email))
}

// Times

test "times have to be in the years 1 to 9999" {
  expect file(pottery("0001-01-01T12:00 9999-12-30T12:00 9999-12-31T12:00")) succeeds
  expect file(pottery("0001-01-01T00:00")) fails of_pottery(:out_of_range)
  expect file(pottery("9999-12-31T23:59")) fails of_pottery(:out_of_range)
  expect file(Series {
    ..pottery(),
    length: each(100_000_000h, Duration.from_ms(Int.max_value())),
  }) fails of_pottery(:out_of_range)

  expect file(Series {
    ..pottery(),
    updated: Moment.from_seconds(-63_000_000_000),
  }) fails of_pottery(:out_of_range)
}

// The claims say nothing of a call that panics, so this takes the search to both ends of its range.
test "any sessions near the first or last day are accepted" (
  offsets: List<u8>,
  is_at_end: Bool,
  is_east: Bool,
) {
  edge = day(if is_at_end { "9999-12-31" } else { "0001-01-01" })
  starts = ([u8(0)] + offsets).map(offset => {
    number = if is_at_end { edge - offset } else { edge + offset }
    at("{Date.from_day_number(number)}T12:00")
  })

  time_zone: Text = if is_east { "Europe/Berlin" } else { "America/New_York" }
  expect file(Series { ..pottery(), starts, time_zone }) succeeds
}

// Moves and cancellations

fn with_moves(moves: [Move]) -> Series { Series { ..pottery(), moves } }

test "a move needs a session of its own, and a time and text that can be written" {
  (first, second, other) = ("2027-01-05T18:00", "2027-01-12T18:00", "2027-01-06T18:00")
  expect file(with_moves([move(first, second), move(second, first)])) succeeds
  expect file(with_moves([move(other, first)])) fails of_pottery(:no_session_to_move(at(other)))
  expect file(with_moves([move(first, other), move(first, second)])) fails of_pottery(
    :moved_twice(at(first))
  )
  expect file(with_moves([move(first, "2027-03-28T02:00")])) fails of_pottery(
    :skipped_time(at("2027-03-28T02:00"))
  )
  expect file(with_moves([Move { ..move(first, other), length: -1h }])) fails of_pottery(
    :negative_length
  )
  expect file(with_moves([Move { ..move(first, other), title: "\0" }])) fails of_pottery(
    :control_character
  )
  expect file(with_moves([Move { ..move(first, other), location: "\0" }])) fails of_pottery(
    :control_character
  )
}

test "only an original start can be cancelled" {
  start = at(each("2027-01-06T18:00", "2027-01-20T19:00"))
  moves = [move("2027-01-19T18:00", "2027-01-20T19:00")]
  bad = of_pottery(:no_session_to_cancel(start))
  expect file(Series { ..pottery(january), moves, cancelled: [start] }) fails bad
  expect "{bad}" == "series \"pottery\": no session starts at {start}, so it can't be cancelled"
}

// Which fault is named

test "a failure names the series that's at fault" {
  all_series = [pottery(), Series { ..pottery(""), id: "yoga" }, Series { ..pottery(), id: "judo" }]
  bad = BadSeries { id: "yoga", problem: :no_sessions }
  expect file_of(all_series) fails bad
  expect "{bad}" == `series "yoga": it has no sessions`
}

test "a refusal names the first series that's at fault, and the earlier list comes first" {
  empty = pottery("")
  expect update(
    [Series { ..empty, id: "yoga" }],
    [Series { ..pottery(january), length: -1s }],
    noon(),
  ) fails BadSeries { id: "yoga", problem: :no_sessions }

  expect file_of([pottery(january), empty]) fails of_pottery(:duplicate_id)

  expect file_of([empty, pottery(january)]) fails of_pottery(:no_sessions)
}

fn with_six_faults() -> Series {
  Series {
    ..pottery("2027-01-05T18:00 {skipped()}"),
    time_zone: "Berlin",
    title: "Pot\0tery",
    attendees: [Person { email: "ann" }],
    cancelled: [at("2027-01-06T18:00")],
    reminders: [-1s],
  }
}

test "writing names a series' faults in order, but a bad domain before them" {
  var series = with_six_faults()
  expect write("a b", [series]) fails BadDomain {}
  expect file(series) fails of_pottery(:unknown_time_zone("Berlin"))

  series.time_zone = "Europe/Berlin"
  expect file(series) fails of_pottery(:control_character)

  series.title = "Pottery"
  expect file(series) fails of_pottery(:bad_email("ann"))

  series.attendees = [Person { email: "ann@example.org" }]
  expect file(series) fails of_pottery(:skipped_time(skipped()))

  series.starts[1] = at("2027-03-28T03:30")
  sixth = series.cancelled[0]
  expect file(series) fails of_pottery(:no_session_to_cancel(sixth))

  series.cancelled = []
  expect file(series) fails of_pottery(:bad_reminder(-1s))
}

test "an update names an earlier series' faults in the same order, less the correctable ones" {
  var earlier = with_six_faults()
  today = [pottery(january)]
  expect update([earlier], today, noon()) fails of_pottery(:unknown_time_zone("Berlin"))

  earlier.time_zone = "Europe/Berlin"
  expect update([earlier], today, noon()) fails of_pottery(:control_character)

  earlier.title = "Pottery"
  sixth = earlier.cancelled[0]
  expect update([earlier], today, noon()) fails of_pottery(:no_session_to_cancel(sixth))
}

// A check that looked for correctable faults in a pass of their own would get one of these wrong.
test "an address or a skipped time is named in its turn among the people and the sessions" {
  (no_address, bad_name) = (Person { email: "ann" }, Person { email: "a@b", name: "\0" })
  too_exact = "2027-01-05T18:00:00.500"
  (series, problem): (Series, Problem) = each(
    (Series { ..pottery(), attendees: [no_address, bad_name] }, :bad_email("ann")),
    (Series { ..pottery(), attendees: [bad_name, no_address] }, :control_character),
    (Series { ..pottery(), organizer: no_address, attendees: [bad_name] }, :bad_email("ann")),
    (Series { ..pottery(), organizer: Person { ..bad_name, email: "ann" } }, :control_character),
    (pottery("{skipped()} {too_exact}"), :skipped_time(skipped())),
    (pottery("{too_exact} {skipped()}"), :fraction_of_second),
    (Series { ..pottery("{skipped()}"), length: -1s }, :negative_length),
    (Series { ..pottery("{skipped()}"), length: 1.5s }, :skipped_time(skipped())),
    (Series { ..pottery(""), length: -1s }, :no_sessions),
  )

  expect file(series) fails of_pottery(problem)
}

test "a refusal prints as a sentence" {
  (problem, words): (Problem, Str) = each(
    (:unknown_time_zone("Berlin"), `no time zone is named "Berlin"`),
    (:skipped_time(skipped()), "the clocks skip 2027-03-28T02:30:00 in its time zone"),
    (:bad_email("ann"), `"ann" isn't an e-mail address`),
    (:moved_twice(at("2027-01-05T18:00")), "the session at 2027-01-05T18:00:00 is moved twice"),
    (:bad_reminder(-1s), "a reminder of -1s isn't a whole number of seconds from zero to 28 days"),
    (:time_zone_changed, "its time zone can't change once a session has been moved or cancelled"),
  )

  expect "{of_pottery(problem)}" == `series "pottery": ` + words
  expect "{BadDomain {}}" == "the domain has to be a name such as example.com"
}
