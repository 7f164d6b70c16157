// What writing and updating refuse in a series, and which fault a refusal names.
import ../calendar_file { BadDomain, BadSeries, update, write }
import ./helpers { at, file, file_of, january, noon, of_pottery, pottery, skipped }

fn with_six_faults() -> Series {
  Series {
    ..pottery("2027-01-05T18:00 {skipped()}"),
    time_zone: "Berlin",
    title: "Pot\0tery",
    attendees: [Person { email: "ann" }],
    cancelled: [at("2027-01-06T18:00")],
    reminders: [-1s],
  }
}

test "writing names a series' faults in order, but a bad domain before them" {
  var series = with_six_faults()
  expect write("a b", [series]) fails BadDomain {}
  expect file(series) fails of_pottery(:unknown_time_zone("Berlin"))

  series.time_zone = "Europe/Berlin"
  expect file(series) fails of_pottery(:control_character)

  series.title = "Pottery"
  expect file(series) fails of_pottery(:bad_email("ann"))

  series.attendees = [Person { email: "ann@example.org" }]
  expect file(series) fails of_pottery(:skipped_time(skipped()))

  series.starts[1] = at("2027-03-28T03:30")
  sixth = series.cancelled[0]
  expect file(series) fails of_pottery(:no_session_to_cancel(sixth))

  series.cancelled = []
  expect file(series) fails of_pottery(:bad_reminder(-1s))
}

test "an update names an earlier series' faults in the same order, less the correctable ones" {
  var earlier = with_six_faults()
  today = [pottery(january)]
  expect update([earlier], today, noon()) fails of_pottery(:unknown_time_zone("Berlin"))

  earlier.time_zone = "Europe/Berlin"
  expect update([earlier], today, noon()) fails of_pottery(:control_character)

  earlier.title = "Pottery"
  sixth = earlier.cancelled[0]
  expect update([earlier], today, noon()) fails of_pottery(:no_session_to_cancel(sixth))
}

test "a refusal names the first series that's at fault, and the earlier list comes first" {
  empty = pottery("")
  expect update(
    [Series { ..empty, id: "yoga" }],
    [Series { ..pottery(january), length: -1s }],
    noon(),
  ) fails BadSeries { id: "yoga", problem: :no_sessions }

  expect file_of([pottery(january), empty]) fails of_pottery(:duplicate_id)

  expect file_of([empty, pottery(january)]) fails of_pottery(:no_sessions)
}

// A check that looked for correctable faults in a pass of their own would get one of these wrong.
test "an address or a skipped time is named in its turn among the people and the sessions" {
  (no_address, bad_name) = (Person { email: "ann" }, Person { email: "a@b", name: "\0" })
  too_exact = "2027-01-05T18:00:00.500"
  (series, problem): (Series, Problem) = each(
    (Series { ..pottery(), attendees: [no_address, bad_name] }, :bad_email("ann")),
    (Series { ..pottery(), attendees: [bad_name, no_address] }, :control_character),
    (Series { ..pottery(), organizer: no_address, attendees: [bad_name] }, :bad_email("ann")),
    (Series { ..pottery(), organizer: Person { ..bad_name, email: "ann" } }, :control_character),
    (pottery("{skipped()} {too_exact}"), :skipped_time(skipped())),
    (pottery("{too_exact} {skipped()}"), :fraction_of_second),
    (Series { ..pottery("{skipped()}"), length: -1s }, :negative_length),
    (Series { ..pottery("{skipped()}"), length: 1.5s }, :skipped_time(skipped())),
    (Series { ..pottery(""), length: -1s }, :no_sessions),
  )

  expect file(series) fails of_pottery(problem)
}

test "a refusal prints as a sentence" {
  (problem, words): (Problem, Str) = each(
    (:unknown_time_zone("Berlin"), `no time zone is named "Berlin"`),
    (:skipped_time(skipped()), "the clocks skip 2027-03-28T02:30:00 in its time zone"),
    (:bad_email("ann"), `"ann" isn't an e-mail address`),
    (:moved_twice(at("2027-01-05T18:00")), "the session at 2027-01-05T18:00:00 is moved twice"),
    (:time_zone_changed, "its time zone can't change once a session has been moved or cancelled"),
  )

  expect "{of_pottery(problem)}" == `series "pottery": ` + words
  expect "{BadDomain {}}" == "the domain has to be a name such as example.com"
}
