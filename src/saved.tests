import ../calendar_file { load, save, update }
import ./helpers { file, file_of, in_full, january, move, pottery }

// No field has its default, even in the first move, and the title needs JSON's escapes.
fn with_no_defaults() -> Series {
  Series {
    ..in_full(),
    title: "\"Pottery\"\n🏺",
    revision: 3,
    moves: [
      Move {
        ..move("2027-01-12T18:00", "2027-01-13T19:00"),
        length: 2h,
        title: "",
        location: "Kiln",
      },
      move("2027-01-19T18:00", "2027-01-20T19:00"),
    ],
    is_cancelled: true,
    reminders: [15m, 24h, 15m],
  }
}

test "a list that's loaded is written and updated as before" {
  list = [with_no_defaults(), Series { ..pottery(), id: "plain" }]
  loaded = load(save(list))
  expect loaded == list
  expect file_of(loaded) == file_of(list)

  now = Moment.from_seconds(1_799_500_000)
  expect update(loaded, [pottery()], now) == update(list, [pottery()], now)
  expect load(save([])) == []
}

test "a list from before there were reminders loads with none, and gives the same bytes" {
  earlier = `{"calendar_file_series":[{"id":"pottery","title":"Pottery",`
    + `"time_zone":"Europe/Berlin","starts":["2027-01-05T18:00:00","2027-01-12T18:00:00",`
    + `"2027-01-19T18:00:00","2027-01-26T18:00:00"],"length":5400,`
    + `"updated_micros":1798761600000000,"revision":0,"location":"","description":"","moves":[],`
    + `"attendees":[],"cancelled":[],"is_cancelled":false}]}`

  loaded = load(earlier)
  expect loaded == [pottery(january)] and save(loaded) == earlier
  expect file(loaded[0])
    == """
      BEGIN:VCALENDAR
      VERSION:2.0
      PRODID:-//Calendar File Builder//calendar_file//EN
      BEGIN:VTIMEZONE
      TZID:Europe/Berlin
      BEGIN:STANDARD
      DTSTART:20261025T030000
      TZOFFSETFROM:+0200
      TZOFFSETTO:+0100
      TZNAME:CET
      END:STANDARD
      END:VTIMEZONE
      BEGIN:VEVENT
      UID:pottery@example.com
      DTSTAMP:20270101T000000Z
      SEQUENCE:0
      DTSTART;TZID=Europe/Berlin:20270105T180000
      DURATION:PT1H30M
      RRULE:FREQ=WEEKLY;BYDAY=TU;COUNT=4
      SUMMARY:Pottery
      END:VEVENT
      END:VCALENDAR

      """.replace("\n", "\r\n")
}

test "any list loads as it was saved, even one that can't be written" (list: List<Series>) {
  expect load(save(list)) == list
}

test "the longest lengths and the furthest times load as they were saved" {
  far = each(-(1 << 59), -1, 1, 1 << 59)
  series = Series {
    ..pottery("0000-01-01T00:00:00.001 9999-12-31T23:59:59.999"),
    length: far * 2us - 1us,
    updated: Moment.epoch() + far * 1us,
    reminders: [far * 2us - 1us],
  }

  expect load(save([series])) == [series]
}

test "text that's cut short anywhere is refused" {
  whole = save(each([with_no_defaults(), pottery()], List<Series>()))
  for size in 0..whole.size {
    expect load(whole.first_bytes(size)) fails BadSavedList { .. }
  }
}

test "text that isn't a saved list is refused" {
  whole = save([with_no_defaults()])
  other: Text = each(
    "[]",
    "\{}",
    "null",
    `{"calendar_file_series":null}`,
    `{"calendar_file_series":[{}]}`,
    file_of([pottery()]),
    whole + whole,
    whole.replace(`,"is_cancelled":true`, ""),
    whole.replace(`"organizer"`, `"organiser"`),
    whole.replace(`"revision":3`, `"revision":-1`),
    whole.replace(`"revision":3`, `"revision":3,"revision":0`),
    whole.replace(`"reminders"`, `"reminder"`),
    whole.replace("[900,", "[null,"),
    whole.replace("2027-01-05", "2027-02-30"),
    whole.replace("1798761600000000", "999999999999999999"),
  )

  expect load(other) fails BadSavedList { .. }
}
