# calendar_file

This Stet package writes iCalendar (.ics) files. You give it the dates of a class, and it finds the
repeat rule that needs the fewest added or excluded dates, so that a customer imports the class as
one series. When the timetable changes, it works out the update. It reads no clock, file or network.

## A first file

Run these commands in an empty folder, with the path of this package in place of `DIR`:

```sh
stet new . tool empty
stet add DIR booking/calendar_file
```

Save this program as src/main.stet:

```stet
import booking/calendar_file { Move, Person, Series }
import io
import zone { LocalTime }

fn local(text: Str) -> LocalTime { LocalTime.read(text) else panic("not a date and time") }

fn main() {
  dates = ["2027-01-05", "2027-01-12", "2027-01-26", "2027-02-02"]
  pottery = Series {
    id: "pottery-42",
    title: "Pottery",
    time_zone: "Europe/Berlin",
    starts: dates.map(date => local("{date}T18:00")),
    length: 90m,
    updated: Clock.now(),
    attendees: [Person { email: "ann@example.org", name: "Ann Lee" }],
    moves: [Move { from: local("2027-01-26T18:00"), to: local("2027-01-27T19:00") }],
    reminders: [2h],
  }

  io.write_stdout(calendar_file.write("example.com", [pottery]))
}
```

Then run it:

```sh
stet run > pottery.ics
```

The file has one event for the series and one for the moved session. These are some of their lines:

```ics
UID:pottery-42@example.com
DTSTART;TZID=Europe/Berlin:20270105T180000
RRULE:FREQ=WEEKLY;BYDAY=TU;COUNT=5
EXDATE;TZID=Europe/Berlin:20270119T180000
TRIGGER:-PT2H
UID:pottery-42@example.com
DTSTART;TZID=Europe/Berlin:20270127T190000
RECURRENCE-ID;TZID=Europe/Berlin:20270126T180000
TRIGGER:-PT2H
```

[calendar_file.stet](calendar_file.stet) describes every field, including those that cancel a session
or a series, and [demo/main.stet](demo/main.stet) is a fuller example.

## A first update

A calendar app may keep the events that a later file leaves out, and ignore a change unless its
revision is higher. So keep the list that you last wrote, and pass each new timetable through
`update`. The next program keeps its own files, so add this line to your package.stet, below
`may run nothing`:

```limits
  may edit classes.json, classes.ics
```

Replace src/main.stet with this:

```stet
import booking/calendar_file { Series }
import io
import zone { LocalTime }

fn local(text: Str) -> LocalTime { LocalTime.read(text) else panic("not a date and time") }

fn last_written() -> List<Series> {
  text = io.read_text("classes.json") catch io.Error { reason: :missing, .. } { return [] }
  calendar_file.load(text)
}

fn publish(today: [Series]) {
  latest = calendar_file.update(last_written(), today, Clock.now())
  calendar = calendar_file.write("example.com", latest)

  // Save the list before anyone can get the file, or a crash could let a revision be used twice.
  io.save("classes.json", calendar_file.save(latest))
  io.save("classes.ics", calendar)
}

fn main() {
  pottery = Series {
    id: "pottery-42",
    title: "Pottery",
    time_zone: "Europe/Berlin",
    starts: [local("2027-01-05T18:00"), local("2027-01-12T18:00")],
    length: 90m,
    updated: Clock.now(),
  }

  publish([pottery])
}
```

`stet run` now writes classes.ics, and running it again changes nothing. Change `90m` to `2h` and run
it once more, and the series has a higher revision:

```ics
UID:pottery-42@example.com
SEQUENCE:1
DURATION:PT2H
```

## Warnings

### When you write a file

- **A moved or cancelled session has to stay in `starts`,** at its original time.
- **A time that the clocks show twice means the first,** so a session in the repeated hour would be
  shown too early. Write a series that has one in the zone "UTC".
- **Everyone who gets a file can read its attendees,** so give each customer their own.
- **An address is never repaired.** It needs exactly one @, with something on each side, and may have
  no white space, control character, colon, semicolon, comma or angle bracket. So
  `mailto:ann@example.org` and `<ann@example.org>` are refused. One that passes may still not be real.
- **Some apps ignore the alarms in a file,** so don't rely on a reminder reaching every customer.
- **A file defines a zone only for the span of its own sessions.** An app that keeps the first
  definition of a zone's name may show a later file's sessions at the wrong time.
- **No file has been tried in a calendar app.** Some support only part of RFC 5545. Added dates
  (RDATE) are the likeliest gap, and a strict app might drop one that's earlier than DTSTART.
- **A cancelled session is silent only if the app uses its own event,** as RFC 5545 says it should.
  The series' event keeps its alarms.
- **The time zones are those of the Stet that builds your program.**
- **`write` fails** with `BadDomain`, or with `BadSeries`, which has the series' id and a `Problem`.
  Both print as a sentence.

### When you update

- **Today's list needs the past sessions of each series that it names.** A start that it leaves out
  is removed, or shown as cancelled if it had an event of its own.
- **A series that's missing from today's list stays,** and its sessions that haven't begun are
  cancelled. If none has begun, it's cancelled as a whole.
- **Never pass a timetable that's empty by mistake,** as after a failed query. It cancels every session
  to come, with no error. The real list restores them, but in a series that had begun, each keeps an
  event of its own for good, which can make the file far larger.
- **Your `revision` and `updated` count only for a new series.** After that, `update` sets them when
  the events change. Other reminders are a change, unless the series stays cancelled as a whole.
- **A session that was ever moved or cancelled keeps its own event,** so the result may have moves and
  cancellations that today's list doesn't. That series' time zone can no longer change, even to
  another name for it, as from Europe/Kiev to Europe/Kyiv.
- **Keep one list for each calendar,** run one round on it at a time, and always use the same domain.
  If you've already sent out a file, begin with the list that it was written from.
- **`update` fails** with `BadSeries` for such a change of zone, for a revision at its limit, and for a
  series in either list that `write` would refuse, except as below. **`load` fails** with
  `BadSavedList`. Don't carry on with an empty list then, since revisions would start again.

### If a kept list can no longer be written

A kept series may have an address that's now refused, or a time that the clocks skip since a country
changed them. Correct it in today's list. If the result would still have it, `update` fails with
`bad_email` or `skipped_time`. That happens in two cases. Each has a way out that raises the revision,
and a series may need both.

- **The series is missing from today's list.** Copy it from the kept list, correct the address or the
  time, and add it to today's list for one update. Then update that result with the real list, which
  cancels the sessions that haven't begun, and write only this second result. A past session then
  shows at the time that you chose.
- **The skipped start had an event of its own,** since it was once moved or cancelled. After you load
  the kept list, take that start out of the series' `cancelled`, and drop any move from it. Leave its
  `starts` and `revision` alone, and update with the corrected series in today's list. No later file
  replaces that one event, so an app that has imported it may show it for good, beside the corrected
  session. If it was a move, it may still remind the customer, so tell them to delete it.

## The patterns that it tries

| Pattern | On | Every |
|-|-|-|
| Daily | | 1 to 366 days |
| Weekly | any set of weekdays, in weeks that start on Monday or Sunday | 1 to 52 weeks |
| Monthly | one or two dates, such as the 15th and the last | 1 to 12 months |
| Monthly | one or two of a weekday's places, such as the first and third Tuesday | 1 to 12 months |

A rule has one time of day, and may begin and end at any session. There are no all-day events.

Writing 10,000 weekly classes of 30 sessions takes about 2 seconds, and updating them up to 0.3. Dates
with no pattern are the slow case, at about a millisecond each.

## What's proved

The claims on `write` read its text as a calendar app would ([src/reader/](src/reader/)). For every
call that doesn't panic:

- It accepts [valid input](src/valid.stet) and nothing else.
- Each series is one event, followed by one for each session that's moved or cancelled. They share an
  identifier and a revision, and no other series has that identifier.
- A series shows exactly the supplied starts, and needs each of its added and excluded dates. A time
  that the clocks skip never becomes a session.
- A session's own event refers to its original start, and is at its new time if it's moved.
- Only the events of a cancelled session or series are marked as cancelled, and they have no alarm.
  Every other has one alarm for each reminder, longest first, with its title or "Reminder".
- Texts, people and lengths read back as supplied, with each line break as a line feed. None can add
  a line, for a reader that ends its lines at CR LF.
- Folding loses no byte, splits no character, and leaves no line over 75 bytes.

For every `update` that succeeds ([src/history.stet](src/history.stet)):

- `write` accepts today's list, and the earlier one but for what today's can correct.
- Today's series come first, in order, and then the missing ones. A new one is as supplied.
- A series whose events changed has the next revision and the time of the update. Any other is
  exactly as it was.
- A session that had an event of its own still has one, in the same zone.
- A series in today's list has just today's uncancelled sessions left uncancelled, by their original
  starts. It has today's reminders, unless it's cancelled as a whole.
- A missing series changes only by cancelling. It keeps the sessions that began before the update, by
  their moved times, and no others take place.

It's also proved that `load` returns exactly the list that `save` was given.

Two rules are checked on every call instead: that `write` accepts each series that `update` changes,
and that a zone's name and abbreviations can be written as they are.

The proofs take each zone's clocks from Stet's tz database, and not from the file. For a rule that
ends with UNTIL, they assume that 18:00 on one date comes before 18:00 on the next.

## What's only tested

- No other rule needs fewer exceptions, and a tie goes to fewer added dates.
- Every name in the tz database is accepted, and meets that assumption up to 2100. The file defines
  each zone but UTC, with the right offset for every session.
- Excluding a skipped time can't remove a real session in an app that shifts such times.
- No text adds a line for a reader that also ends one at U+0085, U+2028 or U+2029.
- The file keeps to RFC 5545's grammar and order of lines, and src/reader/ has understood the RFC.
  [test/read_back.py](test/read_back.py) reads about 2,200 generated series with a strict reader of
  its own, and with python-dateutil where that's installed.
- The latest file replaces whatever an app imported from earlier ones, and a revision rises just when
  the file's events change. The proof only compares the series' fields.
- An updated series gets today's zone, moves, length, texts and people, and an undone move goes back to
  its original start. The same timetable again changes nothing, and the right missing series are
  cancelled as a whole.
- `update` refuses only what it should, both ways out work, and it's no slower than `write`.
- `load` refuses text that's cut short or isn't a saved list, and accepts a list from before there
  were reminders.
- A refusal names the right `Problem`, and no call panics.
- Both examples above run as shown, and a program that imports the package can be released.

To check a change, run `stet prove --thorough` and then `stet test --thorough --scripts`. Then run
`slow/release_updating.py`, which they leave out. [NOTES.md](NOTES.md) has the rules to keep.
