# calendar_file

A Stet package that writes iCalendar (.ics) files from plain lists of occurrences. Give it the dates
of a class, and it finds the repeat rule that needs the fewest added or excluded dates, so that a
customer imports the class as one series. When the timetable changes, it works out the update. It
reads no clock, file or network.

## Using it

Add this folder to your program with `stet add DIR booking/calendar_file`.

```stet
import booking/calendar_file { Move, Person, Series }
import io
import zone { LocalTime }

fn local(text: Str) -> LocalTime { LocalTime.read(text) else panic("not a date and time") }

fn main() {
  dates = ["2027-01-05", "2027-01-12", "2027-01-26", "2027-02-02"]
  pottery = Series {
    id: "pottery-42",
    title: "Pottery",
    time_zone: "Europe/Berlin",
    starts: dates.map(date => local("{date}T18:00")),
    length: 90m,
    updated: Clock.now(),
    attendees: [Person { email: "ann@example.org", name: "Ann Lee" }],
    moves: [Move { from: local("2027-01-26T18:00"), to: local("2027-01-27T19:00") }],
    reminders: [2h],
  }

  io.write_stdout(calendar_file.write("example.com", [pottery]))
}
```

Among the lines that it prints are these for the series:

    UID:pottery-42@example.com
    DTSTART;TZID=Europe/Berlin:20270105T180000
    RRULE:FREQ=WEEKLY;BYDAY=TU;COUNT=5
    EXDATE;TZID=Europe/Berlin:20270119T180000

and these for the moved session:

    UID:pottery-42@example.com
    DTSTART;TZID=Europe/Berlin:20270127T190000
    RECURRENCE-ID;TZID=Europe/Berlin:20270126T180000

Both events end with the reminder:

    BEGIN:VALARM
    ACTION:DISPLAY
    TRIGGER:-PT2H
    DESCRIPTION:Pottery
    END:VALARM

- **Starts** are times on the zone's clocks. For a Moment, use `Zone.to_local`. But when the clocks
  go back, a time that they show twice means the first, so a session in the repeated hour would be
  shown too early. Write a series that has one in the zone "UTC".
- **A moved session** stays in `starts` at its original time. Its `Move` may also give it another
  length, title or location.
- **A cancelled session** stays in `starts` too, and `cancelled` lists its original start.
  `is_cancelled` cancels the whole series.
- **A reminder** is how long before each session an app should alert the customer, in whole seconds
  from zero to 28 days (`672h`). A moved session reminds at its new time, and a cancelled one doesn't.
- **Some apps ignore the alarms in a file,** so don't rely on a reminder reaching every customer.
- **An address** needs exactly one @, with something on each side. It may have no colon, semicolon,
  comma, angle bracket or control character, and nothing that Unicode counts as white space. So
  `mailto:ann@example.org` and `<ann@example.org>` are refused, and nothing is repaired. Passing this
  rule doesn't make an address real.
- **Everyone who gets a file can read its attendees,** so give each customer their own.
- **A file defines a zone only for the span of its own sessions.** An app that keeps the first
  definition of a zone's name may show a later file's sessions at the wrong time.
- **`write` fails** with `BadDomain`, or with `BadSeries`, which has the series' id and a `Problem`.
  Both print as a sentence.

[calendar_file.stet](calendar_file.stet) describes every field, and
[demo/main.stet](demo/main.stet) is a fuller example (`stet run demo/main.stet > pottery.ics`).

## Updating a calendar

An app may keep the events that a later file leaves out, and ignore a change unless its revision is
higher. So keep the list that you last wrote, and pass each new timetable through `update`:

```stet
import booking/calendar_file { Series }
import io

fn last_written() -> List<Series> {
  text = io.read_text("classes.json") catch io.Error { reason: :missing, .. } { return [] }
  calendar_file.load(text)
}

fn publish(today: [Series]) {
  latest = calendar_file.update(last_written(), today, Clock.now())
  calendar = calendar_file.write("example.com", latest)

  // Save the list before anyone can get the file, or a crash could let a revision be used twice.
  io.save("classes.json", calendar_file.save(latest))
  io.save("classes.ics", calendar)
}
```

- **Today's list needs the past sessions of each series that it names.** A start that it leaves out
  is removed from the calendar, or shown as cancelled if it had an event of its own.
- **A series that's missing from today's list stays,** and its sessions that haven't begun are
  cancelled. If none has begun, it's cancelled as a whole.
- **Never pass a timetable that's empty by mistake,** as after a failed query. It cancels every session
  to come, with no error. The real list restores them, but in a series that had begun, each keeps an
  event of its own for good, which can make the file far larger.
- **`update` sets `revision` and `updated`** when a series' events change. Yours count only for a new
  series. Other reminders are a change, unless the series stays cancelled as a whole.
- **A session that was ever moved or cancelled keeps its own event,** so the result may have moves and
  cancellations that today's list doesn't. That series' time zone can no longer change.
- **Another name for the same zone counts as a change of zone,** as from Europe/Kiev to Europe/Kyiv.
- **Keep one list for each calendar,** run one round on it at a time, and always use the same domain.
  If you've already sent out a file, begin with the list that it was written from.
- **`update` fails** with `BadSeries`: for a series in either list that `write` would refuse, except as
  below, for such a change of zone, or for a revision at its limit. **`load` fails** with
  `BadSavedList`. Don't carry on with an empty list then, since revisions would start again.

### If a kept list can no longer be written

A kept series may have an address that's now refused, or a time that the clocks skip since a country
changed them. Correct it in today's list, and the revision rises as for any change. But if the result
would keep that address or time, `update` fails with `bad_email` or `skipped_time`, and names the
series. There are two such cases. Each has a way out that raises the revision, and a series may need
both.

- **The series is missing from today's list.** Copy it from the kept list, correct the address or the
  time, and add it to today's list for one update. Then update that result with the real list, which
  cancels the sessions that haven't begun, and write only this second result. A customer's app is left
  with the series as you corrected it, so a past session shows at the time that you chose.
- **The skipped start had an event of its own,** since it was once moved or cancelled. After you load
  the kept list, take that start out of the series' `cancelled`, and drop any move from it. Leave its
  `starts` and `revision` alone, and update with the corrected series in today's list. No later file
  replaces that one event, so an app that has imported it may show it for good, beside the corrected
  session. If it was a move, it may still remind the customer, so tell them to delete it.

## The patterns that it tries

| Pattern | On | Every |
|-|-|-|
| Daily | | 1 to 366 days |
| Weekly | any set of weekdays, in weeks that start on Monday or Sunday | 1 to 52 weeks |
| Monthly | one or two dates, such as the 15th and the last | 1 to 12 months |
| Monthly | one or two of a weekday's places, such as the first and third Tuesday | 1 to 12 months |

A rule has one time of day, and may begin and end at any session. Other sessions are added dates.
There are no all-day events.

10,000 weekly classes of 30 sessions take about 2 seconds in all. Dates with no pattern are the slow
case, at about a millisecond each. Updating those classes takes 0.1 to 0.3 seconds.

## What's proved

The claims on `write` are about the text that it returns. They read it as a calendar app would, by
the description of RFC 5545 in [src/reader/](src/reader/), and
[src/faithful.stet](src/faithful.stet) says what has to be found. For every call that doesn't panic:

- **Valid input is accepted, and nothing else is,** as [src/valid.stet](src/valid.stet) defines it.
- **Each series is one event, followed by one for each session that's moved or cancelled,** and the
  file has no other events.
- **A series shows exactly the supplied starts** on its zone's clocks, by its DTSTART, its RRULE
  with that rule's COUNT or UNTIL, its RDATEs and its EXDATEs.
- **A time that the clocks skip never becomes a session.** No COUNT includes one, and one that a rule
  crosses has an EXDATE, since some apps would shift it.
- **Every added or excluded date is needed,** and is written once.
- **A move has its series' identifier and revision,** refers to its original start, and has its new
  one. That original is a start that the series shows, and no start is moved twice.
- **A cancelled session's event is like a move's, with STATUS:CANCELLED.** It's at its original start
  unless it's moved. Every event of a cancelled series has that status, and no other event has one.
- **An event that isn't cancelled has one alarm for each of its series' reminders,** longest first,
  and no other. An alarm has just its ACTION, its TRIGGER, and the event's title or "Reminder".
- **A cancelled event has no alarm.**
- **An identifier reads back as the id, an @ and the domain,** and no two series in a file share one.
- **Titles, locations, descriptions, names and addresses read back as they were supplied,** with each
  line break as a line feed. So do lengths, revisions and, to the second, `updated`.
- **A text can't add a line to an event,** for a reader that ends its lines at CR LF.
- **Every line goes out folded, and unfolds to what it was.** It ends with CR LF, and has at most 75
  bytes before that, which are whole characters and include no ASCII control character but the tab.

The claims on `update` are about the list that it returns, and [src/history.stet](src/history.stet)
says what has to be in it. For every call that succeeds:

- **`write` accepts the list that it returns, and today's.**
- **`write` accepts the earlier list too, but for addresses and skipped times in series that today's
  names.** No such time was the start of a session with an event of its own.
- **Today's series come first, in order, and then the missing ones.** A new one is as supplied.
- **A session that had an event of its own still has one,** in the same zone.
- **An earlier series that comes back with different events has its revision raised by one,** and the
  time of the update. One that comes back with the same events is exactly as it was.
- **A series in today's list has just today's uncancelled sessions left uncancelled,** going by their
  original starts.
- **A missing series keeps the sessions that began before the update, and no others take place.** A
  moved session begins at its new time, and a cancelled one stays cancelled.
- **A missing series changes only by cancelling,** and by its revision and time of change. It keeps
  its starts, moves, texts, people, reminders and all else.
- **A series in today's list has today's reminders,** in some order, unless it comes back cancelled as
  a whole.

It's only tested that a series gets today's time zone, moves, length, texts and people, and that
passing the same timetable again leaves its revision alone.

**`load` returns exactly the list that `save` was given.**

### Where the proofs stop

- They take the zone's clocks from Stet's tz database, as the code does, and not from the file's
  VTIMEZONE. Of that definition they only say that it's folded and adds no event.
- They look a zone up with the code's own function, so it's only tested that every name in the
  database is accepted.
- For a rule that ends with UNTIL, what's said of starts, skipped times and added or excluded dates
  assumes that the zone keeps its days in order: 18:00 on one date comes before 18:00 on the next.
  A test checks that for every zone, up to 2100.
- They don't show that src/reader/ has understood the RFC, or that the text keeps to the RFC's
  grammar where that reader is lenient, as with a repeated part of a rule. The tests below check that.
- That reader shows an added date that's earlier than DTSTART, which a strict app might drop.
- When a single session is cancelled, the series' event keeps its alarms. The session is silent only
  if the app uses the session's own event instead, alarms included, as RFC 5545 says it should.
- For `update`, "the same events" is judged from the two series' fields. That this agrees with the
  bytes of their files is only tested.

## What's checked at run time

A zone's name and its abbreviations come from the tz database. Each call checks that they can be
written as they are.

`update` checks each series that it changes, so that `write` accepts the list that it returns.

## What's only tested

- **That no other rule needs fewer exceptions,** and that a tie goes to fewer added dates, by
  comparison with a search of every rule. The longest intervals and other ties have examples.
- **Each VTIMEZONE:** that there's one for each zone but UTC, with the right offset at the start and
  end of every session.
- **That excluding a skipped time can't remove a real session** in an app that shifts such times.
- **That no field adds a line for a reader that also ends one at U+0085, U+2028 or U+2029,** as
  python-dateutil does.
- **That alarms come after an event's other lines,** and the order of an alarm's own three.
- **That the latest file replaces whatever an app imported from earlier ones.** Drawn runs of updates
  compare each file with all those before it, and with a plain model
  ([src/history.tests](src/history.tests)).
- **That a session goes back to its original start when its move is undone,** and which missing series
  are cancelled as a whole.
- **That a skipped time or a refused address stops an update only if the result would keep it,** by
  drawn updates, and that both ways out work.
- **That `update` refuses nothing else,** and that `load` refuses text that's cut short or isn't a
  saved list.
- **That a list that was saved before there were reminders still loads.**
- **That updating is no slower than writing** ([test/timing.sh](test/timing.sh)).
- **That a program that imports the package can be released.** Both examples above are released from
  new projects and run. Such a release proves some of the package's claims again, so none of those
  may need a long search ([test/caller.py](test/caller.py)).
- The lines that begin and end the calendar, which `Problem` a bad series gets, and that no call
  panics.

[test/read_back.py](test/read_back.py) writes about 2,200 generated series, with every field filled
in, and compares what it reads back with the input and with the system's tz database. It has a
strict reader of its own, so it always runs. Where python-dateutil is installed, that has to agree
on every rule and every start too. It's the only one of the readers that someone else wrote.

No file has been tried in a calendar app. Some apps support only part of RFC 5545, and added dates
(RDATE) are the likeliest gap. The time zones are those of the Stet that builds your program.
