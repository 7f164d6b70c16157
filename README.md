# calendar_file

A Stet package that writes iCalendar (.ics) files from plain lists of occurrences. Give it the dates
of a class, and it finds the repeat rule that needs the fewest added or excluded dates, so that a
customer imports the class as one series. It reads no clock, file or network.

## Using it

Add this folder to your program with `stet add DIR booking/calendar_file`.

```stet
import booking/calendar_file { Move, Person, Series }
import io
import zone { LocalTime }

fn local(text: Str) -> LocalTime { LocalTime.read(text) else panic("not a date and time") }

fn main() {
  dates = ["2027-01-05", "2027-01-12", "2027-01-26", "2027-02-02"]
  pottery = Series {
    id: "pottery-42",
    title: "Pottery",
    time_zone: "Europe/Berlin",
    starts: dates.map(date => local("{date}T18:00")),
    length: 90m,
    updated: Clock.now(),
    attendees: [Person { email: "ann@example.org", name: "Ann Lee" }],
    moves: [Move { from: local("2027-01-26T18:00"), to: local("2027-01-27T19:00") }],
  }

  io.write_stdout(calendar_file.write("example.com", [pottery]))
}
```

Among the lines that it prints are these for the series:

    UID:pottery-42@example.com
    DTSTART;TZID=Europe/Berlin:20270105T180000
    RRULE:FREQ=WEEKLY;BYDAY=TU;COUNT=5
    EXDATE;TZID=Europe/Berlin:20270119T180000

and these for the moved session:

    UID:pottery-42@example.com
    DTSTART;TZID=Europe/Berlin:20270127T190000
    RECURRENCE-ID;TZID=Europe/Berlin:20270126T180000

- **Starts** are times on the zone's clocks. For a Moment, use `Zone.to_local`.
- **A moved session** stays in `starts` at its original time. Its `Move` may also give it another
  length, title or location.
- **To update a series,** write it again with the same `id` and domain, and a higher `revision`.
- **Everyone who gets a file can read its attendees,** so give each customer their own.
- **`write` fails** with `BadDomain`, or with `BadSeries`, which has the series' id and a `Problem`.
  Both print as a sentence.

[calendar_file.stet](calendar_file.stet) describes every field, and
[demo/main.stet](demo/main.stet) is a fuller example (`stet run demo/main.stet > pottery.ics`).

## The patterns that it tries

| Pattern | On | Every |
|-|-|-|
| Daily | | 1 to 366 days |
| Weekly | any set of weekdays, in weeks that start on Monday or Sunday | 1 to 52 weeks |
| Monthly | one or two dates, such as the 15th and the last | 1 to 12 months |
| Monthly | one or two of a weekday's places, such as the first and third Tuesday | 1 to 12 months |

A rule has one time of day, and may begin and end at any session. Other sessions are added dates.
There are no all-day events.

10,000 weekly classes of 30 sessions take about 2 seconds in all. Dates with no pattern are the slow
case, at about a millisecond each.

## What's proved

Whenever `write` returns:

- Each series' rule, with its added dates and without its excluded ones, gives exactly the supplied
  starts on the zone's clocks. None of those exceptions is needless.
- Each move has its series' identifier and refers to a start that the series gives, and no start is
  moved twice.
- A series' identifier is its id, an @ and the domain, and no two series in a file share one.
- An escaped text or name has no line break, and a name can't close its quotes. A text reads back as
  it was supplied, if it has no carriage return.
- A long line is cut into pieces that fit in 75 bytes and together make up the line. Their type can
  hold only whole characters.

## What's only tested

- Putting those rules, dates and pieces together as text, and everything about time zones. A script
  has python-dateutil read 2,000 generated series back, and compares the instants.
- That no other rule needs fewer exceptions, by comparison with a search of every rule.
- That valid input is accepted, and that each kind of bad input is refused.

No file has been tried in a calendar app. Some apps support only part of RFC 5545, and added dates
(RDATE) are the likeliest gap. The time zones are those of the Stet that builds your program.
