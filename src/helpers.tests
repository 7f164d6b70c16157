import time { Date, DayNumber }
import zone { LocalTime }
import ../calendar_file { BadDomain, BadSeries, Move, Person, Problem, Series }
import ./time_zone { TimeZone }

pub fn day(date: Str) -> DayNumber { (Date.parse(date) else panic("not a date")).day_number() }

pub fn at(text: Str) -> LocalTime { LocalTime.read(text) else panic("not a local time") }

pub fn utc(text: Str) -> Moment {
  local = at(text)
  local.date.at(local.time)
}

pub fn zone_named(name: Str) -> TimeZone { TimeZone.named(name) else panic("no such zone") }

// Noon in Berlin, between the third and fourth sessions of `january`.
pub fn noon() -> Moment { utc("2027-01-20T11:00") }

// Berlin's clocks skip this time.
pub fn skipped() -> LocalTime { at("2027-03-28T02:30") }

pub const january = "2027-01-05T18:00 2027-01-12T18:00 2027-01-19T18:00 2027-01-26T18:00"

pub fn pottery(starts: Str = "2027-01-05T18:00 2027-01-12T18:00") -> Series {
  Series {
    id: "pottery",
    title: "Pottery",
    time_zone: "Europe/Berlin",
    starts: starts.words().map(at),
    length: 90m,
    updated: Moment.from_seconds(1_798_761_600),
  }
}

// The refusal of a series that `pottery` made.
pub fn of_pottery(problem: Problem) -> BadSeries { BadSeries { id: "pottery", problem } }

pub fn move(from: Str, to: Str) -> Move { Move { from: at(from), to: at(to) } }

// It has every kind of detail, and each text has a line break.
pub fn in_full() -> Series {
  Series {
    ..pottery(january),
    title: "Pottery\nI",
    location: "Mill\nLane",
    description: "Bring\nclay",
    organizer: Person { email: "mill@example.com", name: "The\nMill" },
    attendees: [
      Person { email: "ann@example.org", name: "Ann\nLee" },
      Person { email: "bo@example.org" },
    ],
    moves: [move("2027-01-12T18:00", "2027-01-13T18:00")],
    cancelled: [at("2027-01-19T18:00"), at("2027-01-26T18:00")],
    reminders: [15m, 24h],
  }
}

// This can only fail with a BadSeries, so a test can compare its failure with one.
pub fn file_of(all_series: [Series]) -> Text {
  calendar_file.write("example.com", all_series) catch BadDomain(_) { panic("the domain is valid") }
}

pub fn file(series: Series) -> Text { file_of([series]) }

// Cuts a series' file into its events. Each runs from its BEGIN up to its END.
pub fn events_of(series: Series) -> List<Text> {
  file(series)
    .split_text("BEGIN:VEVENT")
    .list()[1..]
    .map(part => "BEGIN:VEVENT{part.cut_text("END:VEVENT").0}")
}

// Returns the unfolded lines that begin in any of these ways, after the time zones.
pub fn lines_of(text: Str, prefixes: Str) -> List<Text> {
  (_, events) = text.cut_text("BEGIN:VEVENT")
  unfolded = (events else panic("no event")).replace("\r\n ", "")
  unfolded.lines()
    .filter(line => prefixes.words().any(prefix => line.starts_with(prefix)))
    .map(line => "{line}")
}
