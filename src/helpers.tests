import time { Date, DayNumber }
import zone { LocalTime }
import ../calendar_file { BadDomain, BadSeries, Move, Problem, Series }

pub fn day(date: Str) -> DayNumber { (Date.parse(date) else panic("not a date")).day_number() }

pub fn at(text: Str) -> LocalTime { LocalTime.read(text) else panic("not a local time") }

pub fn utc(text: Str) -> Moment {
  local = at(text)
  local.date.at(local.time)
}

// Noon in Berlin, between the third and fourth sessions of `january`.
pub fn noon() -> Moment { utc("2027-01-20T11:00") }

// Berlin's clocks skip this time.
pub fn skipped() -> LocalTime { at("2027-03-28T02:30") }

pub const january = "2027-01-05T18:00 2027-01-12T18:00 2027-01-19T18:00 2027-01-26T18:00"

pub fn pottery(starts: Str = "2027-01-05T18:00 2027-01-12T18:00") -> Series {
  Series {
    id: "pottery",
    title: "Pottery",
    time_zone: "Europe/Berlin",
    starts: starts.words().map(at),
    length: 90m,
    updated: Moment.from_seconds(1_798_761_600),
  }
}

// The refusal of a series that `pottery` made.
pub fn of_pottery(problem: Problem) -> BadSeries { BadSeries { id: "pottery", problem } }

pub fn move(from: Str, to: Str) -> Move { Move { from: at(from), to: at(to) } }

// This can only fail with a BadSeries, so a test can compare its failure with one.
pub fn file_of(all_series: [Series]) -> Text {
  calendar_file.write("example.com", all_series) catch BadDomain(_) { panic("the domain is valid") }
}

pub fn file(series: Series) -> Text { file_of([series]) }

// Returns the unfolded lines that begin in any of these ways, after the time zones.
pub fn lines_of(text: Str, prefixes: Str) -> List<Text> {
  (_, events) = text.cut_text("BEGIN:VEVENT")
  unfolded = (events else panic("no event")).replace("\r\n ", "")
  unfolded.lines()
    .filter(line => prefixes.words().any(prefix => line.starts_with(prefix)))
    .map(line => "{line}")
}
