// Lets the scripts call the package. It reads a JSON list of calendars, and prints a JSON list of
// their files.
import calendar_file { Move, Person, Series }
import io
import json { Json }
import zone { LocalTime }

data CalendarInput { domain: Text, all_series: List<SeriesInput> }
CalendarInput is Json

// Lengths, reminders and `updated` are in seconds, and a person is an address and a name.
data SeriesInput {
  id: Text,
  title: Text,
  time_zone: Text,
  starts: List<Text>,
  length: Int,
  updated: Int,
  revision: calendar_file.Revision,
  location: Text,
  description: Text,
  moves: List<MoveInput>,
  organizer: (Text, Text)?,
  attendees: List<(Text, Text)>,
  cancelled: List<Text>,
  is_cancelled: Bool,
  reminders: List<Int>,
}

data MoveInput { from: Text, to: Text, length: Int?, title: Text?, location: Text? }

fn local(text: Str) -> LocalTime {
  LocalTime.read(text) else panic("the scripts send valid times")
}

fn series(input: SeriesInput) -> Series {
  Series {
    id: input.id,
    title: input.title,
    time_zone: input.time_zone,
    starts: input.starts.map(start => local(start)),
    length: Duration.from_seconds(input.length),
    updated: Moment.from_seconds(input.updated),
    revision: input.revision,
    location: input.location,
    description: input.description,
    moves: input.moves.map(move),
    organizer: input.organizer.map(((email, name)) => Person { email, name }),
    attendees: input.attendees.map(((email, name)) => Person { email, name }),
    cancelled: input.cancelled.map(start => local(start)),
    is_cancelled: input.is_cancelled,
    reminders: input.reminders.map(seconds => Duration.from_seconds(seconds)),
  }
}

fn move(input: MoveInput) -> Move {
  Move {
    from: local(input.from),
    to: local(input.to),
    length: input.length.map(seconds => Duration.from_seconds(seconds)),
    title: input.title,
    location: input.location,
  }
}

fn main() {
  files = json.decode<List<CalendarInput>>(io.read_stdin())
    .map(calendar => calendar_file.write(calendar.domain, calendar.all_series.map(series)))

  io.write_stdout(json.encode(files))
}
