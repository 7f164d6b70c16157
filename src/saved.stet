// The JSON in which a list of series is kept between updates.
import json { Json }
import time
import zone { LocalTime }
import ../calendar_file { BadSavedList, Move, Person, Revision, Series }

// The field's name tells this from other JSON, such as an empty array.
data SavedList { calendar_file_series: List<SavedSeries> }
SavedList is Json { is_saved = true }

// These have no defaults, so that a text that has lost its moves, say, is refused.
data SavedSeries {
  id: Text,
  title: Text,
  time_zone: Text,
  starts: List<LocalTime>,
  length: time.Seconds,

  // A Moment's own JSON only has the years 0 to 9999.
  updated_micros: Micros,
  revision: Revision,
  location: Text,
  description: Text,
  moves: List<SavedMove>,
  organizer: SavedPerson?,
  attendees: List<SavedPerson>,
  cancelled: List<LocalTime>,
  is_cancelled: Bool,

  // Left out if there are none, as it is in a list from before there were reminders.
  reminders: List<time.Seconds>?,
}

// Any Moment, in microseconds since 1970.
type Micros = Int where -(1 << 59) <= it <= 1 << 59

data SavedMove {
  from: LocalTime,
  to: LocalTime,
  length: time.Seconds?,
  title: Text?,
  location: Text?,
}

data SavedPerson { email: Text, name: Text }

pub fn text(all_series: [Series]) -> Text {
  json.encode(SavedList { calendar_file_series: all_series.map(SavedSeries.of) })
}

pub fn read(source: Str) -> List<Series> {
  list = json.decode_saved<SavedList>(source) catch error {
    fail BadSavedList { reason: "{error}" }
  }

  list.calendar_file_series.map(series => series.loaded())
}

fn SavedSeries.of(series: Series) -> SavedSeries {
  reminders = series.reminders.map(reminder => time.Seconds(reminder))
  SavedSeries {
    id: series.id,
    title: series.title,
    time_zone: series.time_zone,
    starts: series.starts,
    length: series.length,
    updated_micros: series.updated.micros(),
    revision: series.revision,
    location: series.location,
    description: series.description,
    moves: series.moves.map(SavedMove.of),
    organizer: series.organizer.map(SavedPerson.of),
    attendees: series.attendees.map(SavedPerson.of),
    cancelled: series.cancelled,
    is_cancelled: series.is_cancelled,
    reminders: if reminders.is_empty() { none } else { reminders },
  }
}

fn SavedSeries.loaded(self) -> Series {
  Series {
    id: @id,
    title: @title,
    time_zone: @time_zone,
    starts: @starts,
    length: @length,
    updated: Moment.checked_from_micros(@updated_micros) else panic("Micros has a Moment's range"),
    revision: @revision,
    location: @location,
    description: @description,
    moves: @moves.map(move => move.loaded()),
    organizer: @organizer.map(person => person.loaded()),
    attendees: @attendees.map(person => person.loaded()),
    cancelled: @cancelled,
    is_cancelled: @is_cancelled,
    reminders: @reminders else [],
  }
}

fn SavedMove.of(move: Move) -> SavedMove {
  SavedMove {
    from: move.from,
    to: move.to,
    length: move.length,
    title: move.title,
    location: move.location,
  }
}

fn SavedMove.loaded(self) -> Move {
  Move { from: @from, to: @to, length: @length, title: @title, location: @location }
}

fn SavedPerson.of(person: Person) -> SavedPerson {
  SavedPerson { email: person.email, name: person.name }
}

fn SavedPerson.loaded(self) -> Person { Person { email: @email, name: @name } }
