// Tells whether two versions of a series have events that say the same.
import zone { LocalTime }
import ../calendar_file { Person, Series }
import ./overrides
import ./values { with_line_feeds }

// Compares all that's written but the identifier, the revision and the time of change.
pub fn is_same(a: Series, b: Series) -> Bool {
  a.time_zone == b.time_zone
    and a.length == b.length
    and a.is_cancelled == b.is_cancelled
    and with_line_feeds(a.title) == with_line_feeds(b.title)
    and with_line_feeds(a.location) == with_line_feeds(b.location)
    and with_line_feeds(a.description) == with_line_feeds(b.description)
    and a.organizer.map(as_written) == b.organizer.map(as_written)
    and a.attendees.map(as_written) == b.attendees.map(as_written)
    and Set.of(a.starts) == Set.of(b.starts)
    and own_events(a) == own_events(b)
}

fn as_written(person: Person) -> Person { Person { ..person, name: with_line_feeds(person.name) } }

// What a session's own event says, whether it has that from its move or from its series.
data OwnEvent {
  start: LocalTime,
  length: Duration,
  title: Text,
  location: Text,
  is_cancelled: Bool,
}

// The keys are the sessions' original starts.
fn own_events(series: Series) -> Map<LocalTime, OwnEvent> {
  cancelled = Set.of(series.cancelled)
  Map.of(
    overrides.of(series),
    move => (
      move.from,
      OwnEvent {
        start: move.to,
        length: move.length else series.length,
        title: with_line_feeds(move.title else series.title),
        location: with_line_feeds(move.location else series.location),
        is_cancelled: series.is_cancelled or cancelled.has(move.from),
      },
    ),
  )
}
