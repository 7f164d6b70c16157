// Tells whether two versions of a series have events that say the same.
import zone { LocalTime }
import ../calendar_file { Person, Series }
import ./history
import ./overrides
import ./valid
import ./values { with_line_feeds }

// Compares all that's written but the identifier, the revision and the time of change. A series
// that's cancelled as a whole has no alarms, so its reminders aren't written.
pub fn is_same(a: Series, b: Series) -> Bool {
  proved require valid.moves_are_sound(a) and valid.moves_are_sound(b)
  claim result == history.say_the_same(a, b)

  a.time_zone == b.time_zone
    and a.length == b.length
    and a.is_cancelled == b.is_cancelled
    and with_line_feeds(a.title) == with_line_feeds(b.title)
    and with_line_feeds(a.location) == with_line_feeds(b.location)
    and with_line_feeds(a.description) == with_line_feeds(b.description)
    and a.organizer.map(as_written) == b.organizer.map(as_written)
    and a.attendees.map(as_written) == b.attendees.map(as_written)
    and Set.of(a.starts) == Set.of(b.starts)
    and (a.is_cancelled or Set.of(a.reminders) == Set.of(b.reminders))
    and own_events(a) == own_events(b)
}

fn as_written(person: Person) -> Person { Person { ..person, name: with_line_feeds(person.name) } }

// What a session's own event says, whether it has that from its move or from its series.
data OwnEvent {
  start: LocalTime,
  length: Duration,
  title: Text,
  location: Text,
  is_cancelled: Bool,
}

spec fn as_override(found: OwnEvent?) -> history.Override? {
  event = try found
  history.Override {
    start: event.start,
    length: event.length,
    title: event.title.bytes,
    location: event.location.bytes,
    is_cancelled: event.is_cancelled,
  }
}

// The keys are the sessions' original starts.
fn own_events(series: Series) -> Map<LocalTime, OwnEvent> {
  proved require valid.moves_are_sound(series)
  claim every start: LocalTime {
    as_override(result.get(start)) == history.event_at(series, start)
  }

  cancelled = Set.of(series.cancelled)
  moves = overrides.of(series)
  var events = Map<LocalTime, OwnEvent>()
  for at, move in moves {
    invariant every start: LocalTime {
      as_override(events.get(start))
        == if moves[..at].any(done => done.from == start) {
          history.event_at(series, start)
        } else {
          none
        }
    }

    events[move.from] = OwnEvent {
      start: move.to,
      length: move.length else series.length,
      title: with_line_feeds(move.title else series.title),
      location: with_line_feeds(move.location else series.location),
      is_cancelled: series.is_cancelled or cancelled.has(move.from),
    }
  }

  events
}
