// Tells whether two versions of a series have events that say the same.
import zone { LocalTime }
import ../calendar_file { Person, Series }
import ./history
import ./faithful
import ./overrides { Event }
import ./valid
import ./values { with_line_feeds }

// Compares all that's written but the identifier, the revision and the time of change. A series
// that's cancelled as a whole has no alarms, so its reminders aren't written.
pub fn is_same(a: Series, b: Series) -> Bool {
  proved require valid.moves_are_sound(a) and valid.moves_are_sound(b)
  claim result == history.say_the_same(a, b)

  a.time_zone == b.time_zone
    and a.length == b.length
    and a.is_cancelled == b.is_cancelled
    and with_line_feeds(a.title) == with_line_feeds(b.title)
    and with_line_feeds(a.location) == with_line_feeds(b.location)
    and with_line_feeds(a.description) == with_line_feeds(b.description)
    and a.organizer.map(as_written) == b.organizer.map(as_written)
    and a.attendees.map(as_written) == b.attendees.map(as_written)
    and Set.of(a.starts) == Set.of(b.starts)
    and (a.is_cancelled or Set.of(a.reminders) == Set.of(b.reminders))
    and own_events(a) == own_events(b)
}

fn as_written(person: Person) -> Person { Person { ..person, name: with_line_feeds(person.name) } }

spec fn as_override(found: Event?) -> history.Override? {
  event = try found
  history.Override {
    start: event.start,
    length: event.length,
    title: event.title.bytes,
    location: event.location.bytes,
    is_cancelled: event.is_cancelled,
  }
}

// Returns the sessions' own events as they're written. The keys are their original starts.
fn own_events(series: Series) -> Map<LocalTime, Event> {
  spec originals = faithful.overridden(series)

  proved require valid.moves_are_sound(series)
  claim every start: LocalTime {
    as_override(result.get(start)) == history.event_at(series, start)
  }

  claim every start, event in result { event.replaces == start }

  found = overrides.of(series)
  var events = Map<LocalTime, Event>()
  events.reserve(found.size)
  for at, event in found {
    invariant every start: LocalTime {
      as_override(events.get(start))
        == if originals[..at].has(start) { history.event_at(series, start) } else { none }
    }

    original = event.replaces else panic("an override replaces a session")
    events[original] = Event {
      ..event,
      title: with_line_feeds(event.title),
      location: with_line_feeds(event.location),
    }
  }

  events
}
