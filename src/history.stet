// What an update has to make of each series. Only claims use this.
import zone { LocalTime }
import ../calendar_file { Move, Series }
import ./property { person_value }
import ./time_zone { TimeZone }
import ./values { as_delivered }

// Today's series come first, in order, and then the missing ones in their earlier order.
pub spec fn is_update(updated: [Series], earlier: [Series], today: [Series], now: Moment) -> Bool {
  missing = missing_from(today, earlier)
  updated.size == today.size + missing.size
    and (every at, series in today { is_listed(updated[at], earlier, series, now) })
    and every at, series in missing { is_missing(updated[today.size + at], series, now) }
}

pub spec fn missing_from(today: [Series], earlier: [Series]) -> List<Series> {
  earlier.filter(series => not today.any(other => other.id == series.id))
}

// What becomes of a series in today's list.
pub spec fn is_listed(next: Series, earlier: [Series], today: Series, now: Moment) -> Bool {
  opaque
  next.id == today.id
    and (every start: LocalTime { takes_place(next, start) == takes_place(today, start) })
    and has_reminders_of(next, today)
    and (next == today or earlier.any(series => series.id == today.id))
    and every series in earlier {
      if series.id == today.id { follows(series, next, now) }
    }
}

// What becomes of a series that's missing from it: only the sessions that have begun are left.
pub spec fn is_missing(next: Series, earlier: Series, now: Moment) -> Bool {
  opaque
  follows(earlier, next, now) and only_cancels(earlier, next) and every start: LocalTime {
    takes_place(next, start) == (takes_place(earlier, start) and has_begun(earlier, start, now))
  }
}

// They differ only in what's cancelled, the revision and the time of change, and nothing that was
// cancelled has come back.
pub spec fn only_cancels(earlier: Series, next: Series) -> Bool {
  next == Series {
    ..earlier,
    cancelled: next.cancelled,
    is_cancelled: next.is_cancelled,
    revision: next.revision,
    updated: next.updated,
  }
    and earlier.cancelled.is_prefix_of(next.cancelled)
    and (next.is_cancelled or not earlier.is_cancelled)
}

pub spec fn takes_place(series: Series, start: LocalTime) -> Bool {
  series.starts.has(start) and not series.is_cancelled and not series.cancelled.has(start)
}

// Unless it's cancelled as a whole, it has the same reminders as `source`, in any order.
pub spec fn has_reminders_of(next: Series, source: Series) -> Bool {
  next.is_cancelled or every reminder: Duration {
    next.reminders.has(reminder) == source.reminders.has(reminder)
  }
}

pub spec fn has_begun(series: Series, start: LocalTime, now: Moment) -> Bool {
  TimeZone.named(series.time_zone) is some(clocks)
    and clocks.instant(move_of(series, start).to) is some(begins)
    and begins < now
}

pub spec fn move_of(series: Series, start: LocalTime) -> Move {
  series.moves.first_where(move => move.from == start) else Move { from: start, to: start }
}

// Each of the earlier events is either unchanged, or replaced by one with a higher revision.
pub spec fn follows(earlier: Series, next: Series, now: Moment) -> Bool {
  opaque
  next.id == earlier.id
    and keeps_events(earlier, next)
    and if say_the_same(earlier, next) {
      next == earlier
    } else {
      next.revision == earlier.revision + 1 and next.updated == now
    }
}

// An event is known by its session's original start and the zone, so neither may change.
pub spec fn keeps_events(earlier: Series, next: Series) -> Bool {
  every start: LocalTime {
    if has_event(earlier, start) {
      has_event(next, start) and next.time_zone == earlier.time_zone
    }
  }
}

pub spec fn has_event(series: Series, start: LocalTime) -> Bool {
  series.cancelled.has(start) or series.moves.any(move => move.from == start)
}

// Whether their events differ in nothing but the revision and the time of change.
pub spec fn say_the_same(a: Series, b: Series) -> Bool {
  a.time_zone == b.time_zone
    and a.length == b.length
    and a.is_cancelled == b.is_cancelled
    and as_delivered(a.title.bytes) == as_delivered(b.title.bytes)
    and as_delivered(a.location.bytes) == as_delivered(b.location.bytes)
    and as_delivered(a.description.bytes) == as_delivered(b.description.bytes)
    and a.organizer.map(person_value) == b.organizer.map(person_value)
    and a.attendees.map(person_value) == b.attendees.map(person_value)
    and (every start: LocalTime { a.starts.has(start) == b.starts.has(start) })
    and (every reminder: Duration { has_alarm(a, reminder) == has_alarm(b, reminder) })
    and every start: LocalTime { event_at(a, start) == event_at(b, start) }
}

// Whether the series' own event has an alarm for this reminder. If it hasn't, no other event has.
pub spec fn has_alarm(series: Series, reminder: Duration) -> Bool {
  series.reminders.has(reminder) and not series.is_cancelled
}

pub spec data Override {
  start: LocalTime,
  length: Duration,
  title: List<u8>,
  location: List<u8>,
  is_cancelled: Bool,
}

// What the event says that the session with this original start has, if it has one of its own.
pub spec fn event_at(series: Series, start: LocalTime) -> Override? {
  if not has_event(series, start) { return none }
  move = move_of(series, start)
  Override {
    start: move.to,
    length: move.length else series.length,
    title: as_delivered((move.title else series.title).bytes),
    location: as_delivered((move.location else series.location).bytes),
    is_cancelled: series.is_cancelled or series.cancelled.has(start),
  }
}
