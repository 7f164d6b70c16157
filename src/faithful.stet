// What the events that an app finds in a file have to say. Only claims use this.
import zone { LocalTime }
import ../calendar_file { Series }
import ./history
import ./property { person_value, time_value }
import ./reader/events { Component }
import ./reader/field { Value }
import ./reader/sessions
import ./time_zone { TimeZone }
import ./values

part proofs/faithful

// Each series has its own event and then one for each override, and there are no other events.
pub spec fn are_events_of(found: [Component], domain: Str, all_series: [Series]) -> Bool {
  series = all_series.last() else return found.size == 0
  at = found.size - 1 - overridden(series).size
  at >= 0
    and are_events_of(found[..at], domain, all_series[..all_series.size - 1])
    and is_series(found[at..], series.id.bytes + "@" + domain.bytes, series)
}

pub spec fn is_series(found: [Component], uid: [u8], series: Series) -> Bool {
  opaque
  found.size == 1 + overridden(series).size
    and (every event in found { belongs_to(event, uid, series) })
    and is_whole(found[0], series)
    and every at, original in overridden(series) { is_override(found[1 + at], original, series) }
}

// The original starts of the sessions that have an event of their own: those that are moved, and
// then any others that are cancelled.
pub spec fn overridden(series: Series) -> List<LocalTime> {
  with_any_new(series.moves.map(move => move.from), series.cancelled)
}

pub spec fn with_any_new(known: [LocalTime], starts: [LocalTime]) -> List<LocalTime> {
  claim known.is_prefix_of(result)
  claim every start in starts { result.has(start) }
  claim every at in known.size..result.size {
    starts.has(result[at]) and every earlier in 0..at { result[earlier] != result[at] }
  }

  last = starts.last() else return known
  before = with_any_new(known, starts[..starts.size - 1])
  if before.has(last) { before } else { before + [last] }
}

// What a series and its overrides all have in common.
pub spec fn belongs_to(event: Component, uid: [u8], series: Series) -> Bool {
  opaque
  organizers = if series.organizer is some(organizer) { [person_value(organizer)] } else { [] }

  event.uid == [:text(uid)]
    and event.sequence == [:number(series.revision)]
    and event.dtstamp == [:instant(series.updated.seconds())]
    and event.description == unless_empty(series.description)
    and event.organizer == organizers
    and event.attendee == series.attendees.map(person_value)
    and event.action == []
    and event.trigger == []
    and event.others == []
}

pub spec fn is_whole(event: Component, series: Series) -> Bool {
  opaque
  event.recurrence_id == []
    and event.status == status(series.is_cancelled)
    and has_details(event, series.length, series.title, series.location)
    and has_alarms(event, series.reminders, series.title)
    and TimeZone.named(series.time_zone) is some(clocks)
    and has_sessions(event, clocks, series.starts)
}

// The event shows exactly these starts. What an UNTIL means is only proved for a zone that keeps
// its days in order, and it's tested that every zone does.
pub spec fn has_sessions(event: Component, clocks: TimeZone, starts: [LocalTime]) -> Bool {
  opaque
  if not sessions.is_defined_in(event, clocks) { return false }
  if sessions.has_until(event) and not clocks.keeps_days_in_order() { return true }

  (every start: LocalTime { sessions.shows(event, clocks, start) == starts.has(start) })
    and invents_no_skipped_time(event, clocks)
    and needs_every_exception(event, clocks)
}

// Apps disagree on a time that the clocks skip. So no COUNT includes one, and any that a rule
// crosses is excluded, or an app that shifts it would show a session that nobody supplied.
pub spec fn invents_no_skipped_time(event: Component, clocks: TimeZone) -> Bool {
  every start: LocalTime {
    if clocks.instant(start) is none {
      not sessions.rule_gives(event, clocks, start)
        and (sessions.lists(event.exdate, clocks, start)
          or not sessions.rule_crosses(event, clocks, start))
    }
  }
}

// Without any one RDATE or EXDATE, an app would show something else.
pub spec fn needs_every_exception(event: Component, clocks: TimeZone) -> Bool {
  event.rdate.all_distinct(value => value)
    and event.exdate.all_distinct(value => value)
    and every start: LocalTime {
      is_given = sessions.rule_gives(event, clocks, start)
      is_added = sessions.lists(event.rdate, clocks, start)
      if sessions.lists(event.exdate, clocks, start) {
        not is_added and (is_given or sessions.rule_crosses(event, clocks, start))
      } else {
        not (is_added and is_given)
      }
    }
}

// The event of a session that's moved or cancelled. One that isn't moved is at its original start,
// with the series' details.
pub spec fn is_override(event: Component, original: LocalTime, series: Series) -> Bool {
  opaque
  move = history.move_of(series, original)
  event.recurrence_id == [time_value(series.time_zone, original)]
    and event.dtstart == [time_value(series.time_zone, move.to)]
    and happens_once(event)
    and event.status == status(series.is_cancelled or series.cancelled.has(original))
    and has_details(
      event,
      move.length else series.length,
      move.title else series.title,
      move.location else series.location,
    )
    and has_alarms(event, series.reminders, move.title else series.title)
}

pub spec fn happens_once(event: Component) -> Bool {
  event.rrule == [] and event.rdate == [] and event.exdate == []
}

pub spec fn has_details(event: Component, length: Duration, title: Str, location: Str) -> Bool {
  opaque
  event.duration == [:seconds(length.seconds())]
    and event.summary == unless_empty(title)
    and event.location == unless_empty(location)
}

// Unless it's cancelled, the event has an alarm for each reminder and no other. Each goes off
// earlier than the next, so none is repeated.
pub spec fn has_alarms(event: Component, reminders: [Duration], title: Str) -> Bool {
  opaque
  if event.status == status(true) { return event.alarms == [] }

  (every reminder in reminders { event.alarms.has(alarm(reminder, title)) })
    and (every found in event.alarms { reminders.any(reminder => found == alarm(reminder, title)) })
    and every at, found in event.alarms {
      every before in 0..at { is_earlier(event.alarms[before], found) }
    }
}

// It has these three properties and no other.
pub spec fn alarm(reminder: Duration, title: Str) -> Component {
  Component {
    action: [:text("DISPLAY")],
    trigger: [:seconds(-reminder.seconds())],
    description: unless_empty(if title.size == 0 { "Reminder" } else { title }),
  }
}

pub spec fn is_earlier(a: Component, b: Component) -> Bool {
  a.trigger is [:seconds(first)] and b.trigger is [:seconds(second)] and first < second
}

pub spec fn status(is_cancelled: Bool) -> List<Value> {
  if is_cancelled { [:text("CANCELLED")] } else { [] }
}

pub spec fn unless_empty(text: Str) -> List<Value> {
  if text.size == 0 { [] } else { [:text(values.as_delivered(text.bytes))] }
}
