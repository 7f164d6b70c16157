// Lays out the text of a calendar.
import zone { LocalTime }
import ../calendar_file { Person, Series }
import ./entry { Entry, is_in_whole_seconds }
import ./faithful
import ./lines { Lines }
import ./overrides { Event }
import ./property { person_value, time_value }
import ./reader/events { Component, Reading, events_in }
import ./reader/field { Value }
import ./reader/folding { is_folded }
import ./reader/sessions
import ./rule_end { ended_rule, means }
import ./span { Span }
import ./time_zone { TimeZone }
import ./valid
import ./values

part proofs/document

pub fn text(entries: [Entry]) -> Text {
  claim is_folded(result.bytes) and are_entries(events_in(result.bytes), entries)

  var out = Lines()
  out.add(property.marker("BEGIN", "VCALENDAR"))
  out.add(property.plain("VERSION", "2.0"))
  out.add(property.plain("PRODID", "-//Calendar File Builder//calendar_file//EN"))
  write_zones(edit out, entries)
  for at, entry in entries {
    invariant are_entries(out.reading().events, entries[..at])

    write_entry(edit out, entry)
  }

  out.add(property.marker("END", "VCALENDAR"))
  out.text
}

pub spec fn are_entries(found: [Component], entries: [Entry]) -> Bool {
  entry = entries.last() else return found.size == 0
  at = found.size - 1 - faithful.overridden(entry.series).size
  at >= 0
    and are_entries(found[..at], entries[..entries.size - 1])
    and faithful.is_series(found[at..], entry.uid.bytes, entry.series)
}

// Defines each zone once, for as long as any series uses it.
fn write_zones(edit out: Lines, entries: [Entry]) {
  claim out.reading().events == (old out).reading().events

  var zones = Map<Text, (TimeZone, Span)>()
  for entry in entries {
    if entry.clocks.is_utc() { continue }
    edit known = zones.get_or_insert_by(entry.clocks.name, () => (entry.clocks, entry.span))
    known.1 = known.1.joined(entry.span)
  }

  for _, (clocks, span) in zones { clocks.write(edit out, span.from, span.to) }

  // A calendar must have a component, even for a customer with no bookings.
  if entries.is_empty() {
    utc = TimeZone.named("UTC") else panic("the tz database has UTC")
    utc.write(edit out, Moment.epoch(), Moment.epoch())
  }
}

fn write_entry(edit out: Lines, entry: Entry) {
  spec before = (old out).reading().events

  claim before.is_prefix_of(out.reading().events)
    and faithful.is_series(out.reading().events[before.size..], entry.uid.bytes, entry.series)

  all_events = entry.events()
  for at, event in all_events {
    invariant out.reading().events.size == before.size + at
      and before.is_prefix_of(out.reading().events)
    invariant every done in 0..at {
      says(out.reading().events[before.size + done], entry, all_events[done])
    }

    write_event(edit out, entry, event)
  }
}

spec fn says(found: Component, entry: Entry, event: Event) -> Bool {
  faithful.belongs_to(found, entry.uid.bytes, entry.series)
    and faithful.has_details(found, event.length, event.title, event.location)
    and found.status == faithful.status(event.is_cancelled)
    and faithful.has_alarms(found, entry.series.reminders, event.title)
    and found.dtstart == [time_value(entry.clocks.name, event.start)]
    and match event.replaces {
      some(original) => found.recurrence_id == [time_value(entry.clocks.name, original)]
        and faithful.happens_once(found)
      none => found.recurrence_id == []
        and faithful.has_sessions(found, entry.clocks, entry.series.starts)
    }
}

// An override inherits nothing from its series, so every event is written in full.
fn write_event(edit out: Lines, entry: Entry, event: Event) {
  proved require event.is_valid()
  proved require event.replaces is not none or event.start == entry.recurrence.first()
  claim out.reading().events.last() is some(found)
    and out.reading().events == (old out).reading().events + [found]
    and says(found, entry, event)

  out.add(property.marker("BEGIN", "VEVENT"))
  write_identity(edit out, entry.uid, entry.series)
  write_schedule(edit out, entry, event)
  write_status(edit out, event.is_cancelled)
  write_details(edit out, event, entry.series)
  if not event.is_cancelled { write_alarms(edit out, entry.reminders, event.title) }

  // These turn the lines that were written into the reminders and starts that they stand for. A
  // caller's release fails without either (test/caller.py).
  spec written = out.reading().current
  proof has_the_alarms(written, entry, event)
  proof if event.replaces is none { shows_the_starts(written, entry) }

  // A caller's release doesn't depend on these three. They stay to prove `says` a part at a time,
  // so that a change to an event's lines is less likely to bring on a long search.
  prove faithful.belongs_to(written, entry.uid.bytes, entry.series)
  prove faithful.has_details(written, event.length, event.title, event.location)
  prove says(written, entry, event)

  out.add(property.marker("END", "VEVENT"))
}

fn write_schedule(edit out: Lines, entry: Entry, event: Event) {
  spec before = (old out).reading()
  spec begun = Component {
    ..before.current,
    dtstart: before.current.dtstart + [time_value(entry.clocks.name, event.start)],
    duration: before.current.duration + [:seconds(event.length.seconds())],
  }

  proved require event.is_valid() and out.reading().current.rrule == []
  claim out.reading() == Reading {
    ..before,
    current: match event.replaces {
      some(original) => Component {
        ..begun,
        recurrence_id: begun.recurrence_id + [time_value(entry.clocks.name, original)],
      }
      none => Component {
        ..begun,
        rrule: out.reading().current.rrule,
        rdate: begun.rdate + times(entry.clocks, entry.recurrence.added),
        exdate: begun.exdate + times(entry.clocks, entry.recurrence.excluded),
      }
    },
  }

  claim event.replaces is not none or states_rule(out.reading().current.rrule, entry)

  write_times(edit out, "DTSTART", entry.clocks, [event.start])
  write_length(edit out, event.length)

  match event.replaces {
    some(original) => write_times(edit out, "RECURRENCE-ID", entry.clocks, [original])
    none => {
      proof is_in_whole_seconds(entry)
      write_rule(edit out, entry)
      write_times(edit out, "RDATE", entry.clocks, entry.recurrence.added)
      write_times(edit out, "EXDATE", entry.clocks, entry.recurrence.excluded)
    }
  }
}

fn write_identity(edit out: Lines, uid: Str, series: Series) {
  proved require valid.is_text(uid.bytes)
    and not uid.bytes.has('\r')
    and valid.is_in_range(series.updated)
  claim out.reading()
    == (old out).reading()
      .plus("UID", [:text(uid.bytes)])
      .plus("DTSTAMP", [:instant(series.updated.seconds())])
      .plus("SEQUENCE", [:number(series.revision)])

  out.add(property.plain("UID", values.exact_text(uid)))
  out.add(property.plain("DTSTAMP", values.utc_time(series.updated)))
  proof number_reads_back(series.revision, 0)
  out.add(property.plain("SEQUENCE", "{series.revision}"))
}

fn write_details(edit out: Lines, event: Event, series: Series) {
  spec before = (old out).reading().current
  spec organizers = if series.organizer is some(organizer) { [person_value(organizer)] } else { [] }

  proved require event.is_valid() and valid.is_text(series.description.bytes)
  proved require if series.organizer is some(organizer) { valid.is_text(organizer.name.bytes) }
  proved require every attendee in series.attendees { valid.is_text(attendee.name.bytes) }
  claim out.reading() == Reading {
    ..(old out).reading(),
    current: Component {
      ..before,
      summary: before.summary + faithful.unless_empty(event.title),
      location: before.location + faithful.unless_empty(event.location),
      description: before.description + faithful.unless_empty(series.description),
      organizer: before.organizer + organizers,
      attendee: before.attendee + series.attendees.map(person_value),
    },
  }

  write_text(edit out, "SUMMARY", event.title)
  write_text(edit out, "LOCATION", event.location)
  write_text(edit out, "DESCRIPTION", series.description)
  if series.organizer is some(organizer) { write_people(edit out, "ORGANIZER", [organizer]) }
  write_people(edit out, "ATTENDEE", series.attendees)
}

fn write_length(edit out: Lines, length: Duration) {
  proved require length >= 0s
  claim out.reading() == (old out).reading().plus("DURATION", [:seconds(length.seconds())])

  out.add(property.plain("DURATION", values.duration(length)))
}

fn write_status(edit out: Lines, is_cancelled: Bool) {
  claim out.reading() == (old out).reading().plus("STATUS", faithful.status(is_cancelled))

  if is_cancelled {
    out.add(property.plain("STATUS", values.exact_text("CANCELLED")))
  }
}

fn write_rule(edit out: Lines, entry: Entry) {
  proved require out.reading().current.rrule == []
  claim out.reading() == (old out).reading().plus("RRULE", out.reading().current.rrule)
  claim states_rule(out.reading().current.rrule, entry)

  recurrence = entry.recurrence
  rule_starts = recurrence.rule_starts()

  // Some apps only look for added dates and overrides on an event that has a rule, so those get one
  // even if it gives a single day.
  if rule_starts.size == 1 and recurrence.added.is_empty() and not overrides.has_any(entry.series) {
    return
  }

  out.add(property.plain("RRULE", ended_rule(recurrence, rule_starts, entry.clocks)))
}

fn write_times(edit out: Lines, name: Str, clocks: TimeZone, starts: [LocalTime]) {
  proved require field.holds_time(name.bytes) and every start in starts { start.time.ms == 0 }
  claim out.reading() == (old out).reading().plus(name, times(clocks, starts))

  for at, start in starts {
    invariant out.reading() == (old out).reading().plus(name, times(clocks, starts[..at]))

    out.add(property.time(name, clocks, start))
  }
}

spec fn times(clocks: TimeZone, starts: [LocalTime]) -> List<Value> {
  starts.map(start => time_value(clocks.name, start))
}

fn write_people(edit out: Lines, role: Str, people: [Person]) {
  proved require field.holds_person(role.bytes)
  proved require every person in people { valid.is_text(person.name.bytes) }
  claim out.reading() == (old out).reading().plus(role, people.map(person_value))

  for at, person in people {
    invariant out.reading() == (old out).reading().plus(role, people[..at].map(person_value))

    out.add(property.person(role, person))
  }
}

fn write_text(edit out: Lines, name: Str, value: Str) {
  proved require name == "SUMMARY" or name == "LOCATION" or name == "DESCRIPTION"
  proved require valid.is_text(value.bytes)
  claim out.reading() == (old out).reading().plus(name, faithful.unless_empty(value))

  if not value.is_empty() { out.add(property.plain(name, values.text(value))) }
}

fn write_alarms(edit out: Lines, reminders: [Duration], title: Str) {
  proved require out.reading().is_in_event() and valid.is_text(title.bytes)
  proved require every reminder in reminders { reminder >= 0s }
  claim out.reading() == (old out).reading().with_alarms(alarms(reminders, title))

  for at, reminder in reminders {
    invariant out.reading() == (old out).reading().with_alarms(alarms(reminders[..at], title))

    write_alarm(edit out, reminder, title)
  }
}

spec fn alarms(reminders: [Duration], title: Str) -> List<Component> {
  reminders.map(reminder => faithful.alarm(reminder, title))
}

// An alarm that's displayed has to have a description.
fn write_alarm(edit out: Lines, reminder: Duration, title: Str) {
  proved require out.reading().is_in_event() and valid.is_text(title.bytes) and reminder >= 0s
  claim out.reading() == (old out).reading().with_alarms([faithful.alarm(reminder, title)])

  out.add(property.marker("BEGIN", "VALARM"))
  out.add(property.plain("ACTION", values.exact_text("DISPLAY")))
  write_trigger(edit out, reminder)
  write_text(edit out, "DESCRIPTION", if title.is_empty() { "Reminder" } else { title })
  out.add(property.marker("END", "VALARM"))
}

fn write_trigger(edit out: Lines, reminder: Duration) {
  proved require reminder >= 0s
  claim out.reading() == (old out).reading().plus("TRIGGER", [:seconds(-reminder.seconds())])

  out.add(property.plain("TRIGGER", "-{values.duration(reminder)}"))
}
