// Lays out the text of a calendar.
import ../calendar_file { Person }
import ./checks { Span }
import ./entry { Entry, Event, is_in_whole_seconds }
import ./lines { Lines }
import ./property
import ./reader/folding { is_folded }
import ./rule_end { ended_rule }
import ./time_zone { TimeZone }
import ./valid
import ./values

pub fn text(entries: [Entry]) -> Text {
  claim is_folded(result.bytes)

  var out = Lines()
  out.add("BEGIN:VCALENDAR")
  out.add("VERSION:2.0")
  out.add("PRODID:-//Calendar File Builder//calendar_file//EN")
  write_zones(edit out, entries)
  for entry in entries {
    for event in entry.events() { write_event(edit out, entry, event) }
  }

  out.add("END:VCALENDAR")
  out.text
}

// Defines each zone once, for as long as any series uses it.
fn write_zones(edit out: Lines, entries: [Entry]) {
  var zones = Map<Text, (TimeZone, Span)>()
  for entry in entries {
    if entry.clocks.is_utc() { continue }
    edit known = zones.get_or_insert_by(entry.clocks.name, () => (entry.clocks, entry.span))
    known.1 = known.1.joined(entry.span)
  }

  for _, (clocks, span) in zones { clocks.write(edit out, span.from, span.to) }

  // A calendar must have a component, even for a customer with no bookings.
  if entries.is_empty() {
    utc = TimeZone.named("UTC") else panic("the tz database has UTC")
    utc.write(edit out, Moment.epoch(), Moment.epoch())
  }
}

// A moved session inherits nothing from its series, so every event is written in full.
fn write_event(edit out: Lines, entry: Entry, event: Event) {
  proved require event.is_valid()

  out.add("BEGIN:VEVENT")
  out.add(property.plain("UID", values.text(event.uid)))
  out.add(property.plain("DTSTAMP", values.utc_time(entry.series.updated)))
  out.add(property.plain("SEQUENCE", "{entry.series.revision}"))
  out.add(property.time("DTSTART", entry.clocks, event.start))
  out.add(property.plain("DURATION", values.duration(event.length)))

  match event.replaces {
    some(original) => out.add(property.time("RECURRENCE-ID", entry.clocks, original))
    none => write_recurrence(edit out, entry)
  }

  write_text(edit out, "SUMMARY", event.title)
  write_text(edit out, "LOCATION", event.location)
  write_text(edit out, "DESCRIPTION", entry.series.description)
  if entry.series.organizer is some(organizer) { out.add(property.person("ORGANIZER", organizer)) }
  for attendee in entry.series.attendees { out.add(property.person("ATTENDEE", attendee)) }
  out.add("END:VEVENT")
}

fn write_recurrence(edit out: Lines, entry: Entry) {
  proof is_in_whole_seconds(entry)
  recurrence = entry.recurrence
  rule_starts = recurrence.rule_starts()

  // Some apps only look for added dates and moves on an event that has a rule, so those get one
  // even if it gives a single day.
  if rule_starts.size == 1 and recurrence.added.is_empty() and entry.series.moves.is_empty() {
    return
  }

  out.add(property.plain("RRULE", ended_rule(recurrence, rule_starts, entry.clocks)))
  for start in recurrence.added { out.add(property.time("RDATE", entry.clocks, start)) }
  for start in recurrence.excluded { out.add(property.time("EXDATE", entry.clocks, start)) }
}

fn write_text(edit out: Lines, name: Str, value: Str) {
  proved require values.is_name(name.bytes) and valid.is_text(value.bytes)

  if not value.is_empty() { out.add(property.plain(name, values.text(value))) }
}
