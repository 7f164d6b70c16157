// Lays out the text of a calendar.
import zone { LocalTime }
import ./checks { Span }
import ./entry { Entry }
import ./lines
import ./time_zone { TimeZone }
import ./values

pub fn text(entries: [Entry]) -> Text {
  var out = ""
  lines.add(edit out, "BEGIN:VCALENDAR")
  lines.add(edit out, "VERSION:2.0")
  lines.add(edit out, "PRODID:-//Calendar File Builder//calendar_file//EN")
  write_zones(edit out, entries)
  for entry in entries { write_series(edit out, entry) }
  lines.add(edit out, "END:VCALENDAR")
  out
}

// Defines each zone once, for as long as any series uses it.
fn write_zones(edit out: Text, entries: [Entry]) {
  var zones = Map<Text, (TimeZone, Span)>()
  for entry in entries {
    if entry.clocks.is_utc() { continue }
    edit known = zones.get_or_insert_by(entry.clocks.name, () => (entry.clocks, entry.span))
    known.1 = known.1.joined(entry.span)
  }

  for _, (clocks, span) in zones { clocks.write(edit out, span.from, span.to) }

  // A calendar must have a component, even for a customer with no bookings.
  if entries.is_empty() {
    utc = TimeZone.named("UTC") else panic("the tz database has UTC")
    utc.write(edit out, Moment.epoch(), Moment.epoch())
  }
}

fn write_series(edit out: Text, entry: Entry) {
  (series, recurrence, clocks) = (entry.series, entry.recurrence, entry.clocks)
  lines.add(edit out, "BEGIN:VEVENT")
  lines.add(edit out, "UID:{values.text(entry.uid)}")
  lines.add(edit out, "DTSTAMP:{values.utc_time(series.updated)}")
  lines.add(edit out, "SEQUENCE:{series.revision}")
  lines.add(edit out, clocks.property("DTSTART", recurrence.first()))
  lines.add(edit out, "DURATION:{values.duration(series.length)}")

  // Added dates come with a rule even if it gives one day, as some apps only look for them then.
  rule_starts = recurrence.rule_starts()
  if rule_starts.size > 1 or not recurrence.added.is_empty() {
    lines.add(edit out, "RRULE:{recurrence.rule.parts()};{rule_end(rule_starts, clocks)}")
  }

  for start in recurrence.added { lines.add(edit out, clocks.property("RDATE", start)) }
  for start in recurrence.excluded { lines.add(edit out, clocks.property("EXDATE", start)) }
  write_text(edit out, "SUMMARY", series.title)
  write_text(edit out, "LOCATION", series.location)
  write_text(edit out, "DESCRIPTION", series.description)
  lines.add(edit out, "END:VEVENT")
}

// A COUNT stays right if the zone's laws change, so it's the first choice. But apps disagree on
// whether a time that the clocks skip is counted, so a rule that gives one ends with UNTIL.
fn rule_end(rule_starts: [LocalTime], clocks: TimeZone) -> Text {
  instants = rule_starts.filter_map(start => clocks.instant(start))
  if instants.size == rule_starts.size { return "COUNT={instants.size}" }
  "UNTIL={values.utc_time(instants.last() else panic("a rule ends on a supplied start"))}"
}

fn write_text(edit out: Text, name: Str, value: Str) {
  if not value.is_empty() { lines.add(edit out, "{name}:{values.text(value)}") }
}
