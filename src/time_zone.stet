// A named time zone, as calendar apps will read it.
import time
import tzdata
import zone { LocalTime, Offset, Zone }
import ./lines { Lines }
import ./property
import ./values

pub type TimeZone { pub readonly name: Text, clocks: Zone }
  claim every byte in @name.bytes { is_in_names(byte) }

// A name that has only these needs no quotes or escapes. Every IANA name does.
pub fn is_in_names(byte: u8) -> Bool {
  byte is 'a'..='z' | 'A'..='Z' | '0'..='9' | '/' | '_' | '+' | '-'
}

// Returns the zone with this IANA name.
pub fn TimeZone.named(name: Str) -> TimeZone? {
  claim if result is some(found) { found.name == name }

  if not name.bytes.all(is_in_names) { return none }
  TimeZone { name, clocks: try tzdata.load(name) }
}

// Loading a zone takes longer than checking a short series, so this keeps those that it has loaded.
pub type Zones { loaded: Map<Text, TimeZone> }
  claim every name, clocks in @loaded { identical(TimeZone.named(name), some(clocks)) }

pub fn Zones.new() -> Zones { Zones { loaded: Map() } }

pub fn Zones.named(edit self, name: Str) -> TimeZone? {
  claim identical(result, TimeZone.named(name))

  if not @loaded.has(name) { @loaded[name] = try TimeZone.named(name) }
  @loaded[name]
}

// A time in UTC is marked with a Z, and needs no VTIMEZONE.
pub fn TimeZone.is_utc(self) -> Bool { @name == "UTC" }

// Returns the instant that a local time stands for, or none if the clocks skip it. If they show it
// twice, it's the first (RFC 5545, section 3.3.5).
pub fn TimeZone.instant(self, at: LocalTime) -> Moment? {
  claim if 0 < at.date.year < 9999 {
    every moment: Moment {
      if @clocks.shows(moment, at) { result is some(first) and first <= moment }
    }
  }

  claim if 0 < at.date.year < 9999 and result is some(first) { @clocks.shows(first, at) }

  match @clocks.to_moment(at) {
    :unique(moment) | :ambiguous(moment, _) => moment
    :skipped(..) => none
  }
}

// Like `instant`, but a time that the clocks skip is read as if they hadn't changed.
pub fn TimeZone.instant_even_if_skipped(self, at: LocalTime) -> Moment {
  claim if @instant(at) is some(moment) { result == moment }

  match @clocks.to_moment(at) {
    :unique(moment) | :ambiguous(moment, _) | :skipped(_, moment) => moment
  }
}

// Whether a time of day always comes later on a later date. An UNTIL relies on this. It's only
// tested that every zone of the tz database does so.
pub spec fn TimeZone.keeps_days_in_order(self) -> Bool {
  every a: LocalTime {
    every b: LocalTime {
      if a.time == b.time and time.epoch_day(a.date) < time.epoch_day(b.date) {
        if @instant(a) is some(earlier) and @instant(b) is some(later) {
          earlier.seconds() < later.seconds()
        }
      }
    }
  }
}

// Whether the clocks skip this time, and an app that moves it across the gap could land on one of
// `instants`.
pub fn TimeZone.may_shift_onto(self, at: LocalTime, instants: Set<Moment>) -> Bool {
  @clocks.to_moment(at) is :skipped(earlier, later)
    and (instants.has(earlier) or instants.has(later))
}

// Appends a VTIMEZONE that gives the offset at every instant from `from` through `to`.
pub fn TimeZone.write(self, edit out: Lines, from: Moment, to: Moment) {
  claim out.reading().events == (old out).reading().events

  out.add(property.marker("BEGIN", "VTIMEZONE"))
  out.add(property.plain("TZID", @name))

  // If the clocks had never changed before `from`, the first observance begins there.
  var onset = @clocks.previous_change(from) else from
  loop {
    write_observance(edit out, onset, @clocks.offset_at(onset - 1s), @clocks.offset_at(onset))
    next = @clocks.next_change(onset) else break
    if next > to { break }
    onset = next
  }

  out.add(property.marker("END", "VTIMEZONE"))
}

fn write_observance(edit out: Lines, onset: Moment, before: Offset, after: Offset) {
  claim out.reading().events == (old out).reading().events

  if not values.is_writable(after.name) { panic("the tz database's abbreviations are plain text") }
  shown = values.in_utc(onset + Duration.from_seconds(before.seconds))
  kind = if after.dst { "DAYLIGHT" } else { "STANDARD" }
  out.add(property.marker("BEGIN", kind))
  out.add(property.plain("DTSTART", values.local_time(shown)))
  out.add(property.plain("TZOFFSETFROM", values.offset(before.seconds)))
  out.add(property.plain("TZOFFSETTO", values.offset(after.seconds)))
  out.add(property.plain("TZNAME", values.text(after.name)))
  out.add(property.marker("END", kind))
}
