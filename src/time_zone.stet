// A named time zone, as calendar apps will read it.
import tzdata
import zone { LocalTime, Offset, Zone }
import ./lines
import ./values

pub type TimeZone { pub readonly name: Text, clocks: Zone }

// Returns the zone with this IANA name.
pub fn TimeZone.named(name: Str) -> TimeZone? { TimeZone { name, clocks: try tzdata.load(name) } }

// A time in UTC is marked with a Z, and needs no VTIMEZONE.
pub fn TimeZone.is_utc(self) -> Bool { @name == "UTC" }

// Returns the instant that a local time stands for, or none if the clocks skip it. If they show it
// twice, it's the first (RFC 5545, section 3.3.5).
pub fn TimeZone.instant(self, at: LocalTime) -> Moment? {
  match @clocks.to_moment(at) {
    :unique(moment) | :ambiguous(moment, _) => moment
    :skipped(..) => none
  }
}

// Whether the clocks skip this time, and an app that moves it across the gap could land on one of
// `instants`.
pub fn TimeZone.may_shift_onto(self, at: LocalTime, instants: Set<Moment>) -> Bool {
  @clocks.to_moment(at) is :skipped(earlier, later)
    and (instants.has(earlier) or instants.has(later))
}

// Returns the line for a property whose value is a time in this zone.
pub fn TimeZone.property(self, name: Str, at: LocalTime) -> Text {
  value = values.local_time(at)
  if @is_utc() { "{name}:{value}Z" } else { "{name};TZID={@name}:{value}" }
}

// Appends a VTIMEZONE that gives the offset at every instant from `from` through `to`.
pub fn TimeZone.write(self, edit out: Text, from: Moment, to: Moment) {
  lines.add(edit out, "BEGIN:VTIMEZONE")
  lines.add(edit out, "TZID:{@name}")

  // If the clocks had never changed before `from`, the first observance begins there.
  var onset = @clocks.previous_change(from) else from
  loop {
    write_observance(edit out, onset, @clocks.offset_at(onset - 1s), @clocks.offset_at(onset))
    next = @clocks.next_change(onset) else break
    if next > to { break }
    onset = next
  }

  lines.add(edit out, "END:VTIMEZONE")
}

fn write_observance(edit out: Text, onset: Moment, before: Offset, after: Offset) {
  kind = if after.dst { "DAYLIGHT" } else { "STANDARD" }
  lines.add(edit out, "BEGIN:{kind}")
  lines.add(edit out, "DTSTART:{before.format("%Y%m%dT%H%M%S", onset)}")
  lines.add(edit out, "TZOFFSETFROM:{values.offset(before.seconds)}")
  lines.add(edit out, "TZOFFSETTO:{values.offset(after.seconds)}")
  lines.add(edit out, "TZNAME:{values.text(after.name)}")
  lines.add(edit out, "END:{kind}")
}
