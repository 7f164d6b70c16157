// What a calendar app makes of one unfolded line, by RFC 5545, sections 3.1 and 3.8.
import zone { LocalTime }
import ./repeat { Repeat, read_repeat }
import ./value

// A property, with its value read as the type that the RFC gives that name.
pub spec data Field { name: List<u8>, value: Value }

pub spec type Value =
  | text(List<u8>)
  | number(Int)
  | instant(Int)
  | seconds(Int)
  | time(Zoned)
  | repeat(Repeat)
  | person(Mailbox)
  | unreadable

// A time on the clocks of the zone with this name.
pub spec data Zoned { zone: List<u8>, local: LocalTime }

pub spec data Mailbox { email: List<u8>, name: List<u8> }

// The name ends at a semicolon or a colon, and the value begins after a colon that isn't in quotes.
pub spec fn read_field(line: [u8]) -> Field {
  opaque
  head = line[..head_size(line, false)]
  name = head.cut(';').0
  if head.size == line.size { return Field { name, value: :unreadable } }
  Field { name, value: read_value(name, head[name.size..], line[head.size + 1..]) else :unreadable }
}

pub spec fn head_size(line: [u8], is_in_quotes: Bool) -> Int {
  claim 0 <= result <= line.size

  first = line.first() else return 0
  if first == ':' and not is_in_quotes { return 0 }
  1 + head_size(line[1..], is_in_quotes != (first == '"'))
}

// Returns none for a parameter that isn't known here, since it might change the value's meaning.
pub spec fn read_value(name: [u8], parameters: [u8], wire: [u8]) -> Value? {
  if holds_time(name) { return :time(try read_zoned(parameters, wire)) }
  if holds_person(name) { return :person(try read_mailbox(parameters, wire)) }
  if parameters.size > 0 { return none }
  if name == "DTSTAMP" { return :instant(try value.read_instant(wire)) }
  if name == "SEQUENCE" { return :number(try value.number(wire)) }
  if name == "DURATION" { return :seconds(try value.read_duration(wire)) }
  if name == "TRIGGER" { return :seconds(try value.read_signed_duration(wire)) }
  if name == "RRULE" { return :repeat(try read_repeat(wire)) }
  :text(value.read_text(wire))
}

pub spec fn holds_time(name: [u8]) -> Bool {
  name == "DTSTART" or name == "RECURRENCE-ID" or name == "RDATE" or name == "EXDATE"
}

pub spec fn holds_person(name: [u8]) -> Bool { name == "ORGANIZER" or name == "ATTENDEE" }

pub spec fn read_zoned(parameters: [u8], wire: [u8]) -> Zoned? {
  if parameters.size == 0 {
    local = try value.read_utc_time(wire)
    return Zoned { zone: "UTC", local }
  }

  name = try parameters.strip_prefix(";TZID=")
  if any byte in name { byte is ';' | ',' | '"' } { return none }
  local = try value.read_local_time(wire)
  Zoned { zone: name, local }
}

pub spec fn read_mailbox(parameters: [u8], wire: [u8]) -> Mailbox? {
  email = try value.read_address(wire)
  if parameters.size == 0 { return Mailbox { email, name: [] } }
  quoted = try parameters.strip_prefix(";CN=")
  name = try value.read_quoted(quoted)
  Mailbox { email, name }
}
