// Puts together the line for each kind of property.
import zone { LocalTime }
import ../calendar_file { Person }
import ./reader/field { Field, Mailbox, Value, Zoned, head_size, read_field, read_value }
import ./reader/folding { is_continuation }
import ./reader/value as reader { is_printable }
import ./time_zone { TimeZone }
import ./valid
import ./values

part proofs/property

// Whether this can go in a file as one line, and is then read as that property and value.
pub spec fn reads_as(line: Str, name: Str, value: Value) -> Bool {
  is_printable(line.bytes)
    and not is_continuation(line.bytes)
    and read_field(line.bytes) == Field { name: name.bytes, value }
}

// For a value that has been written already, and has no parameters.
pub fn plain(name: Str, wire: Str) -> Text {
  proved require values.is_name(name.bytes) and is_printable(wire.bytes)
  claim reads_as(result, name, read_value(name.bytes, [], wire.bytes) else :unreadable)

  line(name, "", wire)
}

// For the line that begins or ends a component.
pub fn marker(name: Str, kind: Str) -> Text {
  proved require (name == "BEGIN" or name == "END") and values.is_name(kind.bytes)
  claim reads_as(result, name, :text(kind.bytes))

  proof needs_no_escapes(kind.bytes)
  line(name, "", kind)
}

pub fn time(name: Str, clocks: TimeZone, at: LocalTime) -> Text {
  proved require field.holds_time(name.bytes) and at.time.ms == 0
  claim reads_as(result, name, time_value(clocks.name, at))

  wire = values.local_time(at)
  if clocks.is_utc() { return line(name, "", "{wire}Z") }
  zone_id = ";TZID={clocks.name}"
  line(name, zone_id, wire)
}

pub spec fn time_value(zone_name: Str, at: LocalTime) -> Value {
  :time(Zoned { zone: zone_name.bytes, local: at })
}

pub fn person(role: Str, who: Person) -> Text {
  proved require field.holds_person(role.bytes) and valid.is_text(who.name.bytes)
  claim reads_as(result, role, person_value(who))

  address = values.address(who.email)
  if who.name.is_empty() { return line(role, "", address) }
  quoted = values.parameter(who.name)
  proof skips_quotes(";CN=", quoted.bytes, ":" + address.bytes)
  line(role, ";CN={quoted}", address)
}

pub spec fn person_value(who: Person) -> Value {
  :person(Mailbox { email: who.email.bytes, name: values.as_delivered(who.name.bytes) })
}

fn line(name: Str, parameters: Str, wire: Str) -> Text {
  proved require values.is_name(name.bytes) and is_printable(parameters.bytes + wire.bytes)
  proved require parameters.is_empty() or parameters.bytes[0] == ';'
  proved require is_bare(parameters.bytes)
    or head_size(parameters.bytes + ":" + wire.bytes, false) == parameters.size
  claim reads_as(
    result,
    name,
    read_value(name.bytes, parameters.bytes, wire.bytes) else :unreadable,
  )

  proof splits_again(name.bytes, parameters.bytes, wire.bytes)
  "{name}{parameters}:{wire}"
}
