// Puts together the line for each kind of property.
import zone { LocalTime }
import ../calendar_file { Person }
import ./reader/field { Field, Mailbox, Value, Zoned, head_size, read_field, read_value }
import ./reader/folding { is_continuation }
import ./reader/value as reader { is_printable }
import ./time_zone { TimeZone }
import ./valid
import ./values

// Whether this can go in a file as one line, and is then read as that property and value.
pub spec fn reads_as(line: Str, name: Str, value: Value) -> Bool {
  is_printable(line.bytes)
    and not is_continuation(line.bytes)
    and read_field(line.bytes) == Field { name: name.bytes, value }
}

// For a value that has been written already, and has no parameters.
pub fn plain(name: Str, wire: Str) -> Text {
  proved require values.is_name(name.bytes) and is_printable(wire.bytes)
  claim reads_as(result, name, read_value(name.bytes, [], wire.bytes) else :unreadable)

  line(name, "", wire)
}

// For the line that begins or ends a component.
pub fn marker(name: Str, kind: Str) -> Text {
  proved require (name == "BEGIN" or name == "END") and values.is_name(kind.bytes)
  claim reads_as(result, name, :text(kind.bytes))

  proof needs_no_escapes(kind.bytes)
  line(name, "", kind)
}

pub fn time(name: Str, clocks: TimeZone, at: LocalTime) -> Text {
  proved require field.holds_time(name.bytes) and at.time.ms == 0
  claim reads_as(result, name, time_value(clocks.name, at))

  wire = values.local_time(at)
  if clocks.is_utc() { return line(name, "", "{wire}Z") }
  zone_id = ";TZID={clocks.name}"
  line(name, zone_id, wire)
}

pub spec fn time_value(zone_name: Str, at: LocalTime) -> Value {
  :time(Zoned { zone: zone_name.bytes, local: at })
}

pub fn person(role: Str, who: Person) -> Text {
  proved require field.holds_person(role.bytes) and valid.is_text(who.name.bytes)
  claim reads_as(result, role, person_value(who))

  address = values.address(who.email)
  if who.name.is_empty() { return line(role, "", address) }
  quoted = values.parameter(who.name)
  proof skips_quotes(";CN=", quoted.bytes, ":" + address.bytes)
  line(role, ";CN={quoted}", address)
}

pub spec fn person_value(who: Person) -> Value {
  :person(Mailbox { email: who.email.bytes, name: values.as_delivered(who.name.bytes) })
}

fn line(name: Str, parameters: Str, wire: Str) -> Text {
  proved require values.is_name(name.bytes) and is_printable(parameters.bytes + wire.bytes)
  proved require parameters.is_empty() or parameters.bytes[0] == ';'
  proved require is_bare(parameters.bytes)
    or head_size(parameters.bytes + ":" + wire.bytes, false) == parameters.size
  claim reads_as(
    result,
    name,
    read_value(name.bytes, parameters.bytes, wire.bytes) else :unreadable,
  )

  proof splits_again(name.bytes, parameters.bytes, wire.bytes)
  "{name}{parameters}:{wire}"
}

proof fn needs_no_escapes(name: [u8]) {
  require every byte in name { byte is 'A'..='Z' | '-' }
  claim reader.read_text(name) == name
}

spec fn is_bare(run: [u8]) -> Bool { not run.has('"') and not run.has(':') }

proof fn splits_again(name: [u8], parameters: [u8], wire: [u8]) {
  require values.is_name(name), parameters.size == 0 or parameters[0] == ';'
  require is_bare(parameters) or head_size(parameters + ":" + wire, false) == parameters.size
  claim read_field(name + parameters + ":" + wire)
    == Field { name, value: read_value(name, parameters, wire) else :unreadable }

  if is_bare(parameters) { skips(parameters, ":" + wire, false) }
  skips(name, parameters + ":" + wire, false)
  cut_join(name, ';', parameters[min(1, parameters.size)..])
  prove (name + parameters).cut(';').0 == name
}

proof fn skips(run: [u8], rest: [u8], is_in_quotes: Bool) {
  require not run.has('"'), is_in_quotes or not run.has(':')
  claim head_size(run + rest, is_in_quotes) == run.size + head_size(rest, is_in_quotes)

  if run.size > 0 { skips(run[1..], rest, is_in_quotes) }
}

proof fn skips_quotes(before: [u8], quoted: [u8], rest: [u8]) {
  require is_bare(before), reader.is_quoted(quoted)
  claim head_size(before + quoted + rest, false)
    == before.size + quoted.size + head_size(rest, false)

  skips(quoted[1..quoted.size - 1], "\"" + rest, true)
}
