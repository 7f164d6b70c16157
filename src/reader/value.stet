// What a calendar app makes of a value, by RFC 5545, section 3.3.
//
// The modules in this folder are only for claims. They call none of the code that writes, except to
// ask a zone for its name and for the instant of a local time.
import time { Date, TimeOfDay }
import zone { LocalTime }

// A line may have no ASCII control character but the tab.
pub spec fn is_printable(wire: [u8]) -> Bool {
  every byte in wire { byte == '\t' or (byte >= ' ' and byte != 0x7f) }
}

// A TEXT value. A bare comma or semicolon ends it.
pub spec fn read_text(wire: [u8]) -> [u8] {
  first = wire.first() else return []
  if first is ',' | ';' { return [] }
  if first != '\\' or wire.size < 2 { return [first] + read_text(wire[1..]) }
  [if wire[1] is 'n' | 'N' { '\n' } else { wire[1] }] + read_text(wire[2..])
}

// A parameter's value in quotes, with the escapes of RFC 6868.
pub spec fn read_quoted(wire: [u8]) -> [u8]? {
  if not is_quoted(wire) { return none }
  read_carets(wire[1..wire.size - 1])
}

pub spec fn is_quoted(wire: [u8]) -> Bool {
  wire.size >= 2
    and wire[0] == '"'
    and wire[wire.size - 1] == '"'
    and not wire[1..wire.size - 1].has('"')
}

pub spec fn read_carets(wire: [u8]) -> [u8] {
  first = wire.first() else return []
  if first != '^' or wire.size < 2 { return [first] + read_carets(wire[1..]) }

  match wire[1] {
    'n' => ['\n'] + read_carets(wire[2..])
    '\'' => ['"'] + read_carets(wire[2..])
    '^' => ['^'] + read_carets(wire[2..])
    else => ['^'] + read_carets(wire[1..])
  }
}

// The e-mail address in a CAL-ADDRESS value. A ?, a # or a comma would end it (RFC 6068).
pub spec fn read_address(wire: [u8]) -> [u8]? {
  encoded = try wire.strip_prefix("mailto:")
  if any byte in encoded { byte is '?' | '#' | ',' } { return none }
  encoded.percent_decoded(false)
}

// A DATE-TIME value with no zone, such as 19980118T230000.
pub spec fn read_local_time(wire: [u8]) -> LocalTime? {
  if wire.size != 15 or wire[8] != 'T' { return none }
  date = try Date.of(try number(wire[..4]), try number(wire[4..6]), try number(wire[6..8]))
  clock =
    try TimeOfDay.of(try number(wire[9..11]), try number(wire[11..13]), try number(wire[13..]))
  LocalTime { date, time: clock }
}

// A DATE-TIME value in UTC, as the time on its clocks.
pub spec fn read_utc_time(wire: [u8]) -> LocalTime? {
  if wire.last() != 'Z' { return none }
  read_local_time(wire[..wire.size - 1])
}

// A DATE-TIME value in UTC, as the seconds since 1970.
pub spec fn read_instant(wire: [u8]) -> Int? {
  at = try read_utc_time(wire)
  time.epoch_day(at.date) * 86_400 + at.time.hour * 3600 + at.time.minute * 60 + at.time.second
}

// The seconds in a DURATION value that has no days or weeks.
pub spec fn read_duration(wire: [u8]) -> Int? {
  whole = try wire.strip_prefix("PT")
  (hours, after_hours) = leading(whole, 'H')
  (minutes, after_minutes) = leading(after_hours, 'M')
  (seconds, rest) = leading(after_minutes, 'S')
  if whole.size == 0 or rest.size > 0 { return none }
  if hours is not none and minutes is none and seconds is not none { return none }
  (hours else 0) * 3600 + (minutes else 0) * 60 + (seconds else 0)
}

// The same, where it may be negative.
pub spec fn read_signed_duration(wire: [u8]) -> Int? {
  size = wire.strip_prefix("-") else return read_duration(wire)
  -(try read_duration(size))
}

// Takes a number and its unit off the front, if they're there.
pub spec fn leading(wire: [u8], unit: u8) -> (Int?, [u8]) {
  (digits, after) = wire.cut(unit)
  if after is some(rest) and number(digits) is some(count) { (count, rest) } else { (none, wire) }
}

pub spec fn number(digits: [u8]) -> Int? { digits.parse_digits(10) }
