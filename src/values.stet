// Writes values in the forms of RFC 5545, section 3.3.
import time { TimeOfDay }
import zone { LocalTime }
import ./reader/value as reader
import ./valid

part proofs/values

// Whether iCalendar can hold this text. It has no escape for a control character, other than a line
// break, and allows only the tab as it is.
pub fn is_writable(text: Str) -> Bool {
  claim result == valid.is_text(text.bytes)

  text.bytes.all(byte => byte is '\t' | '\n' | '\r' or (byte >= ' ' and byte != 0x7f))
}

// Returns a TEXT value. Every kind of line break becomes \n.
pub fn text(value: Str) -> Text {
  claim not result.bytes.has('\r') and not result.bytes.has('\n')
  claim reader.read_text(result.bytes) == as_delivered(value.bytes)
  claim if valid.is_text(value.bytes) { reader.is_printable(result.bytes) }

  exact_text(with_line_feeds(value))
}

// Returns a TEXT value that reads back byte for byte, as an identifier has to.
pub fn exact_text(plain: Str) -> Text {
  proved require not plain.bytes.has('\r')
  claim not result.bytes.has('\r') and not result.bytes.has('\n')
  claim reader.read_text(result.bytes) == plain.bytes
  claim if valid.is_text(plain.bytes) { reader.is_printable(result.bytes) }

  var out = List<u8>()
  for at, byte in plain.bytes {
    invariant out == escaped(plain.bytes[..at])

    match byte {
      '\n' => out.extend(`\n`)
      '\\' | ';' | ',' => out.extend(['\\', byte])
      else => out.push(byte)
    }
  }

  proof reads_back(plain.bytes, [])
  out.into_text() else panic("escaping changes only ASCII characters")
}

// Returns a parameter's value in quotes, with the escapes of RFC 6868.
pub fn parameter(value: Str) -> Text {
  claim not result.bytes.has('\r') and not result.bytes.has('\n')
  claim result.size >= 2 and not result.bytes[1..result.size - 1].has('"')
  claim reader.read_quoted(result.bytes) == some(as_delivered(value.bytes))
  claim if valid.is_text(value.bytes) { reader.is_printable(result.bytes) }

  plain = with_line_feeds(value)
  var out = List<u8>()
  for at, byte in plain.bytes {
    invariant out == with_carets(plain.bytes[..at])

    match byte {
      '\n' => out.extend("^n")
      '"' => out.extend("^'")
      '^' => out.extend("^^")
      else => out.push(byte)
    }
  }

  proof carets_read_back(plain.bytes, [])
  inside = out.into_text() else panic("escaping changes only ASCII characters")
  "\"{inside}\""
}

// What RFC 6068 lets an address have without percent-encoding.
const plain_in_address =
  ascii_set_where(c => c.is_letter() or c.is_digit() or "-._~!$'()*+@".has(c))

// Returns a CAL-ADDRESS value.
pub fn address(email: Str) -> Text {
  claim reader.read_address(result.bytes) == some(email.bytes) and reader.is_printable(result.bytes)

  "mailto:{email.percent_encode(keep: plain_in_address)}"
}

// Returns a DATE-TIME value with no zone. It leaves out any fraction of a second.
pub fn local_time(at: LocalTime) -> Text {
  claim reader.read_local_time(result.bytes)
    == some(LocalTime { ..at, time: TimeOfDay { ..at.time, ms: 0 } })
  claim is_plain(result.bytes)

  (date, clock) = (at.date, at.time)
  "{digits(date.year, 4)}{digits(date.month, 2)}{digits(date.day, 2)}T"
    + "{digits(clock.hour, 2)}{digits(clock.minute, 2)}{digits(clock.second, 2)}"
}

// Returns a DATE-TIME value in UTC.
pub fn utc_time(moment: Moment) -> Text {
  claim if valid.is_in_range(moment) { reader.read_instant(result.bytes) == some(moment.seconds()) }
  claim is_plain(result.bytes)

  "{local_time(in_utc(moment))}Z"
}

pub fn in_utc(moment: Moment) -> LocalTime {
  LocalTime { date: time.date(moment), time: time.time_of_day(moment) }
}

fn digits(number: Int, width: Int) -> Text {
  proved require 0 <= number and ((width == 2 and number < 100) or (width == 4 and number < 10_000))
  claim result.size == width and reader.number(result.bytes) == some(number)
  claim is_plain(result.bytes)

  number.zero_pad(width)
}

// It has only digits, capitals and signs, so it needs no escapes wherever it goes.
pub spec fn is_plain(wire: [u8]) -> Bool {
  every byte in wire { byte is '0'..='9' | 'A'..='Z' | '+' | '-' }
}

// It can be a property's name.
pub spec fn is_name(name: [u8]) -> Bool {
  name.size > 0 and every byte in name { byte is 'A'..='Z' | '-' }
}

// Returns a DURATION value. It has no days, which vary in length, and it can't leave out the
// minutes between hours and seconds as ISO 8601 may.
pub fn duration(length: Duration) -> Text {
  claim if length >= 0s { reader.read_duration(result.bytes) == some(length.seconds()) }
  claim is_plain(result.bytes)

  total = length.seconds()
  (hours, minutes, seconds) = (total / 3600, total / 60 % 60, total % 60)

  var out = "PT"
  if hours > 0 { out.add("{hours}H") }
  if hours == 0 or minutes > 0 or seconds > 0 { out.add("{minutes}M") }
  if seconds > 0 { out.add("{seconds}S") }
  proof if length >= 0s { duration_reads_back(out.bytes, hours, minutes, seconds) }
  out
}

// Returns a UTC-OFFSET value.
pub fn offset(seconds: zone.OffsetSeconds) -> Text {
  claim is_plain(result.bytes)

  size = seconds.abs()
  sign = if seconds < 0 { "-" } else { "+" }
  odd_seconds = if size % 60 == 0 { "" } else { (size % 60).zero_pad(2) }
  "{sign}{(size / 3600).zero_pad(2)}{(size / 60 % 60).zero_pad(2)}{odd_seconds}"
}

// RFC 5545 allows Unicode's other line breaks as they are, but some readers end a line at them.
pub fn with_line_feeds(value: Str) -> Text {
  claim not result.bytes.has('\r')
  claim result.bytes == as_delivered(value.bytes)
  claim if valid.is_text(value.bytes) { valid.is_text(result.bytes) }

  value
    .replace("\r\n", "\n")
    .replace("\r", "\n")
    .replace("\u{85}", "\n")
    .replace("\u{2028}", "\n")
    .replace("\u{2029}", "\n")
}

// How a text has to arrive: as it was written, but with one kind of line break.
pub spec fn as_delivered(text: [u8]) -> [u8] {
  text
    .replace("\r\n", "\n")
    .replace("\r", "\n")
    .replace("\u{85}", "\n")
    .replace("\u{2028}", "\n")
    .replace("\u{2029}", "\n")
}
