// Why escaped texts and durations read back as they were supplied.
part of values

spec fn escaped(bytes: [u8]) -> [u8] {
  claim not result.has('\n')
  claim if not bytes.has('\r') { not result.has('\r') }
  claim if valid.is_text(bytes) and not bytes.has('\r') { reader.is_printable(result) }

  last = bytes.last() else return []
  escaped(bytes[..bytes.size - 1]) + match last {
    '\n' => ['\\', 'n']
    '\\' | ';' | ',' => ['\\', last]
    else => [last]
  }
}

proof fn reads_back(bytes: [u8], rest: [u8]) {
  claim reader.read_text(escaped(bytes) + rest) == bytes + reader.read_text(rest)

  if bytes.last() is some(last) { reads_back(bytes[..bytes.size - 1], escaped([last]) + rest) }
}

spec fn with_carets(bytes: [u8]) -> [u8] {
  claim not result.has('\n') and not result.has('"')
  claim if not bytes.has('\r') { not result.has('\r') }
  claim if valid.is_text(bytes) and not bytes.has('\r') { reader.is_printable(result) }

  last = bytes.last() else return []
  with_carets(bytes[..bytes.size - 1]) + match last {
    '\n' => ['^', 'n']
    '"' => ['^', '\'']
    '^' => ['^', '^']
    else => [last]
  }
}

proof fn carets_read_back(bytes: [u8], rest: [u8]) {
  claim reader.read_carets(with_carets(bytes) + rest) == bytes + reader.read_carets(rest)

  if bytes.last() is some(last) {
    carets_read_back(bytes[..bytes.size - 1], with_carets([last]) + rest)
  }
}

// A number and its unit, or nothing if it's left out.
spec fn counted(count: Int?, unit: u8) -> [u8] {
  if count is some(number) { decimal(number) + [unit] } else { [] }
}

spec fn unless_zero(count: Int) -> Int? {
  if count > 0 { count } else { none }
}

proof fn duration_reads_back(wire: [u8], hours: Size, minutes: Size, seconds: Size) {
  spec shown_minutes = if hours == 0 or minutes > 0 or seconds > 0 { some(minutes) } else { none }
  spec after_minutes = counted(unless_zero(seconds), 'S')
  spec after_hours = counted(shown_minutes, 'M') + after_minutes

  require wire == "PT" + counted(unless_zero(hours), 'H') + after_hours

  claim reader.read_duration(wire) == some(hours * 3600 + minutes * 60 + seconds)

  // The reader takes the three counts off the front, one at a time.
  count_reads_back(unless_zero(hours), 'H', after_hours)

  // No proof depends on this step. It stays because the argument would seem to skip the minutes.
  count_reads_back(shown_minutes, 'M', after_minutes)
  count_reads_back(unless_zero(seconds), 'S', [])
}

proof fn count_reads_back(count: Int?, unit: u8, rest: [u8]) {
  require 0 <= (count else 0) <= 1 << 56, unit is 'A'..='Z', not rest.has(unit)
  claim reader.leading(counted(count, unit) + rest, unit) == (count, rest)
  claim every byte in counted(count, unit) { byte == unit or byte is '0'..='9' }
}
