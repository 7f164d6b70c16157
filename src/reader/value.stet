// What a calendar app makes of a value, by RFC 5545, section 3.3.
//
// The modules in this folder are only for claims. They call none of the code that writes.

// A line may have no ASCII control character but the tab.
pub spec fn is_printable(wire: [u8]) -> Bool {
  every byte in wire { byte == '\t' or (byte >= ' ' and byte != 0x7f) }
}

// A TEXT value. A bare comma or semicolon ends it.
pub spec fn read_text(wire: [u8]) -> [u8] {
  first = wire.first() else return []
  if first is ',' | ';' { return [] }
  if first != '\\' or wire.size < 2 { return [first] + read_text(wire[1..]) }
  [if wire[1] is 'n' | 'N' { '\n' } else { wire[1] }] + read_text(wire[2..])
}

// A parameter's value in quotes, with the escapes of RFC 6868.
pub spec fn read_quoted(wire: [u8]) -> [u8]? {
  if not is_quoted(wire) { return none }
  read_carets(wire[1..wire.size - 1])
}

pub spec fn is_quoted(wire: [u8]) -> Bool {
  wire.size >= 2
    and wire[0] == '"'
    and wire[wire.size - 1] == '"'
    and not wire[1..wire.size - 1].has('"')
}

pub spec fn read_carets(wire: [u8]) -> [u8] {
  first = wire.first() else return []
  if first != '^' or wire.size < 2 { return [first] + read_carets(wire[1..]) }

  match wire[1] {
    'n' => ['\n'] + read_carets(wire[2..])
    '\'' => ['"'] + read_carets(wire[2..])
    '^' => ['^'] + read_carets(wire[2..])
    else => ['^'] + read_carets(wire[1..])
  }
}

// The e-mail address in a CAL-ADDRESS value. A ?, a # or a comma would end it (RFC 6068).
pub spec fn read_address(wire: [u8]) -> [u8]? {
  encoded = try wire.strip_prefix("mailto:")
  if any byte in encoded { byte is '?' | '#' | ',' } { return none }
  encoded.percent_decoded(false)
}
