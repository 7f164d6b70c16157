// How a calendar app finds the lines of a file, by RFC 5545, section 3.1.
import ./value { is_printable }

// Every line ends with CR LF, and before that has at most 75 bytes, which are whole characters.
pub spec fn is_folded(file: [u8]) -> Bool {
  file.parts('\n').last() == some([]) and every line in stored_lines(file) { is_stored_well(line) }
}

pub spec fn is_stored_well(line: [u8]) -> Bool {
  line.last() == '\r'
    and line.size - 1 <= 75
    and is_utf8(without_end(line))
    and is_printable(without_end(line))
}

// The file's lines, once they're unfolded.
pub spec fn content_lines(file: [u8]) -> List<List<u8>> { unfolded(stored_lines(file)) }

// The lines as they're stored, each up to its LF.
pub spec fn stored_lines(file: [u8]) -> List<List<u8>> {
  parts = file.parts('\n')
  parts[..parts.size - 1]
}

// A line that begins with a space or a tab continues the one before it.
pub spec fn unfolded(stored: [List<u8>]) -> List<List<u8>> {
  last = stored.last() else return []
  line = without_end(last)
  before = unfolded(stored[..stored.size - 1])
  if not is_continuation(line) or before.size == 0 { return before + [line] }
  before[..before.size - 1] + [before[before.size - 1] + line[1..]]
}

pub spec fn is_continuation(line: [u8]) -> Bool { line.size > 0 and line[0] is ' ' | '\t' }

pub spec fn without_end(line: [u8]) -> [u8] {
  if line.last() == '\r' { line[..line.size - 1] } else { line }
}
