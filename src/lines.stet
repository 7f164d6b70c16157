// The content lines of RFC 5545, section 3.1.

// The most bytes that a line may have, not counting its CR LF.
const max_line_size = 75

// Appends a line, folded if it's long, and its line break.
pub fn add(edit out: Text, line: Str) {
  out.add(pieces(line).join("\r\n "))
  out.add("\r\n")
}

// Cuts a line where it has to be folded. Each piece after the first leaves room for the space that
// marks it as a continuation. A Str can only hold whole characters, so no piece has part of one.
fn pieces(line: Str) -> List<Str> {
  claim result.flat_map(piece => piece.bytes) == line.bytes
  claim every at, piece in result {
    piece.size <= if at == 0 { 75 } else { 74 }
  }

  first = line.first_bytes(max_line_size)
  var found: List<Str> = [first], rest = line[first.size..]
  while not rest.is_empty() {
    invariant found.flat_map(piece => piece.bytes) + rest.bytes == line.bytes
    decreases rest.size

    piece = rest.first_bytes(max_line_size - 1)
    found.push(piece)
    rest = rest[piece.size..]
  }

  found
}
