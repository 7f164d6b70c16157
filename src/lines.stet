// The content lines of RFC 5545, section 3.1.
import ./reader/events { Reading, read_lines }
import ./reader/field { read_field }
import ./reader/folding { content_lines, is_continuation, is_folded, stored_lines }
import ./reader/value { is_printable }

part proofs/lines

// The most bytes that a line may have, not counting its CR LF.
const max_line_size = 75

// The text of a file so far. Only `add` can change it, so no line goes out unfolded.
pub type Lines { pub readonly text: Text }
  claim is_folded(@text.bytes)

// What an app has found by the end of this text.
pub spec fn Lines.reading(self) -> Reading {
  opaque
  read_lines(content_lines(@text.bytes))
}

pub fn Lines.new() -> Lines {
  claim content_lines(result.text.bytes) == [] and result.reading() == Reading {}

  Lines { text: "" }
}

// Appends a line, folded if it's long, and its line break.
pub fn Lines.add(edit self, line: Str) {
  proved require is_printable(line.bytes) and not is_continuation(line.bytes)
  claim content_lines(@text.bytes) == content_lines((old @text).bytes) + [line.bytes]
  claim @reading() == (old self).reading().after(read_field(line.bytes))

  all_pieces = pieces(line)
  store(edit @text, "", all_pieces[0])
  for at in 1..all_pieces.size {
    invariant content_lines(@text.bytes)
      == content_lines((old @text).bytes) + [all_pieces[..at].flat_map(piece => piece.bytes)]

    store(edit @text, " ", all_pieces[at])
  }
}

fn store(edit text: Text, indent: Str, piece: Str) {
  spec line = indent.bytes + piece.bytes

  proved require is_folded(text.bytes) and is_printable(line) and line.size <= 75
  claim is_folded(text.bytes)
  claim stored_lines(text.bytes) == stored_lines((old text).bytes) + [line + "\r"]

  proof stores_one_more(text.bytes, line + "\r")
  text.add(indent)
  text.add(piece)
  text.add("\r\n")
}

// Cuts a line where it has to be folded. Each piece after the first leaves room for the space that
// marks it as a continuation. A Str can only hold whole characters, so no piece has part of one.
fn pieces(line: Str) -> List<Str> {
  claim result.flat_map(piece => piece.bytes) == line.bytes
  claim result.size > 0 and result[0].bytes.is_prefix_of(line.bytes)
  claim if is_printable(line.bytes) {
    every piece in result { is_printable(piece.bytes) }
  }

  claim every at, piece in result {
    piece.size <= if at == 0 { 75 } else { 74 }
  }

  first = line.first_bytes(max_line_size)
  var found: List<Str> = [first], rest = line[first.size..]
  while not rest.is_empty() {
    invariant found.flat_map(piece => piece.bytes) + rest.bytes == line.bytes
    decreases rest.size

    piece = rest.first_bytes(max_line_size - 1)
    found.push(piece)
    rest = rest[piece.size..]
  }

  found
}
