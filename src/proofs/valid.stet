// Why a text with no control characters has no such bytes.
part of valid

proof fn ascii_bytes_are_chars(text: [u8]) {
  require is_utf8(text)
  claim every byte in text { byte >= 128 or utf8_chars(text).has(Int(byte)) }
}
