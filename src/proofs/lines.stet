// Why a line that ends with LF adds one line to a file.
part of lines

proof fn stores_one_more(file: [u8], line: [u8]) {
  require file.parts('\n').last() == some([]), not line.has('\n')
  claim (file + line + "\n").parts('\n') == stored_lines(file) + [line, []]

  if file.size > 0 { parts_join(file[..file.size - 1], '\n', []) }
}
