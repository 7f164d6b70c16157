// Why a line splits again into its name, its parameters and its value.
part of property

proof fn needs_no_escapes(name: [u8]) {
  require every byte in name { byte is 'A'..='Z' | '-' }
  claim reader.read_text(name) == name
}

spec fn is_bare(run: [u8]) -> Bool { not run.has('"') and not run.has(':') }

proof fn splits_again(name: [u8], parameters: [u8], wire: [u8]) {
  require values.is_name(name), parameters.size == 0 or parameters[0] == ';'
  require is_bare(parameters) or head_size(parameters + ":" + wire, false) == parameters.size
  claim read_field(name + parameters + ":" + wire)
    == Field { name, value: read_value(name, parameters, wire) else :unreadable }

  if is_bare(parameters) { skips(parameters, ":" + wire, false) }
  skips(name, parameters + ":" + wire, false)
  cut_join(name, ';', parameters[min(1, parameters.size)..])
  prove (name + parameters).cut(';').0 == name
}

proof fn skips(run: [u8], rest: [u8], is_in_quotes: Bool) {
  require not run.has('"'), is_in_quotes or not run.has(':')
  claim head_size(run + rest, is_in_quotes) == run.size + head_size(rest, is_in_quotes)

  if run.size > 0 { skips(run[1..], rest, is_in_quotes) }
}

proof fn skips_quotes(before: [u8], quoted: [u8], rest: [u8]) {
  require is_bare(before), reader.is_quoted(quoted)
  claim head_size(before + quoted + rest, false)
    == before.size + quoted.size + head_size(rest, false)

  skips(quoted[1..quoted.size - 1], "\"" + rest, true)
}
