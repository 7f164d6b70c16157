// Lets the scripts call the package. It reads a JSON list of series, and prints their calendar.
import calendar_file { Move, Series }
import io
import json { Json }
import zone { LocalTime }

data Input { id: Text, title: Text, time_zone: Text, starts: List<Text>, moves: List<(Text, Text)> }
Input is Json

fn local(text: Str) -> LocalTime {
  LocalTime.read(text) else panic("the scripts send valid times")
}

fn main() {
  all_series = json.decode<List<Input>>(io.read_stdin()).map(input => Series {
    id: input.id,
    title: input.title,
    time_zone: input.time_zone,
    starts: input.starts.map(start => local(start)),
    length: 1h,
    updated: Moment.epoch(),
    moves: input.moves.map(((from, to)) => Move { from: local(from), to: local(to) }),
  })

  io.write_stdout(calendar_file.write("example.com", all_series))
}
