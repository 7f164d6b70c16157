// The sessions that have an event of their own, which overrides what their series says.
import zone { LocalTime }
import ../calendar_file { Move, Series }
import ./faithful
import ./history
import ./valid

// Lists a series' moves, and then each other cancelled session as a move to its own start.
pub fn of(series: Series) -> List<Move> {
  claim result == faithful.overrides(series)
  claim every start: LocalTime {
    result.any(move => move.from == start) == history.has_event(series, start)
  }

  claim if valid.moves_are_sound(series) {
    result.all_distinct(move => move.from)
      and every move in result { move == history.move_of(series, move.from) }
  }

  var found = copy series.moves, taken = Set.of(series.moves.map(move => move.from))
  for at, start in series.cancelled {
    invariant found == faithful.with_events_for(series.moves, series.cancelled[..at])
    invariant every from: LocalTime { taken.has(from) == found.any(move => move.from == from) }

    if taken.has(start) { continue }
    taken.add(start)
    found.push(Move { from: start, to: start })
  }

  found
}

// Lists their original starts.
pub fn starts(series: Series) -> List<LocalTime> {
  claim every start: LocalTime { result.has(start) == history.has_event(series, start) }
  claim if valid.moves_are_sound(series) { result.all_distinct(start => start) }

  of(series).map(move => move.from)
}

pub fn has_any(series: Series) -> Bool {
  not (series.moves.is_empty() and series.cancelled.is_empty())
}
