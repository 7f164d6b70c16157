// The sessions that have an event of their own, which overrides what their series says.
import zone { LocalTime }
import ../calendar_file { Move, Series }
import ./faithful

// Lists a series' moves, and then each other cancelled session as a move to its own start.
pub fn of(series: Series) -> List<Move> {
  claim result == faithful.overrides(series)

  var found = copy series.moves, starts = Set.of(series.moves.map(move => move.from))
  for at, start in series.cancelled {
    invariant found == faithful.with_events_for(series.moves, series.cancelled[..at])
    invariant every from: LocalTime { starts.has(from) == found.any(move => move.from == from) }

    if starts.has(start) { continue }
    starts.add(start)
    found.push(Move { from: start, to: start })
  }

  found
}

pub fn has_any(series: Series) -> Bool {
  not (series.moves.is_empty() and series.cancelled.is_empty())
}
