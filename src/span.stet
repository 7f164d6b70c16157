// The stretch of time for which a file has to define a series' zone.
import zone { LocalTime }
import ../calendar_file { Series }
import ./time_zone { TimeZone }
import ./valid

// The instants from the start of one session to the end of the same or a later one.
pub data Span { from: Moment, to: Moment }

// Returns the span of all the sessions of a series that has been checked. `instants` has the
// instant of each of its starts.
pub fn Span.of(series: Series, instants: [Moment], clocks: TimeZone) -> Span {
  proved require instants.size > 0 and valid.needs_no_correction(series, clocks)
  proved require every start in series.starts {
    clocks.instant(start) is some(from) and instants.has(from)
  }

  claim result.covers_series(series, clocks)

  var span = Span { from: instants[0], to: instants[0] }
  for from in instants { span = span.joined(Span { from, to: from + series.length }) }
  for move in series.moves {
    from = clocks.instant_even_if_skipped(move.to)
    span = span.joined(Span { from, to: from + (move.length else series.length) })
  }

  span
}

pub fn Span.joined(self, other: Span) -> Span {
  Span { from: min(@from, other.from), to: max(@to, other.to) }
}

// Whether a session lies within the span, from its start to its end.
pub spec fn Span.covers(self, start: LocalTime, length: Duration, clocks: TimeZone) -> Bool {
  clocks.instant(start) is some(from) and @from <= from and from + length <= @to
}

pub spec fn Span.covers_series(self, series: Series, clocks: TimeZone) -> Bool {
  (every start in series.starts { @covers(start, series.length, clocks) })
    and every move in series.moves { @covers(move.to, move.length else series.length, clocks) }
}
