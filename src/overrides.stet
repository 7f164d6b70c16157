// The sessions that have an event of their own, which overrides what their series says.
import zone { LocalTime }
import ../calendar_file { Series }
import ./faithful
import ./history
import ./valid

// What can differ between the events of one series. An event is the whole series, unless it
// `replaces` the session with that original start.
pub data Event {
  replaces: LocalTime?,
  start: LocalTime,
  length: Duration,
  title: Text,
  location: Text,
  is_cancelled: Bool,
}

pub spec fn Event.is_valid(self) -> Bool {
  valid.is_text(@title.bytes)
    and valid.is_text(@location.bytes)
    and @length >= 0s
    and @start.time.ms == 0
    and (@replaces else @start).time.ms == 0
}

// Returns an event that says what the series does.
pub fn Event.of(series: Series, start: LocalTime) -> Event {
  Event {
    replaces: none,
    start,
    length: series.length,
    title: series.title,
    location: series.location,
    is_cancelled: series.is_cancelled,
  }
}

// Returns the events of a series' moved sessions, and then those of its other cancelled ones.
pub fn of(series: Series) -> List<Event> {
  spec originals = faithful.overridden(series)

  proved require valid.moves_are_sound(series)
  claim result.size == originals.size
  claim every at, event in result { event.overrides(series, originals[at]) }

  cancelled = Set.of(series.cancelled)
  moved = series.moves.map(move => Event {
    replaces: move.from,
    start: move.to,
    length: move.length else series.length,
    title: move.title else series.title,
    location: move.location else series.location,
    is_cancelled: series.is_cancelled or cancelled.has(move.from),
  })

  only_cancelled = starts(series)[series.moves.size..]
    .map(start => Event { ..Event.of(series, start), replaces: start, is_cancelled: true })

  moved + only_cancelled
}

// Whether this is the event for the session with that original start.
pub spec fn Event.overrides(self, series: Series, original: LocalTime) -> Bool {
  move = history.move_of(series, original)
  @replaces == original
    and @start == move.to
    and @length == (move.length else series.length)
    and @title == (move.title else series.title)
    and @location == (move.location else series.location)
    and @is_cancelled == (series.is_cancelled or series.cancelled.has(original))
}

// Lists the original starts of those sessions, in the same order.
pub fn starts(series: Series) -> List<LocalTime> {
  claim result == faithful.overridden(series)
  claim every start: LocalTime { result.has(start) == history.has_event(series, start) }
  claim if valid.moves_are_sound(series) { result.all_distinct(start => start) }

  var found = series.moves.map(move => move.from), taken = Set.of(found)
  for at, start in series.cancelled {
    invariant found
      == faithful.with_any_new(series.moves.map(move => move.from), series.cancelled[..at])
    invariant every from: LocalTime { taken.has(from) == found.has(from) }

    if taken.has(start) { continue }
    taken.add(start)
    found.push(start)
  }

  found
}

pub fn has_any(series: Series) -> Bool {
  not (series.moves.is_empty() and series.cancelled.is_empty())
}
