// Why an earlier series that comes back unchanged can still be written.
part of updating

// It has no time that the clocks skip, and no address that's refused.
spec fn is_current(series: Series, clocks: TimeZone) -> Bool {
  opaque
  (every start in series.starts { clocks.instant(start) is not none })
    and (every move in series.moves { clocks.instant(move.to) is not none })
    and (every attendee in series.attendees { valid.is_address(attendee.email) })
    and if series.organizer is some(organizer) { valid.is_address(organizer.email) } else { true }
}

// `next` is today's series, with the events that the earlier one had.
proof fn needed_no_correction(earlier: Series, today: Series, next: Series) {
  require valid.is_replaceable(earlier), valid.is_series(today), history.say_the_same(earlier, next)
  require next.time_zone == today.time_zone
  require next.organizer == today.organizer, next.attendees == today.attendees
  require every start in next.starts {
    today.starts.has(start) or history.has_event(earlier, start)
  }

  require every move in next.moves { today.moves.has(move) or today.starts.has(move.to) }

  claim valid.is_series(earlier)

  clocks = TimeZone.named(earlier.time_zone) else return
  valid_is_current(today, clocks)
  same_is_current(earlier, next, clocks)
  current_is_valid(earlier, clocks)
}

proof fn valid_is_current(series: Series, clocks: TimeZone) {
  require valid.has_valid_fields(series, clocks, is_replaced: false)
  claim is_current(series, clocks)
}

proof fn same_is_current(a: Series, b: Series, clocks: TimeZone) {
  require history.say_the_same(a, b), valid.moves_are_sound(a), is_current(b, clocks)
  claim is_current(a, clocks)

  prove every start in a.starts { clocks.instant(start) is not none }
  prove every move in a.moves {
    history.event_at(a, move.from) == history.event_at(b, move.from)
      and history.move_of(b, move.from).to == move.to
  }
}

proof fn current_is_valid(series: Series, clocks: TimeZone) {
  require valid.has_valid_fields(series, clocks, is_replaced: true), is_current(series, clocks)
  claim valid.has_valid_fields(series, clocks, is_replaced: false)
}
