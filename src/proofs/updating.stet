// Why an earlier series that comes back unchanged can still be written.
part of updating

// `next` is today's series, with the events that the earlier one had.
proof fn needed_no_correction(earlier: Series, today: Series, next: Series) {
  require valid.is_correctable(earlier), valid.is_series(today), history.say_the_same(earlier, next)
  require next.time_zone == today.time_zone
  require next.organizer == today.organizer, next.attendees == today.attendees
  require every start in next.starts {
    today.starts.has(start) or history.has_event(earlier, start)
  }

  require every move in next.moves { today.moves.has(move) or today.starts.has(move.to) }

  claim valid.is_series(earlier)

  clocks = TimeZone.named(earlier.time_zone) else return
  same_needs_no_correction(earlier, next, clocks)
}

proof fn same_needs_no_correction(a: Series, b: Series, clocks: TimeZone) {
  require history.say_the_same(a, b), valid.moves_are_sound(a), valid.needs_no_correction(b, clocks)
  claim valid.needs_no_correction(a, clocks)

  prove every start in a.starts { clocks.instant(start) is not none }
  prove every move in a.moves {
    history.event_at(a, move.from) == history.event_at(b, move.from)
      and history.move_of(b, move.from).to == move.to
  }
}
