// Works out the list to write from the one that was last written and today's.
import zone { LocalTime }
import ../calendar_file { BadSeries, Move, Problem, Revision, Series }
import ./checks
import ./content
import ./history
import ./overrides
import ./time_zone { TimeZone, Zones }
import ./valid

part proofs/updating

pub fn all(earlier: [Series], today: [Series], now: Moment) -> List<Series> {
  claim if succeeds {
    valid.is_earlier_list(earlier, today) and valid.is_list(today) and valid.is_list(result)
  }

  claim if succeeds { history.is_update(result, earlier, today, now) }

  var zones = Zones()
  todays_ids = Set.of(today.map(series => series.id))
  earlier_places = check_earlier_list(earlier, todays_ids, edit zones)
  check_todays_list(today, edit zones)

  var updated = List<Series>()
  for done, series in today {
    invariant updated.size == done and every at in 0..done {
      updated[at].id == today[at].id
        and valid.is_series(updated[at])
        and history.is_listed(updated[at], earlier, today[at], now)
    }

    updated.push(match earlier_places.get(series.id) {
      some(at) => next_if_listed(earlier[at], series, now, edit zones)
      none => series
    })
  }

  missing = earlier.filter(series => not todays_ids.has(series.id))

  // The claims speak of today's list, where the code has a set of its ids.
  prove every series in earlier {
    todays_ids.has(series.id) == today.any(other => other.id == series.id)
  }

  prove missing == history.missing_from(today, earlier)

  // No missing series could be corrected, so they were checked as writing would check them.
  prove missing.all_distinct(series => series.id)
  prove every series in missing { valid.is_series(series) }

  var kept = List<Series>()
  for done, series in missing {
    invariant kept.size == done and every at in 0..done {
      kept[at].id == missing[at].id
        and valid.is_series(kept[at])
        and history.is_missing(kept[at], missing[at], now)
    }

    kept.push(next_if_missing(series, now, edit zones))
  }

  updated + kept
}

// Refuses a list that writing would refuse, except for what today's can correct. Returns where each
// id is in it.
fn check_earlier_list(
  earlier: [Series],
  todays_ids: Set<Text>,
  edit zones: Zones,
) -> Map<Text, Int> {
  claim succeeds
    == (earlier.all_distinct(series => series.id)
      and every series in earlier { valid.is_earlier_series(series, todays_ids.has(series.id)) })

  claim if succeeds {
    every at, series in earlier { result.get(series.id) == at }
  }

  claim if succeeds {
    every id, at in result { 0 <= at < earlier.size and earlier[at].id == id }
  }

  var places = Map<Text, Int>()
  for at, series in earlier {
    invariant every done in 0..at {
      places.get(earlier[done].id) == done
        and valid.is_earlier_series(earlier[done], todays_ids.has(earlier[done].id))
    }

    invariant every id, done in places { 0 <= done < at and earlier[done].id == id }

    {
      if places.has(series.id) { fail Problem.duplicate_id }
      clocks = clocks_of(series, edit zones)
      if todays_ids.has(series.id) {
        checks.check_correctable(series, clocks)
      } else {
        checks.check_series(series, clocks)
      }
    } catch problem {
      fail BadSeries { id: series.id, problem }
    }

    places[series.id] = at
  }

  places
}

// Refuses a list that writing would refuse.
fn check_todays_list(today: [Series], edit zones: Zones) {
  claim succeeds == valid.is_list(today)

  var ids = Set<Text>()
  for at, series in today {
    invariant every done in 0..at { ids.has(today[done].id) and valid.is_series(today[done]) }
    invariant every id in ids {
      any done in 0..at { today[done].id == id }
    }

    invariant today[..at].all_distinct(done => done.id)

    {
      if ids.has(series.id) { fail Problem.duplicate_id }
      checks.check_series(series, clocks_of(series, edit zones))
    } catch problem {
      fail BadSeries { id: series.id, problem }
    }

    ids.add(series.id)
  }
}

fn clocks_of(series: Series, edit zones: Zones) -> TimeZone {
  claim succeeds == (TimeZone.named(series.time_zone) is not none)
  claim if succeeds { identical(TimeZone.named(series.time_zone), some(result)) }

  zones.named(series.time_zone) else fail Problem.unknown_time_zone(series.time_zone)
}

// Returns what becomes of an earlier series that today's list names.
fn next_if_listed(earlier: Series, today: Series, now: Moment, edit zones: Zones) -> Series {
  proved require valid.is_correctable(earlier) and valid.is_series(today) and today.id == earlier.id
  claim if succeeds {
    result.id == earlier.id and valid.is_series(result) and history.follows(earlier, result, now)
  }

  claim if succeeds {
    history.has_reminders_of(result, today) and every start: LocalTime {
      history.takes_place(result, start) == history.takes_place(today, start)
    }
  }

  revised(earlier, continued(earlier, today), now, edit zones) catch problem {
    fail BadSeries { id: earlier.id, problem }
  }
}

// Returns what becomes of an earlier series that's missing from today's list.
fn next_if_missing(earlier: Series, now: Moment, edit zones: Zones) -> Series {
  proved require valid.is_series(earlier)
  claim if succeeds {
    result.id == earlier.id and valid.is_series(result) and history.is_missing(result, earlier, now)
  }

  clocks = zones.named(earlier.time_zone) else panic("the series has been checked")
  revised(earlier, discontinued(earlier, now, clocks), now, edit zones) catch problem {
    fail BadSeries { id: earlier.id, problem }
  }
}

// Returns today's series, with an event for each session that had one of its own. An app that has
// imported such an event may keep it, so a later file has to replace it.
fn continued(earlier: Series, today: Series) -> Series {
  proved require valid.is_correctable(earlier) and valid.is_series(today)
  claim if succeeds and history.say_the_same(earlier, result) { valid.is_series(earlier) }
  claim if succeeds {
    result.id == today.id
      and result.reminders == today.reminders
      and valid.moves_are_sound(result)
      and history.keeps_events(earlier, result)
  }

  claim if succeeds {
    every start: LocalTime {
      history.takes_place(result, start) == history.takes_place(today, start)
    }
  }

  // An event refers to its session by a time in this zone, so none in another could replace it.
  if today.time_zone != earlier.time_zone and overrides.has_any(earlier) {
    fail Problem.time_zone_changed
  }

  starts = Set.of(today.starts)
  with_events = Set.of(overrides.starts(today))
  lost = overrides.starts(earlier).filter(start => not with_events.has(start))
  dropped = lost.filter(start => not starts.has(start))
  restored = lost.filter(start => starts.has(start)).map(start => Move { from: start, to: start })

  // No session ends up with two moves.
  prove lost.all_distinct(start => start)
  prove restored.all_distinct(move => move.from)
  prove every move in restored {
    today.starts.has(move.from) and not history.has_event(today, move.from)
  }

  // Each one that lost its event gets one back.
  prove every start in lost {
    dropped.has(start) or restored.any(move => move.from == start)
  }

  next = Series {
    ..today,
    starts: today.starts + dropped,
    moves: today.moves + restored,
    cancelled: today.cancelled + dropped,
  }

  proof if history.say_the_same(earlier, next) { needed_no_correction(earlier, today, next) }
  next
}

// Cancels what's left of a series that's missing from today's list.
fn discontinued(series: Series, now: Moment, clocks: TimeZone) -> Series {
  proved require valid.moves_are_sound(series)
    and identical(TimeZone.named(series.time_zone), some(clocks))
  claim history.only_cancels(series, result)
    and valid.moves_are_sound(result)
    and history.keeps_events(series, result)
  claim every start: LocalTime {
    history.takes_place(result, start)
      == (history.takes_place(series, start) and history.has_begun(series, start, now))
  }

  if series.is_cancelled { return series }

  moved_to = Map.of(series.moves, move => (move.from, move.to))

  // This step and the next put the map and the filter in the claims' terms, to spare a long search.
  prove every start: LocalTime {
    (moved_to.get(start) else start) == history.move_of(series, start).to
  }

  upcoming = series.starts.filter(start => {
    begins =
      clocks.instant(moved_to.get(start) else start) else panic("the series has been checked")
    begins >= now
  })

  prove every start: LocalTime {
    upcoming.has(start) == (series.starts.has(start) and not history.has_begun(series, start, now))
  }

  if upcoming.size == series.starts.size { return Series { ..series, is_cancelled: true } }
  cancelled = Set.of(series.cancelled)
  Series {
    ..series,
    cancelled: series.cancelled + upcoming.filter(start => not cancelled.has(start)),
  }
}

// Gives `next` its revision. If nothing has changed this returns `earlier`, since `next` might list
// its moves in another order, and so be written as other bytes.
fn revised(earlier: Series, take next: Series, now: Moment, edit zones: Zones) -> Series {
  proved require valid.moves_are_sound(earlier) and valid.moves_are_sound(next)
  proved require if history.say_the_same(earlier, next) { valid.is_series(earlier) }
  proved require next.id == earlier.id and history.keeps_events(earlier, next)
  claim if succeeds {
    result.id == earlier.id and valid.is_series(result) and history.follows(earlier, result, now)
  }

  claim if succeeds {
    every start: LocalTime {
      history.takes_place(result, start) == history.takes_place(old next, start)
    }
  }

  claim if succeeds { history.has_reminders_of(result, old next) }
  claim if succeeds and history.only_cancels(earlier, old next) {
    history.only_cancels(earlier, result)
  }

  if content.is_same(earlier, next) { return earlier }

  next.revision = Revision.of(earlier.revision + 1) else fail Problem.revision_at_limit
  next.updated = now

  // A kept list that can't be written would stop every later update.
  checks.check_series(next, clocks_of(next, edit zones))
  next
}
