// Works out the list to write from the one that was last written and today's.
import ../calendar_file { BadSeries, Move, Problem, Revision, Series }
import ./checks
import ./content
import ./overrides
import ./time_zone { TimeZone, Zones }

pub fn all(earlier: [Series], today: [Series], now: Moment) -> List<Series> {
  var zones = Zones()
  earlier_places = checked_places(earlier, edit zones)
  todays_places = checked_places(today, edit zones)

  var updated = List<Series>()
  for series in today {
    updated.push(match earlier_places.get(series.id) {
      some(at) => next_version(earlier[at], series, now, edit zones)
      none => series
    })
  }

  for series in earlier {
    if not todays_places.has(series.id) {
      updated.push(next_version(series, none, now, edit zones))
    }
  }

  updated
}

// Refuses a list that writing would refuse, and returns where each id is in it.
fn checked_places(all_series: [Series], edit zones: Zones) -> Map<Text, Int> {
  var places = Map<Text, Int>()
  for at, series in all_series {
    if places.has(series.id) { fail BadSeries { id: series.id, problem: :duplicate_id } }
    check(series, edit zones) catch problem { fail BadSeries { id: series.id, problem } }
    places[series.id] = at
  }

  places
}

fn check(series: Series, edit zones: Zones) {
  clocks = zones.named(series.time_zone) else fail Problem.unknown_time_zone(series.time_zone)
  _ = checks.check_series(series, clocks)
}

// Returns what becomes of an earlier series. `today` is none if it's missing from today's list.
fn next_version(earlier: Series, today: Series?, now: Moment, edit zones: Zones) -> Series {
  {
    next = match today {
      some(series) => continued(earlier, series)
      none => discontinued(
        earlier,
        now,
        zones.named(earlier.time_zone) else panic("the series has been checked"),
      )
    }

    revised(earlier, next, now, edit zones)
  } catch problem {
    fail BadSeries { id: earlier.id, problem }
  }
}

// Returns today's series, with an event for each session that had one of its own. An app that has
// imported such an event may keep it, so a later file has to replace it.
fn continued(earlier: Series, today: Series) -> Series {
  // An event refers to its session by a time in this zone, so none in another could replace it.
  if today.time_zone != earlier.time_zone and overrides.has_any(earlier) {
    fail Problem.time_zone_changed
  }

  starts = Set.of(today.starts)
  with_events = Set.of(overrides.of(today).map(move => move.from))
  lost = overrides.of(earlier).map(move => move.from).filter(start => not with_events.has(start))
  dropped = lost.filter(start => not starts.has(start))
  restored = lost.filter(start => starts.has(start)).map(start => Move { from: start, to: start })
  Series {
    ..today,
    starts: today.starts + dropped,
    moves: today.moves + restored,
    cancelled: today.cancelled + dropped,
  }
}

// Cancels what's left of a series that's missing from today's list.
fn discontinued(series: Series, now: Moment, clocks: TimeZone) -> Series {
  if series.is_cancelled { return series }

  moved_to = Map.of(series.moves, move => (move.from, move.to))
  upcoming = series.starts.filter(start => {
    begins =
      clocks.instant(moved_to.get(start) else start) else panic("the series has been checked")
    begins >= now
  })

  if upcoming.size == series.starts.size { return Series { ..series, is_cancelled: true } }
  cancelled = Set.of(series.cancelled)
  Series {
    ..series,
    cancelled: series.cancelled + upcoming.filter(start => not cancelled.has(start)),
  }
}

// Gives `next` its revision. If nothing has changed this returns `earlier`, since `next` might list
// its moves in another order, and so be written as other bytes.
fn revised(earlier: Series, take next: Series, now: Moment, edit zones: Zones) -> Series {
  if content.is_same(earlier, next) { return earlier }

  next.revision = Revision.of(earlier.revision + 1) else fail Problem.revision_at_limit
  next.updated = now

  // A kept list that can't be written would stop every later update.
  check(next, edit zones)
  next
}
