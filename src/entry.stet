// Turns the caller's series into the entries of a calendar.
import zone { LocalTime }
import ../calendar_file { BadDomain, BadSeries, Problem, Series }
import ./checks
import ./faithful
import ./overrides { Event }
import ./recurrence { Recurrence }
import ./search
import ./span { Span }
import ./time_zone { TimeZone }
import ./valid

part proofs/entry

// A series that has been checked, and is ready to be written.
pub type Entry {
  pub readonly uid: Text,
  pub readonly series: Series,
  pub readonly clocks: TimeZone,
  pub readonly span: Span,
  pub readonly recurrence: Recurrence,

  // The series' reminders, once each and longest first.
  pub readonly reminders: List<Duration>,
}
  claim every start: LocalTime { @recurrence.yields(start) == @series.starts.has(start) }
  claim @series.starts.has(@recurrence.first()) and @series.starts.has(@recurrence.last())
  claim valid.is_text(@uid.bytes) and not @uid.bytes.has('\r')
  claim identical(TimeZone.named(@series.time_zone), some(@clocks))
    and @clocks.name == @series.time_zone
  claim valid.is_sound(@series, @clocks) and valid.needs_no_correction(@series, @clocks)
  claim is_longest_first(@reminders, @series.reminders)
  claim @span.covers_series(@series, @clocks)

// Returns the series' own event, and then one for each session that's moved or cancelled.
pub fn Entry.events(self) -> List<Event> {
  spec originals = faithful.overridden(@series)

  claim result.size == 1 + originals.size
  claim every event in result { event.is_valid() }
  claim result[0].replaces is none and @recurrence.rule_gives(result[0].start)
  claim result[0].start == @recurrence.first() and result[0].length == @series.length
  claim result[0].title == @series.title and result[0].location == @series.location
  claim result[0].is_cancelled == @series.is_cancelled
  claim every at, original in originals { result[at + 1].overrides(@series, original) }

  // An app would show an override as an extra session if it found nothing for it to replace.
  claim every at, event in result {
    if event.replaces is some(original) {
      @recurrence.yields(original)
        and every earlier in 0..at { result[earlier].replaces != original }
    }
  }

  whole = Event.of(@series, @recurrence.first())
  sessions = overrides.of(@series)

  // These show that every event is valid, and a caller's release depends on all four. It fails
  // without any of the first three, and needs a long search without the last (test/caller.py).
  proof is_in_whole_seconds(self)
  prove whole.is_valid()
  prove every move in @series.moves { valid.has_valid_texts(move) }
  prove every event in sessions { event.is_valid() }

  [whole] + sessions
}

// Returns an entry for each series, in the same order.
pub fn all(domain: Str, all_series: [Series]) -> List<Entry> {
  claim succeeds == valid.is_input(domain, all_series)
  claim if succeeds {
    result.size == all_series.size and every at, entry in result {
      entry.series == all_series[at] and entry.uid == all_series[at].id + "@" + domain
    }
  }

  claim if succeeds {
    every i in 0..result.size {
      every j in 0..i { result[i].uid != result[j].uid }
    }
  }

  // With an @ in the domain, two owners' ids could give one identifier.
  if not checks.is_key(domain) or domain.has('@') or domain.has(' ') { fail BadDomain {} }

  var entries = List<Entry>(), uids = Set<Text>()
  for at, series in all_series {
    invariant every taken in uids {
      any earlier in 0..at { taken == all_series[earlier].id + "@" + domain }
    }

    invariant entries.size == at and every done in 0..at {
      valid.is_series(all_series[done])
        and entries[done].series == all_series[done]
        and entries[done].uid == all_series[done].id + "@" + domain
        and uids.has(entries[done].uid)
    }

    invariant every i in 0..at {
      every j in 0..i {
        entries[i].uid != entries[j].uid and all_series[i].id != all_series[j].id
      }
    }

    uid = series.id + "@" + domain

    // An id and a domain that have no control characters make an identifier that has none.
    prove if valid.lacks_controls(series.id) { valid.is_text(uid.bytes) }

    if uids.has(uid) { fail BadSeries { id: series.id, problem: :duplicate_id } }
    uids.add(uid)
    entries.push(entry_for(uid, series) catch problem { fail BadSeries { id: series.id, problem } })
  }

  entries
}

fn entry_for(uid: Str, series: Series) -> Entry {
  proved require if valid.lacks_controls(series.id) {
    valid.is_text(uid.bytes) and not uid.bytes.has('\r')
  }

  claim succeeds == valid.is_series(series)
  claim if succeeds { result.uid == uid and result.series == series }

  clocks = TimeZone.named(series.time_zone) else fail Problem.unknown_time_zone(series.time_zone)
  checks.check_series(series, clocks)

  starts = in_order(series.starts)
  instants = starts.filter_map(start => clocks.instant(start))
  span = Span.of(series, instants, clocks)

  // On the night that the clocks skip 02:30, excluding it would also remove a session at 03:30.
  taken = Set.of(instants)
  recurrence = search.best_recurrence(starts, start => clocks.may_shift_onto(start, taken))
  Entry { uid, series, clocks, span, recurrence, reminders: longest_first(series.reminders) }
}

// Sorts the starts, and drops any repeats.
fn in_order(starts: [LocalTime]) -> List<LocalTime> {
  claim every start: LocalTime { result.has(start) == starts.has(start) }
  claim result.all_distinct(start => start)

  var sorted = starts.sorted_by(start => (start.date, start.time))
  sorted.dedup()
  sorted
}

// Drops any repeats too.
fn longest_first(reminders: [Duration]) -> List<Duration> {
  claim is_longest_first(result, reminders)

  var sorted = reminders.sorted()
  sorted.dedup()

  // Dropping repeats loses no reminder, and nor does reversing.
  prove every reminder: Duration { sorted.has(reminder) == reminders.has(reminder) }
  prove every at, reminder in sorted { sorted.reversed()[sorted.size - 1 - at] == reminder }
  sorted.reversed()
}

pub spec fn is_longest_first(sorted: [Duration], reminders: [Duration]) -> Bool {
  (every reminder: Duration { sorted.has(reminder) == reminders.has(reminder) })
    and every at, reminder in sorted {
      every before in 0..at { sorted[before] > reminder }
    }
}
