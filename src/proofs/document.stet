// Why the lines that are written say what was supplied.
part of document

// Whether these RRULE values give the starts of the entry's rule.
spec fn states_rule(rules: [Value], entry: Entry) -> Bool {
  recurrence = entry.recurrence
  if rules.size == 0 {
    return every start: LocalTime {
      recurrence.rule_gives(start) == (start == recurrence.first())
    }
  }

  rules is [:repeat(stated)] and means(stated, recurrence, entry.clocks)
}

proof fn shows_the_starts(found: Component, entry: Entry) {
  spec clocks = entry.clocks
  spec recurrence = entry.recurrence

  require found.dtstart == [time_value(clocks.name, recurrence.first())]
  require states_rule(found.rrule, entry)
  require found.rdate == times(clocks, recurrence.added)
  require found.exdate == times(clocks, recurrence.excluded)

  claim faithful.has_sessions(found, clocks, entry.series.starts)

  prove every start: LocalTime {
    sessions.lists(found.rdate, clocks, start) == recurrence.added.has(start)
  }

  prove every start: LocalTime {
    sessions.lists(found.exdate, clocks, start) == recurrence.excluded.has(start)
  }

  prove sessions.is_defined_in(found, clocks)

  // An app may drop a time that the clocks skip, but no supplied start is one of those.
  prove if not sessions.has_until(found) or clocks.keeps_days_in_order() {
    every start: LocalTime {
      sessions.rule_gives(found, clocks, start)
        == (recurrence.rule_gives(start) and clocks.instant(start) is not none)
    }
  }
}

proof fn has_the_alarms(found: Component, entry: Entry, event: Event) {
  require found.status == faithful.status(event.is_cancelled)
  require found.alarms == if event.is_cancelled { [] } else { alarms(entry.reminders, event.title) }
  claim faithful.has_alarms(found, entry.series.reminders, event.title)
}

pub proof fn are_the_series(
  found: [Component],
  entries: [Entry],
  domain: Str,
  all_series: [Series],
) {
  require entries.size == all_series.size
  require every at, entry in entries {
    entry.series == all_series[at] and entry.uid == all_series[at].id + "@" + domain
  }

  claim are_entries(found, entries) == faithful.are_events_of(found, domain, all_series)

  if entries.last() is some(entry) and found.size > faithful.overridden(entry.series).size {
    last = entries.size - 1
    are_the_series(
      found[..found.size - 1 - faithful.overridden(entry.series).size],
      entries[..last],
      domain,
      all_series[..last],
    )
  }
}
