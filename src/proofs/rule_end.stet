// Why a COUNT or an UNTIL ends a rule just after its last start.
part of rule_end

proof fn count_ends_it(
  recurrence: Recurrence,
  rule_starts: [LocalTime],
  clocks: TimeZone,
  endless: Repeat,
) {
  spec rule = recurrence.rule
  spec stated = Repeat { ..endless, count: rule_starts.size }

  require rule.is_stated_by(endless), recurrence.lists_rule(rule_starts)
  require every start in rule_starts { clocks.instant(start) is not none }

  claim means(stated, recurrence, clocks)

  counts_alike(rule, stated, rule.last)
  time.date_round_trip_from_day(rule.first)
  prove every start: LocalTime {
    stated.gives(recurrence.first(), clocks, start) == recurrence.rule_gives(start)
  } by {
    time.epoch_day_round_trip(start.date)
    count_grows(stated, rule.first, rule.last, time.epoch_day(start.date))
  }
}

proof fn counts_alike(rule: Rule, stated: Repeat, last: Int) {
  require last <= rule.last
  require every day: DayNumber {
    rule.gives(day) == (stated.matches(rule.first, day) and day <= rule.last)
  }

  claim stated.count_through(rule.first, last)
    == range_list(rule.first, last + 1).count(day => rule.gives(day))
  decreases last - rule.first + 1

  if last >= rule.first { counts_alike(rule, stated, last - 1) }
}

proof fn count_grows(stated: Repeat, first: Int, last: Int, day: Int) {
  claim if stated.matches(first, day) {
    (stated.count_through(first, day) <= stated.count_through(first, last)) == (day <= last)
  }
}

proof fn until_ends_it(recurrence: Recurrence, clocks: TimeZone, endless: Repeat, end: Moment) {
  spec rule = recurrence.rule
  spec stated = Repeat { ..endless, until: end.seconds() }

  require rule.is_stated_by(endless), clocks.instant(recurrence.last()) == some(end)

  claim means(stated, recurrence, clocks)

  time.date_round_trip_from_day(rule.first)
  prove every start: LocalTime {
    if clocks.keeps_days_in_order() {
      stated.gives(recurrence.first(), clocks, start)
        == (recurrence.rule_gives(start) and clocks.instant(start) is not none)
    }
  } by {
    time.epoch_day_round_trip(start.date)
  }
}
