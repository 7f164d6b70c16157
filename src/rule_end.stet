// Ends an RRULE with a COUNT or an UNTIL.
import time { DayNumber }
import zone { LocalTime }
import ./reader/repeat { Repeat, read_repeat }
import ./reader/value { is_printable }
import ./recurrence { Recurrence }
import ./rule { Rule }
import ./time_zone { TimeZone }
import ./valid
import ./values

// Returns the whole value of a recurrence's RRULE. `rule_starts` lists what its rule gives.
//
// A COUNT stays right if the zone's laws change, so it's the first choice. But apps disagree on
// whether a time that the clocks skip is counted, so a rule that gives one ends with UNTIL.
pub fn ended_rule(recurrence: Recurrence, rule_starts: [LocalTime], clocks: TimeZone) -> Text {
  proved require recurrence.lists_rule(rule_starts)
  proved require clocks.instant(recurrence.last()) is some(end) and valid.is_in_range(end)
  claim is_printable(result.bytes)
  claim read_repeat(result.bytes) is some(stated) and means(stated, recurrence, clocks)

  var out = recurrence.rule.parts()
  spec endless = read_repeat(out.bytes) else Repeat {}

  if rule_starts.all(start => clocks.instant(start) is not none) {
    proof number_reads_back(rule_starts.size, 0)
    proof count_ends_it(recurrence, rule_starts, clocks, endless)
    rule.add_part(edit out, "COUNT", "{rule_starts.size}")
  } else {
    end = clocks.instant(recurrence.last()) else panic("a rule ends on a supplied start")
    proof until_ends_it(recurrence, clocks, endless, end)
    rule.add_part(edit out, "UNTIL", values.utc_time(end))
  }

  out
}

// Whether an app that reads `stated` finds just the rule's starts, and crosses those of them that
// the clocks skip.
pub spec fn means(stated: Repeat, recurrence: Recurrence, clocks: TimeZone) -> Bool {
  opaque
  stated.is_defined(recurrence.first())
    and if stated.until is none or clocks.keeps_days_in_order() {
      every start: LocalTime {
        stated.gives(recurrence.first(), clocks, start)
            == (recurrence.rule_gives(start) and clocks.instant(start) is not none)
          and stated.crosses(recurrence.first(), clocks, start)
            == (recurrence.rule_gives(start) and clocks.instant(start) is none)
      }
    } else {
      true
    }
}

proof fn count_ends_it(
  recurrence: Recurrence,
  rule_starts: [LocalTime],
  clocks: TimeZone,
  endless: Repeat,
) {
  spec rule = recurrence.rule
  spec stated = Repeat { ..endless, count: rule_starts.size }

  require rule.is_stated_by(endless), recurrence.lists_rule(rule_starts)
  require every start in rule_starts { clocks.instant(start) is not none }

  claim means(stated, recurrence, clocks)

  counts_alike(rule, stated, rule.last)
  time.date_round_trip_from_day(rule.first)
  prove every start: LocalTime {
    stated.gives(recurrence.first(), clocks, start) == recurrence.rule_gives(start)
  } by {
    time.epoch_day_round_trip(start.date)
    count_grows(stated, rule.first, rule.last, time.epoch_day(start.date))
  }
}

proof fn counts_alike(rule: Rule, stated: Repeat, last: Int) {
  require last <= rule.last
  require every day: DayNumber {
    rule.gives(day) == (stated.matches(rule.first, day) and day <= rule.last)
  }

  claim stated.count_through(rule.first, last)
    == range_list(rule.first, last + 1).count(day => rule.gives(day))
  decreases last - rule.first + 1

  if last >= rule.first { counts_alike(rule, stated, last - 1) }
}

proof fn count_grows(stated: Repeat, first: Int, last: Int, day: Int) {
  claim if stated.matches(first, day) {
    (stated.count_through(first, day) <= stated.count_through(first, last)) == (day <= last)
  }
}

proof fn until_ends_it(recurrence: Recurrence, clocks: TimeZone, endless: Repeat, end: Moment) {
  spec rule = recurrence.rule
  spec stated = Repeat { ..endless, until: end.seconds() }

  require rule.is_stated_by(endless), clocks.instant(recurrence.last()) == some(end)

  claim means(stated, recurrence, clocks)

  time.date_round_trip_from_day(rule.first)
  prove every start: LocalTime {
    if clocks.keeps_days_in_order() {
      stated.gives(recurrence.first(), clocks, start)
        == (recurrence.rule_gives(start) and clocks.instant(start) is not none)
    }
  } by {
    time.epoch_day_round_trip(start.date)
  }
}
