// Ends an RRULE with a COUNT or an UNTIL.
import time { DayNumber }
import zone { LocalTime }
import ./reader/repeat { Repeat, read_repeat }
import ./reader/value { is_printable }
import ./recurrence { Recurrence }
import ./rule { Rule }
import ./time_zone { TimeZone }
import ./valid
import ./values

part proofs/rule_end

// Returns the whole value of a recurrence's RRULE. `rule_starts` lists what its rule gives.
//
// A COUNT stays right if the zone's laws change, so it's the first choice. But apps disagree on
// whether a time that the clocks skip is counted, so a rule that gives one ends with UNTIL.
pub fn ended_rule(recurrence: Recurrence, rule_starts: [LocalTime], clocks: TimeZone) -> Text {
  proved require recurrence.lists_rule(rule_starts)
  proved require clocks.instant(recurrence.last()) is some(end) and valid.is_in_range(end)
  claim is_printable(result.bytes)
  claim read_repeat(result.bytes) is some(stated) and means(stated, recurrence, clocks)

  var out = recurrence.rule.parts()
  spec endless = read_repeat(out.bytes) else Repeat {}

  if rule_starts.all(start => clocks.instant(start) is not none) {
    proof number_reads_back(rule_starts.size, 0)
    proof count_ends_it(recurrence, rule_starts, clocks, endless)
    rule.add_part(edit out, "COUNT", "{rule_starts.size}")
  } else {
    end = clocks.instant(recurrence.last()) else panic("a rule ends on a supplied start")
    proof until_ends_it(recurrence, clocks, endless, end)
    rule.add_part(edit out, "UNTIL", values.utc_time(end))
  }

  out
}

// Whether an app that reads `stated` finds just the rule's starts, and crosses those of them that
// the clocks skip.
pub spec fn means(stated: Repeat, recurrence: Recurrence, clocks: TimeZone) -> Bool {
  opaque
  stated.is_defined(recurrence.first())
    and if stated.until is none or clocks.keeps_days_in_order() {
      every start: LocalTime {
        stated.gives(recurrence.first(), clocks, start)
            == (recurrence.rule_gives(start) and clocks.instant(start) is not none)
          and stated.crosses(recurrence.first(), clocks, start)
            == (recurrence.rule_gives(start) and clocks.instant(start) is none)
      }
    } else {
      true
    }
}
