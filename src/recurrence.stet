// Describes a list of starts as a rule and its exceptions.
import time { Date, TimeOfDay }
import zone { LocalTime }
import ./rule { Rule }

// The rule's days at one time of day, with the starts that it lacks and those that it shouldn't
// give.
pub type Recurrence {
  pub readonly rule: Rule,
  pub readonly time: TimeOfDay,
  pub readonly added: List<LocalTime>,
  pub readonly excluded: List<LocalTime>,
}
  // No exception is needless: without any one of them, a calendar would show something else.
  claim every start in @added { @yields(start) and not @rule_gives(start) }
  claim every start in @excluded { @rule_gives(start) and not @added.has(start) }
  claim @added.all_distinct(start => start) and @excluded.all_distinct(start => start)

// Whether a calendar shows an event at `start`, by RFC 5545, section 3.8.5.
pub spec fn Recurrence.yields(self, start: LocalTime) -> Bool {
  (@rule_gives(start) or @added.has(start)) and not @excluded.has(start)
}

pub spec fn Recurrence.rule_gives(self, start: LocalTime) -> Bool {
  start.time == @time and @rule.gives(time.epoch_day(start.date))
}

// Works out a rule's exceptions. The result is exact for any rule, so a poor choice of rule can
// only make it longer.
pub fn Recurrence.new(take rule: Rule, time_of_day: TimeOfDay, starts: [LocalTime]) -> Recurrence {
  proved require starts.all_distinct(start => start)
  claim every start: LocalTime { result.yields(start) == starts.has(start) }
  claim result.rule == rule and result.time == time_of_day

  supplied = Set.of(starts)
  added = starts.filter(start => start.time != time_of_day or not rule.has(start.date.day_number()))
  excluded = starts_of(rule, time_of_day).filter(start => not supplied.has(start))
  Recurrence { rule, time: time_of_day, added, excluded }
}

// The rule's first start, which is the event's DTSTART.
pub fn Recurrence.first(self) -> LocalTime {
  claim @rule_gives(result)

  LocalTime { date: Date.from_day_number(@rule.first), time: @time }
}

// The latest time that the rule may give.
pub fn Recurrence.last(self) -> LocalTime {
  LocalTime { date: Date.from_day_number(@rule.last), time: @time }
}

pub spec fn Recurrence.lists_rule(self, starts: [LocalTime]) -> Bool {
  starts.size == @rule.day_count()
    and every start: LocalTime { starts.has(start) == @rule_gives(start) }
}

// Lists what the rule gives, before any exceptions.
pub fn Recurrence.rule_starts(self) -> List<LocalTime> {
  claim @lists_rule(result)

  starts_of(@rule, @time)
}

fn starts_of(rule: Rule, time_of_day: TimeOfDay) -> List<LocalTime> {
  claim result.all_distinct(start => start) and result.size == rule.day_count()
  claim every start: LocalTime {
    result.has(start) == (start.time == time_of_day and rule.gives(time.epoch_day(start.date)))
  }

  rule.days().map(day => LocalTime { date: Date.from_day_number(day), time: time_of_day })
}
