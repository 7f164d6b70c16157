// Finds the rule that describes a list of starts with the fewest exceptions.
import time { Date, DayNumber, TimeOfDay }
import zone { LocalTime }
import ./candidates
import ./recurrence { Recurrence }
import ./rule { Interval, Pattern, Rule }

// Each supplied start that a rule hits is one fewer to add, and each miss is one more to exclude.
data Score { hits: Int = 0, misses: Int = 0 }

fn Score.saved(self) -> Int { @hits - @misses }

// A tie goes to the rule with fewer added dates, since apps support exclusions more widely.
fn Score.beats(self, other: Score) -> Bool { (@saved(), @hits) > (other.saved(), other.hits) }

data Fit { rule: Rule, time: TimeOfDay, score: Score }

spec fn Fit.has_ends_among(self, starts: [LocalTime]) -> Bool {
  starts.has(LocalTime { date: time.date_of_epoch_day(@rule.first), time: @time })
    and starts.has(LocalTime { date: time.date_of_epoch_day(@rule.last), time: @time })
}

spec fn Fit.has_ends_in(self, group: Group) -> Bool {
  @time == group.time and group.days.has(@rule.first) and group.days.has(@rule.last)
}

// The supplied starts that have one time of day. `last` is the latest of `days`.
data Group { time: TimeOfDay, days: Set<DayNumber>, last: DayNumber }

// Returns the best description of `starts`, which must be in order and have no repeats. If no two
// of them fit a pattern, its rule gives just the first.
//
// The rule never gives a time that `is_barred`, as one that can't safely be excluded is.
pub fn best_recurrence(starts: [LocalTime], is_barred: fn(LocalTime) -> Bool) -> Recurrence {
  require not starts.is_empty()
  proved require starts.all_distinct(start => start)
  claim every start: LocalTime { result.yields(start) == starts.has(start) }
  claim starts.has(result.first()) and starts.has(result.last())

  fit = best_fit(starts, is_barred)
  Recurrence(fit.rule, fit.time, starts)
}

fn best_fit(starts: [LocalTime], is_barred: fn(LocalTime) -> Bool) -> Fit {
  require not starts.is_empty()
  claim result.has_ends_among(starts)

  prove every date: Date { time.date_of_epoch_day(time.epoch_day(date)) == date } by {
    time.epoch_day_round_trip(date)
  }

  first = starts[0].date.day_number()
  once = Rule { pattern: :daily, interval: 1, first, last: first }
  var best = Fit { rule: once, time: starts[0].time, score: Score { hits: 1 } }

  for time_of_day, members in starts.group_by(start => start.time) {
    invariant best.has_ends_among(starts)

    if members.size <= best.score.saved() { continue }
    days = members.map(start => start.date.day_number())
    last = days.last() else panic("a group has a member")
    group = Group { time: time_of_day, days: Set.of(days), last }
    prove every member in members { starts.has(member) and member.time == time_of_day }
    prove every day in days {
      starts.has(LocalTime { date: time.date_of_epoch_day(day), time: time_of_day })
    }

    for pattern in candidates.patterns_for(days) {
      invariant best.has_ends_among(starts)

      try_pattern(edit best, group, pattern, days.filter(day => pattern.picks(day)), is_barred)
    }
  }

  best
}

// Tries a pattern at every interval and from every day of `picked`, which are the group's days that
// it picks.
fn try_pattern(
  edit best: Fit,
  group: Group,
  pattern: Pattern,
  picked: [DayNumber],
  is_barred: fn(LocalTime) -> Bool,
) {
  proved require every day in picked { group.days.has(day) }
  claim best == old best or best.has_ends_in(group)

  if picked.is_empty() or picked.size <= best.score.saved() { return }
  periods = picked.map(day => pattern.period_of(day))
  span = periods[periods.size - 1] - periods[0]

  for interval in 1..=candidates.longest_interval(pattern) {
    most_hits = min(picked.size, (span / interval + 1) * candidates.days_per_period(pattern))
    if most_hits <= best.score.saved() { return }

    // This is Kadane's search for the best run. A walk is never behind when it passes a supplied
    // day, so a later start on that day can't beat it. Rules whose periods alternate don't meet, so
    // each phase has its own mark.
    var walked_to = List.filled(interval, Int.min_value())
    for at, first in picked {
      edit mark = walked_to[periods[at].floor_mod(interval)]
      if first > mark {
        mark = walk(edit best, group, pattern, interval, first, is_barred)
      }
    }
  }
}

// Follows a rule from `first` until it has more misses than hits or meets a barred time, and keeps
// any part of it that beats `best`. Returns the day on which it stopped.
fn walk(
  edit best: Fit,
  group: Group,
  pattern: Pattern,
  interval: Interval,
  first: DayNumber,
  is_barred: fn(LocalTime) -> Bool,
) -> DayNumber {
  proved require group.days.has(first)
  claim best == old best or best.has_ends_in(group)

  var score = Score {}
  for period in pattern.period_of(first)..=pattern.period_of(group.last) by interval {
    (from, to) = pattern.bounds_of(period)
    for day in max(from, first)..=min(to, group.last) {
      if not pattern.picks(day) { continue }

      if group.days.has(day) {
        score.hits += 1
        if score.beats(best.score) {
          best = Fit { rule: Rule { pattern, interval, first, last: day }, time: group.time, score }
        }
      } else {
        score.misses += 1
        if score.saved() < 0 { return day }
        if is_barred(LocalTime { date: Date.from_day_number(day), time: group.time }) { return day }
      }
    }
  }

  group.last
}
