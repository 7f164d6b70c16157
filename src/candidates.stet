// The patterns that the search tries.
import time { DayNumber }
import ./rule { Interval, Pattern, Weekly }

// Lists the patterns that could suit these days, with those that read best first. It leaves out any
// that names a weekday with no session, since it would do as well without that one.
pub fn patterns_for(days: [DayNumber]) -> List<Pattern> {
  var weekdays = days.map(rule.weekday_of).sorted()
  weekdays.dedup()

  var patterns = List<Pattern>()
  for chosen in subsets(weekdays) {
    patterns.push(:weekly(Weekly { weekdays: chosen }))

    // A week that starts on Sunday differs only in which other days a Sunday goes with.
    if chosen.size > 1 and chosen.has(7) {
      patterns.push(:weekly(Weekly { weekdays: chosen, week_start: 7 }))
    }
  }

  patterns.push(:daily)

  // The sort is stable, so "weekly" stays ahead of "every 7 days".
  patterns.sorted_by(days_per_period)
}

// A pattern has to come round at least once a year.
pub table longest_interval(pattern: Pattern) -> Interval {
  :daily                                        => 366
  :weekly(_)                                    => 52
  :monthly_by_date(_) or :monthly_by_weekday(_) => 12
}

// The most days that a pattern can pick from one period.
pub fn days_per_period(pattern: Pattern) -> Int {
  match pattern {
    :daily => 1
    :weekly(weekly) => weekly.weekdays.size
    :monthly_by_date(by) => by.dates.size
    :monthly_by_weekday(by) => by.ordinals.size
  }
}

// Lists every choice of one or more of the items.
fn subsets<T: Copy + Owned>(items: [T]) -> List<List<T>> {
  var found = List<List<T>>()
  for item in items {
    longer = found.map(subset => subset + [item])
    found.push([item])
    found.append(longer)
  }

  found
}
