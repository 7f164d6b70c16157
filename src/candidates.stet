// The patterns that the search tries.
import time { Date, DayNumber }
import ./rule { ByDate, ByWeekday, Interval, MonthDate, Ordinal, Pattern, Weekday, Weekly, final }

// Lists the patterns that could suit these days, with those that read best first. It leaves out any
// that names a day with no session, since it would do as well without that one.
pub fn patterns_for(days: [DayNumber]) -> List<Pattern> {
  weekdays = unique_sorted(days.map(rule.weekday_of))
  patterns =
    weekly(weekdays) + by_date(days) + weekdays.flat_map(weekday => by_weekday(days, weekday))

  // The sort is stable, so "weekly" stays ahead of "every 7 days".
  (patterns + [Pattern.daily]).sorted_by(days_per_period)
}

// Any set of weekdays.
fn weekly(weekdays: [Weekday]) -> List<Pattern> {
  var patterns = List<Pattern>()
  for chosen in subsets(weekdays) {
    patterns.push(:weekly(Weekly { weekdays: chosen }))

    // A week that starts on Sunday differs only in which other days a Sunday goes with.
    if chosen.size > 1 and chosen.has(7) {
      patterns.push(:weekly(Weekly { weekdays: chosen, week_start: 7 }))
    }
  }

  patterns
}

// One or two dates of the month, such as the 15th and the last.
fn by_date(days: [DayNumber]) -> List<Pattern> {
  var dates = unique_sorted(days.map(day => MonthDate(Date.from_day_number(day).day)))
  month_end: Pattern = :monthly_by_date(ByDate { dates: [final] })

  // "The last day" goes ahead of the dates that some months lack.
  if days.any(day => month_end.picks(day)) { dates.insert(dates.count(date => date <= 28), final) }

  ones_and_pairs(dates).map(chosen => Pattern.monthly_by_date(ByDate { dates: chosen }))
}

// One or two of a weekday's places in the month, such as the first and third Tuesday. With three, a
// weekly class that skips a holiday would be shown as a monthly one.
fn by_weekday(days: [DayNumber], weekday: Weekday) -> List<Pattern> {
  all_places: [Ordinal; 6] = [1, 2, 3, 4, final, 5]
  places = all_places.filter(ordinal => {
    alone: Pattern = :monthly_by_weekday(ByWeekday { ordinals: [ordinal], weekday })
    days.any(day => alone.picks(day))
  })

  ones_and_pairs(places)
    .map(ordinals => Pattern.monthly_by_weekday(ByWeekday { ordinals, weekday }))
}

// A pattern has to come round at least once a year.
pub table longest_interval(pattern: Pattern) -> Interval {
  :daily                                        => 366
  :weekly(_)                                    => 52
  :monthly_by_date(_) or :monthly_by_weekday(_) => 12
}

// The most days that a pattern can pick from one period.
pub fn days_per_period(pattern: Pattern) -> Int {
  match pattern {
    :daily => 1
    :weekly(weekly) => weekly.weekdays.size
    :monthly_by_date(by) => by.dates.size
    :monthly_by_weekday(by) => by.ordinals.size
  }
}

// Lists every choice of one or more of the items.
fn subsets<T: Copy + Owned>(items: [T]) -> List<List<T>> {
  var found = List<List<T>>()
  for item in items {
    longer = found.map(subset => subset + [item])
    found.push([item])
    found.append(longer)
  }

  found
}

fn ones_and_pairs<T: Copy + Owned>(items: [T]) -> List<List<T>> {
  var found = List<List<T>>()
  for at, item in items {
    found.push([item])
    for later in items[at + 1..] { found.push([item, later]) }
  }

  found
}

fn unique_sorted<T: Copy + Owned + Ordered>(items: [T]) -> List<T> {
  var sorted = items.sorted()
  sorted.dedup()
  sorted
}
