// Why the text of a rule means that rule.
part of rule

// What an app reads from the rule's text.
spec fn Rule.as_repeat(self) -> Repeat {
  base = Repeat { frequency: @pattern.frequency(), interval: @interval }

  match @pattern {
    :daily => base
    :weekly(weekly) => Repeat {
      ..base,
      by_day: every_week(weekly.weekdays),
      week_start: if @interval == 1 { 1 } else { weekly.week_start },
    }
    :monthly_by_date(by) => Repeat { ..base, by_month_day: as_numbers(by.dates) }
    :monthly_by_weekday(by) => Repeat { ..base, by_day: in_places(by.ordinals, by.weekday) }
  }
}

spec fn Pattern.frequency(self) -> repeat.Frequency {
  match self {
    :daily => :daily
    :weekly(_) => :weekly
    :monthly_by_date(_) | :monthly_by_weekday(_) => :monthly
  }
}

spec fn every_week(weekdays: [Weekday]) -> List<ByDay> {
  weekdays.map(weekday => ByDay { ordinal: none, weekday })
}

spec fn in_places(ordinals: [Ordinal], weekday: Weekday) -> List<ByDay> {
  ordinals.map(ordinal => ByDay { ordinal: Int(ordinal), weekday })
}

spec fn as_numbers(dates: [MonthDate]) -> List<Int> { dates.map(date => Int(date)) }

proof fn states_its_days(rule: Rule) { claim rule.is_stated_by(rule.as_repeat()) }

spec fn bytes_of(items: [Text]) -> List<List<u8>> { items.map(item => item.bytes) }

proof fn by_days_read_back(items: [List<u8>], days: [ByDay]) {
  require items.size == days.size
  require every at, item in items { repeat.read_by_day(item) == some(days[at]) }
  claim repeat.read_by_days(items) == some(days)

  if items.size > 0 {
    by_days_read_back(items[..items.size - 1], days[..days.size - 1])
  }
}

proof fn dates_read_back(items: [List<u8>], dates: [Int]) {
  require items.size == dates.size
  require every at, item in items { parsed_int(item) == some(dates[at]) }
  claim repeat.read_dates(items) == some(dates)

  if items.size > 0 {
    dates_read_back(items[..items.size - 1], dates[..dates.size - 1])
  }
}
