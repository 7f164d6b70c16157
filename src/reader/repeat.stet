// What a calendar app makes of an RRULE's value, by RFC 5545, section 3.3.10.
import time
import zone { LocalTime }
import ../time_zone { TimeZone }
import ./value { number, read_instant }

// A rule's parts, with the RFC's defaults. Weekdays count from 1, which is Monday.
pub spec data Repeat {
  frequency: Frequency? = none,
  interval: Int = 1,
  by_day: List<ByDay> = [],
  by_month_day: List<Int> = [],
  week_start: Int = 1,
  count: Int? = none,
  until: Int? = none,
}

pub type Frequency = daily | weekly | monthly

// A weekday, and perhaps its place in the month, as in -1FR.
pub spec data ByDay { ordinal: Int?, weekday: Int }

// Returns none if a part is malformed, or of a kind that isn't known here.
pub spec fn read_repeat(wire: [u8]) -> Repeat? { read_parts(wire.parts(';')) }

pub spec fn read_parts(parts: [List<u8>]) -> Repeat? {
  last = parts.last() else return Repeat {}
  before = try read_parts(parts[..parts.size - 1])
  (name, value) = last.cut('=')
  before.with_part(name, try value)
}

pub spec fn Repeat.with_part(self, name: [u8], value: [u8]) -> Repeat? {
  if name == "FREQ" {
    return Repeat { ..self, frequency: try read_frequency(value) }
  }

  if name == "INTERVAL" { return Repeat { ..self, interval: try number(value) } }
  if name == "BYDAY" {
    return Repeat { ..self, by_day: try read_by_days(value.parts(',')) }
  }

  if name == "BYMONTHDAY" {
    return Repeat { ..self, by_month_day: try read_dates(value.parts(',')) }
  }

  if name == "WKST" {
    return Repeat { ..self, week_start: try read_weekday(value) }
  }

  if name == "COUNT" { return Repeat { ..self, count: try number(value) } }
  if name == "UNTIL" { return Repeat { ..self, until: try read_instant(value) } }
  none
}

spec fn read_frequency(wire: [u8]) -> Frequency? {
  if wire == "DAILY" { return :daily }
  if wire == "WEEKLY" { return :weekly }
  if wire == "MONTHLY" { return :monthly }
  none
}

pub spec fn read_by_days(items: [List<u8>]) -> List<ByDay>? {
  last = items.last() else return []
  before = try read_by_days(items[..items.size - 1])
  by_day = try read_by_day(last)
  before + [by_day]
}

pub spec fn read_by_day(wire: [u8]) -> ByDay? {
  if wire.size < 2 { return none }
  weekday = try read_weekday(wire[wire.size - 2..])
  if wire.size == 2 { return ByDay { ordinal: none, weekday } }
  ordinal = try parsed_int(wire[..wire.size - 2])
  ByDay { ordinal, weekday }
}

pub spec fn read_dates(items: [List<u8>]) -> List<Int>? {
  last = items.last() else return []
  before = try read_dates(items[..items.size - 1])
  date = try parsed_int(last)
  before + [date]
}

pub spec fn read_weekday(wire: [u8]) -> Int? {
  if wire == "MO" { return 1 }
  if wire == "TU" { return 2 }
  if wire == "WE" { return 3 }
  if wire == "TH" { return 4 }
  if wire == "FR" { return 5 }
  if wire == "SA" { return 6 }
  if wire == "SU" { return 7 }
  none
}

// Whether a rule whose DTSTART is on the day `first` gives `day`, if it hasn't ended by then.
pub spec fn Repeat.matches(self, first: Int, day: Int) -> Bool {
  opaque
  frequency = @frequency else return false
  if day < first or @interval < 1 { return false }
  (start, date) = (time.date_of_epoch_day(first), time.date_of_epoch_day(day))
  days_left = time.month_length(date.year, date.month) - date.day

  periods = match frequency {
    :daily => day - first
    :weekly => (day - first + (time.weekday_of(start) + 7 - @week_start) % 7) / 7
    :monthly => (date.year - start.year) * 12 + date.month - start.month
  }

  // A rule that names no days takes them from its DTSTART.
  is_like_start = match frequency {
    :daily => true
    :weekly => time.weekday_of(date) == time.weekday_of(start)
    :monthly => date.day == start.day
  }

  is_by_day = @by_day.has(ByDay { ordinal: none, weekday: time.weekday_of(date) })
    or @by_day.has(ByDay { ordinal: (date.day - 1) / 7 + 1, weekday: time.weekday_of(date) })
    or @by_day.has(ByDay { ordinal: -(days_left / 7 + 1), weekday: time.weekday_of(date) })

  is_by_month_day = @by_month_day.has(date.day) or @by_month_day.has(-(days_left + 1))

  periods % @interval == 0
    and (@by_day.size == 0 or is_by_day)
    and (@by_month_day.size == 0 or is_by_month_day)
    and (@by_day.size > 0 or @by_month_day.size > 0 or is_like_start)
}

// Whether a rule whose DTSTART is `first` gives `start`. Apps disagree on whether a time that the
// clocks skip counts toward a COUNT. Here it does, and the claims say that it never comes up.
pub spec fn Repeat.gives(self, first: LocalTime, clocks: TimeZone, start: LocalTime) -> Bool {
  opaque
  (first_day, day) = (time.epoch_day(first.date), time.epoch_day(start.date))
  if start.time != first.time or not @matches(first_day, day) { return false }
  if @count is some(count) and @count_through(first_day, day) > count { return false }
  until = @until else return true
  clocks.instant(start) is some(moment) and moment.seconds() <= until
}

// Whether the clocks skip `start`, and the rule would give it on the way to its UNTIL. Some apps
// drop such a time, and others shift it across the gap.
pub spec fn Repeat.crosses(self, first: LocalTime, clocks: TimeZone, start: LocalTime) -> Bool {
  opaque
  until = @until else return false
  day = time.epoch_day(start.date)

  clocks.instant(start) is none
    and start.time == first.time
    and @matches(time.epoch_day(first.date), day)
    and any later: LocalTime {
      later.time == start.time
        and time.epoch_day(later.date) > day
        and clocks.instant(later) is some(moment)
        and moment.seconds() <= until
    }
}

pub spec fn Repeat.count_through(self, first: Int, last: Int) -> Int {
  range_list(first, last + 1).count(day => @matches(first, day))
}

// The RFC doesn't say what a rule means if it has both kinds of end, or doesn't give its DTSTART.
pub spec fn Repeat.is_defined(self, first: LocalTime) -> Bool {
  day = time.epoch_day(first.date)
  (@count is none or @until is none) and @matches(day, day)
}
