// Repeat rules, as in RFC 5545, section 3.3.10: which days one gives, and how it's written.
import time { Date, DayNumber }
import ./reader/value { is_printable }

pub type Weekday = Int where 1 <= it <= 7  // 1 is Monday.

// The days that a rule picks from each of its periods, which are days, weeks or months. Among
// `dates` and `ordinals`, `final` stands for the last in the month.
pub type Pattern = daily | weekly(Weekly) | monthly_by_date(ByDate) | monthly_by_weekday(ByWeekday)

// `week_start` decides which weekdays share a week, when a rule skips weeks.
pub data Weekly { weekdays: List<Weekday>, week_start: Weekday = 1 }
pub data ByDate { dates: List<Int> }
pub data ByWeekday { ordinals: List<Int>, weekday: Weekday }

pub const final = -1

pub type Interval = Int where 1 <= it <= 366

// Gives the pattern's days in every `interval`th period, from `first` through `last`. What a rule
// means is undefined unless its pattern picks its first day.
pub data Rule { pattern: Pattern, interval: Interval, first: DayNumber, last: DayNumber }
  where first <= last and pattern.picks(first)

// Whether a rule gives a day, in the terms of the RFC. The claims rest on this, so it calls none of
// the code below.
pub spec fn Rule.gives(self, day: Int) -> Bool {
  if day < @first or day > @last { return false }
  start = time.date_of_epoch_day(@first)
  date = time.date_of_epoch_day(day)
  months = (date.year - start.year) * 12 + date.month - start.month
  length = time.month_length(date.year, date.month)

  match @pattern {
    :daily => (day - @first) % @interval == 0
    :weekly(weekly) => {
      week_began = @first - (time.weekday_of(start) + 7 - weekly.week_start) % 7
      (day - week_began) / 7 % @interval == 0 and weekly.weekdays.has(time.weekday_of(date))
    }
    :monthly_by_date(by) => months % @interval == 0
      and (by.dates.has(date.day) or (by.dates.has(-1) and date.day == length))
    :monthly_by_weekday(by) => months % @interval == 0
      and time.weekday_of(date) == by.weekday
      and (by.ordinals.has((date.day + 6) / 7) or (by.ordinals.has(-1) and date.day + 7 > length))
  }
}

pub fn Rule.has(self, day: DayNumber) -> Bool {
  claim result == @gives(day)

  proof time.date_round_trip_from_day(day)
  @first <= day <= @last
    and (@pattern.period_of(day) - @pattern.period_of(@first)) % @interval == 0
    and @pattern.picks(day)
}

// Lists the days that the rule gives, in order.
pub fn Rule.days(self) -> List<DayNumber> {
  claim every day: DayNumber { result.has(day) == @gives(day) }
  claim every i in 0..result.size {
    every j in 0..i { result[j] < result[i] }
  }

  var found = List<DayNumber>()
  for next in @first..@last + 1 {
    if @has(next) { found.push(next) }
  }

  found
}

// Returns an RRULE's value, without the COUNT or UNTIL that ends it.
pub fn Rule.parts(self) -> Text {
  claim is_printable(result.bytes)

  every_nth = if @interval == 1 { "" } else { ";INTERVAL={@interval}" }

  match @pattern {
    :daily => "FREQ=DAILY{every_nth}"
    :weekly(weekly) => {
      codes = weekly.weekdays.map(code).join(",")
      week_start = if @interval == 1 { "" } else { ";WKST={code(weekly.week_start)}" }
      "FREQ=WEEKLY{every_nth};BYDAY={codes}{week_start}"
    }
    :monthly_by_date(by) => {
      dates = by.dates.map(date => "{date}").join(",")
      "FREQ=MONTHLY{every_nth};BYMONTHDAY={dates}"
    }
    :monthly_by_weekday(by) => {
      codes = by.ordinals.map(ordinal => "{ordinal}{code(by.weekday)}").join(",")
      "FREQ=MONTHLY{every_nth};BYDAY={codes}"
    }
  }
}

// Whether the pattern picks this day, if its period isn't skipped.
pub fn Pattern.picks(self, day: DayNumber) -> Bool {
  match self {
    :daily => true
    :weekly(weekly) => weekly.weekdays.has(weekday_of(day))
    :monthly_by_date(by) => {
      date = Date.from_day_number(day)
      by.dates.has(date.day) or (days_left_in_month(date) == 0 and by.dates.has(final))
    }
    :monthly_by_weekday(by) => {
      if weekday_of(day) != by.weekday { return false }
      date = Date.from_day_number(day)
      by.ordinals.has((date.day - 1) / 7 + 1)
        or (days_left_in_month(date) < 7 and by.ordinals.has(final))
    }
  }
}

// Returns the number of the day, week or month that this day is in.
pub fn Pattern.period_of(self, day: DayNumber) -> Int {
  match self {
    :daily => day
    :weekly(weekly) => (day - weekly.week_start - sunday_zero).floor_div(7)
    :monthly_by_date(_) | :monthly_by_weekday(_) => {
      date = Date.from_day_number(day)
      date.year * 12 + date.month - 1
    }
  }
}

// Returns the first and last day of a period that `period_of` has numbered.
pub fn Pattern.bounds_of(self, period: Int) -> (Int, Int) {
  match self {
    :daily => (period, period)
    :weekly(weekly) => {
      first = period * 7 + weekly.week_start + sunday_zero
      (first, first + 6)
    }
    :monthly_by_date(_) | :monthly_by_weekday(_) => {
      month = time.YearMonth { year: period / 12, month: period % 12 + 1 }
      (month.first_day().day_number(), month.last_day().day_number())
    }
  }
}

// Weeks are counted from 4 January 1970, which was a Sunday.
const sunday_zero = 3

pub fn weekday_of(day: DayNumber) -> Weekday { (day - sunday_zero - 1).floor_mod(7) + 1 }

fn days_left_in_month(date: Date) -> Int { time.days_in_month(date.year, date.month) - date.day }

const weekday_codes: [Str; 7] = ["MO", "TU", "WE", "TH", "FR", "SA", "SU"]

fn code(weekday: Weekday) -> Str { weekday_codes[weekday - 1] }
