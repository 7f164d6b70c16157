// Repeat rules, as in RFC 5545, section 3.3.10: which days one gives, and how it's written.
import time { Date, DayNumber }
import ./reader/repeat { ByDay, Repeat, read_repeat }
import ./reader/value { is_printable }
import ./values

part proofs/rule

pub type Weekday = Int where 1 <= it <= 7  // 1 is Monday.

// The days that a rule picks from each of its periods, which are days, weeks or months. Among
// `dates` and `ordinals`, `final` stands for the last in the month.
pub type Pattern = daily | weekly(Weekly) | monthly_by_date(ByDate) | monthly_by_weekday(ByWeekday)

// `week_start` decides which weekdays share a week, when a rule skips weeks.
pub data Weekly { weekdays: List<Weekday>, week_start: Weekday = 1 }
pub data ByDate { dates: List<MonthDate> }
pub data ByWeekday { ordinals: List<Ordinal>, weekday: Weekday }

pub const final = -1

// An app would count any other negative number from the end of the month.
pub type MonthDate = Int where it == final or 1 <= it <= 31
pub type Ordinal = Int where it == final or 1 <= it <= 5

pub type Interval = Int where 1 <= it <= 366

// Gives the pattern's days in every `interval`th period, from `first` through `last`. What a rule
// means is undefined unless its pattern picks its first day.
pub data Rule { pattern: Pattern, interval: Interval, first: DayNumber, last: DayNumber }
  where first <= last and pattern.picks(first)

// Whether a rule gives a day, in the terms of the RFC. The claims rest on this, so it calls none of
// the code below.
pub spec fn Rule.gives(self, day: Int) -> Bool {
  if day < @first or day > @last { return false }
  start = time.date_of_epoch_day(@first)
  date = time.date_of_epoch_day(day)
  months = (date.year - start.year) * 12 + date.month - start.month
  length = time.month_length(date.year, date.month)

  match @pattern {
    :daily => (day - @first) % @interval == 0
    :weekly(weekly) => {
      week_began = @first - (time.weekday_of(start) + 7 - weekly.week_start) % 7
      (day - week_began) / 7 % @interval == 0 and weekly.weekdays.has(time.weekday_of(date))
    }
    :monthly_by_date(by) => months % @interval == 0
      and (by.dates.has(date.day) or (by.dates.has(-1) and date.day == length))
    :monthly_by_weekday(by) => months % @interval == 0
      and time.weekday_of(date) == by.weekday
      and (by.ordinals.has((date.day + 6) / 7) or (by.ordinals.has(-1) and date.day + 7 > length))
  }
}

pub fn Rule.has(self, day: DayNumber) -> Bool {
  claim result == @gives(day)

  @first <= day <= @last
    and (@pattern.period_of(day) - @pattern.period_of(@first)) % @interval == 0
    and @pattern.picks(day)
}

pub spec fn Rule.day_count(self) -> Int { range_list(@first, @last + 1).count(day => @gives(day)) }

// Lists the days that the rule gives, in order.
pub fn Rule.days(self) -> List<DayNumber> {
  claim every day: DayNumber { result.has(day) == @gives(day) }
  claim result.size == @day_count()
  claim every i in 0..result.size {
    every j in 0..i { result[j] < result[i] }
  }

  var found = List<DayNumber>()
  for next in @first..@last + 1 {
    invariant found.size == range_list(@first, next).count(day => @gives(day))

    if @has(next) { found.push(next) }
  }

  found
}

// Whether an app that reads `stated` finds this rule's days, and has yet to be told where they end.
pub spec fn Rule.is_stated_by(self, stated: Repeat) -> Bool {
  stated.count is none and stated.until is none and every day: DayNumber {
    @gives(day) == (stated.matches(@first, day) and day <= @last)
  }
}

// Returns an RRULE's value, without the COUNT or UNTIL that ends it.
pub fn Rule.parts(self) -> Text {
  claim is_printable(result.bytes)
  claim read_repeat(result.bytes) is some(stated) and @is_stated_by(stated)

  var out = frequency_part(@pattern)
  if @interval != 1 {
    proof number_reads_back(@interval, 0)
    add_part(edit out, "INTERVAL", "{@interval}")
  }

  match @pattern {
    :daily => {}
    :weekly(weekly) => {
      add_part(edit out, "BYDAY", weekday_list(weekly.weekdays))
      if @interval != 1 { add_part(edit out, "WKST", code(weekly.week_start)) }
    }
    :monthly_by_date(by) => add_part(edit out, "BYMONTHDAY", date_list(by.dates))
    :monthly_by_weekday(by) => add_part(edit out, "BYDAY", ordinal_list(by))
  }

  prove read_repeat(out.bytes) == some(@as_repeat())
  proof states_its_days(self)
  out
}

// Appends a part to an RRULE's value.
pub fn add_part(edit out: Text, name: Str, value: Str) {
  proved require is_part(name.bytes) and is_part(value.bytes)
  claim if is_printable((old out).bytes) { is_printable(out.bytes) }
  claim if read_repeat((old out).bytes) is some(before) {
    read_repeat(out.bytes) == before.with_part(name.bytes, value.bytes)
  }

  proof parts_join(out.bytes, ';', name.bytes + "=" + value.bytes)
  proof cut_join(name.bytes, '=', value.bytes)
  out.add(";{name}={value}")
}

pub spec fn is_part(wire: [u8]) -> Bool {
  every byte in wire { byte is '0'..='9' | 'A'..='Z' | '+' | '-' | ',' }
}

fn frequency_part(pattern: Pattern) -> Text {
  claim is_printable(result.bytes)
  claim read_repeat(result.bytes) == some(Repeat { frequency: pattern.frequency() })

  match pattern {
    :daily => "FREQ=DAILY"
    :weekly(_) => "FREQ=WEEKLY"
    :monthly_by_date(_) | :monthly_by_weekday(_) => "FREQ=MONTHLY"
  }
}

fn weekday_list(weekdays: [Weekday]) -> Text {
  claim is_part(result.bytes)
  claim if weekdays.size > 0 {
    repeat.read_by_days(result.bytes.parts(',')) == some(every_week(weekdays))
  }

  items = weekdays.map(weekday => "{code(weekday)}")
  proof by_days_read_back(bytes_of(items), every_week(weekdays))
  comma_list(items)
}

fn date_list(dates: [MonthDate]) -> Text {
  claim is_part(result.bytes)
  claim if dates.size > 0 {
    repeat.read_dates(result.bytes.parts(',')) == some(as_numbers(dates))
  }

  items = dates.map(date => numeral(date))
  proof dates_read_back(bytes_of(items), as_numbers(dates))
  comma_list(items)
}

fn ordinal_list(by: ByWeekday) -> Text {
  claim is_part(result.bytes)
  claim if by.ordinals.size > 0 {
    repeat.read_by_days(result.bytes.parts(',')) == some(in_places(by.ordinals, by.weekday))
  }

  items = by.ordinals.map(ordinal => placed_code(ordinal, by.weekday))
  proof by_days_read_back(bytes_of(items), in_places(by.ordinals, by.weekday))
  comma_list(items)
}

fn placed_code(ordinal: Ordinal, weekday: Weekday) -> Text {
  claim values.is_plain(result.bytes)
  claim repeat.read_by_day(result.bytes) == some(ByDay { ordinal: Int(ordinal), weekday })

  "{numeral(ordinal)}{code(weekday)}"
}

fn numeral(number: Int) -> Text {
  claim values.is_plain(result.bytes) and parsed_int(result.bytes) == some(number)

  "{number}"
}

fn comma_list(items: [Text]) -> Text {
  proved require every item in items { values.is_plain(item.bytes) }
  claim is_part(result.bytes)
  claim if items.size > 0 { result.bytes.parts(',') == bytes_of(items) }

  items.join(",")
}

// Whether the pattern picks this day, if its period isn't skipped.
pub fn Pattern.picks(self, day: DayNumber) -> Bool {
  match self {
    :daily => true
    :weekly(weekly) => weekly.weekdays.has(weekday_of(day))
    :monthly_by_date(by) => {
      date = Date.from_day_number(day)
      by.dates.has(date.day) or (days_left_in_month(date) == 0 and by.dates.has(final))
    }
    :monthly_by_weekday(by) => {
      if weekday_of(day) != by.weekday { return false }
      date = Date.from_day_number(day)
      by.ordinals.has((date.day - 1) / 7 + 1)
        or (days_left_in_month(date) < 7 and by.ordinals.has(final))
    }
  }
}

// Returns the number of the day, week or month that this day is in.
pub fn Pattern.period_of(self, day: DayNumber) -> Int {
  match self {
    :daily => day
    :weekly(weekly) => (day - weekly.week_start - sunday_zero).floor_div(7)
    :monthly_by_date(_) | :monthly_by_weekday(_) => {
      date = Date.from_day_number(day)
      date.year * 12 + date.month - 1
    }
  }
}

// Returns the first and last day of a period that `period_of` has numbered.
pub fn Pattern.bounds_of(self, period: Int) -> (Int, Int) {
  match self {
    :daily => (period, period)
    :weekly(weekly) => {
      first = period * 7 + weekly.week_start + sunday_zero
      (first, first + 6)
    }
    :monthly_by_date(_) | :monthly_by_weekday(_) => {
      month = time.YearMonth { year: period / 12, month: period % 12 + 1 }
      (month.first_day().day_number(), month.last_day().day_number())
    }
  }
}

// Weeks are counted from 4 January 1970, which was a Sunday.
const sunday_zero = 3

pub fn weekday_of(day: DayNumber) -> Weekday { (day - sunday_zero - 1).floor_mod(7) + 1 }

fn days_left_in_month(date: Date) -> Int { time.days_in_month(date.year, date.month) - date.day }

const weekday_codes: [Str; 7] = ["MO", "TU", "WE", "TH", "FR", "SA", "SU"]

fn code(weekday: Weekday) -> Str {
  claim repeat.read_weekday(result.bytes) == some(weekday)
  claim result.size == 2 and every byte in result.bytes { byte is 'A'..='Z' }

  weekday_codes[weekday - 1]
}
