import ./helpers { day }

// Returns the rule's text, and then the month and day of each of its dates.
fn shown(pattern: Pattern, interval: Interval, first: Str, last: Str) -> Text {
  rule = Rule { pattern, interval, first: day(first), last: day(last) }
  dates = rule.days().map(number => "{"{Date.from_day_number(number)}"[5..]}")
  "{rule.parts()} {dates.join(" ")}"
}

// Most of these are examples from RFC 5545, section 3.8.5.3.

test "every 10 days" {
  expect shown(:daily, 10, "1997-09-02", "1997-10-12")
    == "FREQ=DAILY;INTERVAL=10 09-02 09-12 09-22 10-02 10-12"
}

test "the start of the week changes a fortnightly rule's days" {
  expect shown(:weekly(Weekly { weekdays: [2, 7] }), 2, "1997-08-05", "1997-08-31")
    == "FREQ=WEEKLY;INTERVAL=2;BYDAY=TU,SU;WKST=MO 08-05 08-10 08-19 08-24"

  expect shown(:weekly(Weekly { weekdays: [2, 7], week_start: 7 }), 2, "1997-08-05", "1997-08-31")
    == "FREQ=WEEKLY;INTERVAL=2;BYDAY=TU,SU;WKST=SU 08-05 08-17 08-19 08-31"
}

test "weeks run on across the start of 1970" {
  expect shown(:weekly(Weekly { weekdays: [1] }), 2, "1969-12-15", "1970-01-12")
    == "FREQ=WEEKLY;INTERVAL=2;BYDAY=MO;WKST=MO 12-15 12-29 01-12"
}

test "the first and last day of the month" {
  expect shown(:monthly_by_date(ByDate { dates: [1, final] }), 1, "1998-01-31", "1998-03-01")
    == "FREQ=MONTHLY;BYMONTHDAY=1,-1 01-31 02-01 02-28 03-01"
}

test "a month without the date is passed over" {
  expect shown(:monthly_by_date(ByDate { dates: [15, 30] }), 1, "2007-01-15", "2007-03-30")
    == "FREQ=MONTHLY;BYMONTHDAY=15,30 01-15 01-30 02-15 03-15 03-30"
}

test "the first and last Sunday of every other month" {
  pattern: Pattern = :monthly_by_weekday(ByWeekday { ordinals: [1, final], weekday: 7 })
  expect shown(pattern, 2, "1997-09-07", "1998-01-25")
    == "FREQ=MONTHLY;INTERVAL=2;BYDAY=1SU,-1SU 09-07 09-28 11-02 11-30 01-04 01-25"
}
