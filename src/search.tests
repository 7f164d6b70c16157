import random
import time { Date }
import ./helpers { at, day }
import ./model

// Describes the best recurrence for some dates in 2027, which are at 18:00 unless they say
// otherwise. An added date has a + before it, and an excluded one a -.
fn found(dates: Str) -> Text {
  starts =
    dates.words().map(date => at(if date.has('T') { "2027-{date}" } else { "2027-{date}T18:00" }))
  best = best_recurrence(starts, _ => false)
  added = best.added.map(start => " +{short(start)}").join("")
  excluded = best.excluded.map(start => " -{short(start)}").join("")
  "{best.rule.parts()} {best.rule.days().size} from {short(best.first())}{added}{excluded}"
}

fn short(start: LocalTime) -> Text {
  "{start.date.month.zero_pad(2)}-{start.date.day.zero_pad(2)}"
}

test "a regular series has no exceptions" {
  expect found("01-04 01-05 01-06 01-07") == "FREQ=DAILY 4 from 01-04"
  expect found("01-01 02-15 04-01") == "FREQ=DAILY;INTERVAL=45 3 from 01-01"
  expect found("01-05 01-12 01-19") == "FREQ=WEEKLY;BYDAY=TU 3 from 01-05"
  expect found("01-07 01-11 01-14 01-18") == "FREQ=WEEKLY;BYDAY=MO,TH 4 from 01-07"
}

test "a fortnightly Sunday and Monday need a week that starts on Sunday" {
  expect found("01-03 01-04 01-17 01-18 01-31 02-01")
    == "FREQ=WEEKLY;INTERVAL=2;BYDAY=MO,SU;WKST=SU 6 from 01-03"
}

test "a holiday is excluded" {
  expect found("01-05 01-12 01-26 02-02") == "FREQ=WEEKLY;BYDAY=TU 5 from 01-05 -01-19"
}

test "an odd session before or long after the course doesn't stretch its rule" {
  expect found("01-02 01-12 01-19 01-26 02-02 06-01")
    == "FREQ=WEEKLY;BYDAY=TU 4 from 01-12 +01-02 +06-01"
}

test "a session at another time is added" {
  expect found("01-05T09:00 01-05 01-12 01-19T19:00 01-26 02-02")
    == "FREQ=WEEKLY;BYDAY=TU 5 from 01-05 +01-05 +01-19 -01-19"
}

test "an exclusion wins a tie with an addition" {
  expect found("01-05 01-12 01-19 02-02") == "FREQ=WEEKLY;BYDAY=TU 5 from 01-05 -01-26"
}

test "any other tie goes to weekly, then monthly, then daily" {
  expect found("02-15 03-15") == "FREQ=WEEKLY;INTERVAL=4;BYDAY=MO;WKST=MO 2 from 02-15"
  expect found("01-15 02-15") == "FREQ=MONTHLY;BYMONTHDAY=15 2 from 01-15"
}

test "the last day of the month wins a tie with a date that some months lack" {
  expect found("07-31 08-31") == "FREQ=MONTHLY;BYMONTHDAY=-1 2 from 07-31"
}

test "with no pattern, the rule gives just the first start" {
  expect found("01-05") == "FREQ=DAILY 1 from 01-05"
  expect found("01-05T09:00 01-12T10:00") == "FREQ=DAILY 1 from 01-05 +01-12"
}

test "monthly by date" {
  expect found("01-15 02-15 03-15") == "FREQ=MONTHLY;BYMONTHDAY=15 3 from 01-15"
  expect found("01-31 02-28 03-31 04-30") == "FREQ=MONTHLY;BYMONTHDAY=-1 4 from 01-31"
  expect found("01-30 03-30 04-30 05-30") == "FREQ=MONTHLY;BYMONTHDAY=30 4 from 01-30"
  expect found("01-01 01-15 02-01 02-15 03-01 03-15 04-01")
    == "FREQ=MONTHLY;BYMONTHDAY=1,15 7 from 01-01"

  expect found("01-10 04-10 07-10 10-10") == "FREQ=MONTHLY;INTERVAL=3;BYMONTHDAY=10 4 from 01-10"
}

test "monthly by weekday" {
  expect found("01-12 02-09 03-09 04-13 06-08 07-13")
    == "FREQ=MONTHLY;BYDAY=2TU 7 from 01-12 -05-11"

  expect found("01-29 02-26 03-26 04-30") == "FREQ=MONTHLY;BYDAY=-1FR 4 from 01-29"
  expect found("02-02 02-16 03-02 03-16 04-06 04-20") == "FREQ=MONTHLY;BYDAY=1TU,3TU 6 from 02-02"
}

// Describes the best rule for sessions on these dates, and counts its exceptions.
fn rule_for(dates: Str) -> Text {
  best = best_recurrence(dates.words().map(date => at("{date}T18:00")), _ => false)
  "{best.rule.parts()} and {best.added.size + best.excluded.size}"
}

test "a pattern may come round as seldom as once a year" {
  expect rule_for("2027-01-01 2028-01-02 2029-01-02 2030-01-03") == "FREQ=DAILY;INTERVAL=366 and 0"
  expect rule_for("2027-01-04 2027-01-06 2028-01-03 2028-01-05 2029-01-01 2029-01-03")
    == "FREQ=WEEKLY;INTERVAL=52;BYDAY=MO,WE;WKST=MO and 0"

  expect rule_for("2027-01-15 2028-01-15 2029-01-15")
    == "FREQ=MONTHLY;INTERVAL=12;BYMONTHDAY=15 and 0"

  expect rule_for("2027-01-12 2028-01-11 2029-01-09 2030-01-08 2031-01-14")
    == "FREQ=MONTHLY;INTERVAL=12;BYDAY=2TU and 0"
}

test "no pattern takes 367 days, 53 weeks or 13 months to come round" {
  expect rule_for("2027-01-01 2028-01-03 2029-01-04") == "FREQ=DAILY and 2"
  expect rule_for("2027-01-04 2028-01-10 2029-01-15") == "FREQ=DAILY and 2"

  // Two steps of 197 days join the last two, and an exclusion wins a tie with an addition.
  expect rule_for("2027-01-15 2028-02-15 2029-03-15") == "FREQ=DAILY;INTERVAL=197 and 2"
}

// Makes a timetable of some kind, and then drops, retimes and adds sessions at random.
fn untidy_timetable(seed: u64) -> List<LocalTime> {
  var rng = random.new(seed)
  first = day("2027-01-01") + rng.below(800)
  kind = rng.below(5)
  (a, b, step) = (rng.below(31), rng.below(31), 1 + rng.below(3))
  length = if kind < 3 { 45 } else { 200 }

  var starts = List<LocalTime>()
  for number in first..first + length {
    date = Date.from_day_number(number)
    is_planned = match kind {
      0 => rng.below(4) == 0
      1 => number % (a % 9 + 2) == 0
      2 => (number + a) / 7 % step == 0 and [a % 7, b % 7].has(number % 7)
      3 => date.month % step == 0 and [a + 1, b + 1].has(date.day)
      else => number % 7 == a % 7 and [a % 5, b % 5].has((date.day - 1) / 7)
    }

    if (is_planned and rng.below(6) > 0) or rng.below(length) == 0 {
      starts.push(at("{date}T{if rng.below(8) == 0 { "19" } else { "18" }}:00"))
    }
  }

  starts
}

// Counts the exceptions of the rule that's found, and then just its added dates.
fn exceptions(starts: [LocalTime], barred: [LocalTime]) -> (Int, Int) {
  best = best_recurrence(starts, start => barred.has(start))
  expect not best.rule_starts().any(start => barred.has(start))
  (best.added.size + best.excluded.size, best.added.size)
}

test "no rule needs fewer exceptions than the one that's found, or as many with fewer added" {
  set_time_limit(120s)
  starts = untidy_timetable(u64(each(0..300)))
  if starts.is_empty() { return }
  expect exceptions(starts, []) == model.fewest_exceptions(starts, [])
}

test "the rule is still the best one when some times are barred" {
  set_time_limit(120s)
  starts = untidy_timetable(u64(each(300..400)))
  if starts.is_empty() { return }

  // Barring a time that the best rule would have excluded makes the search find another.
  barred = best_recurrence(starts, _ => false).excluded.last_items(each(1, 3))
  if barred.is_empty() { return }
  expect exceptions(starts, barred) == model.fewest_exceptions(starts, barred)
}

test "the rule is still the best one when several times of day compete" {
  set_time_limit(120s)
  var rng = random.new(u64(each(0..150))), starts = List<LocalTime>()
  for number in day("2027-01-01")..day("2027-01-15") {
    for hour in ["09", "18", "19"] {
      if rng.below(3) == 0 { starts.push(at("{Date.from_day_number(number)}T{hour}:00")) }
    }
  }

  expect exceptions(starts, []) == model.fewest_exceptions(starts, [])
}

test "the rule is still the best one for sessions that are months apart" {
  set_time_limit(120s)
  var rng = random.new(u64(each(0..12)))
  (first, weeks, apart) = (day("2027-01-01") + rng.below(365), 20 + rng.below(35), 1 + rng.below(6))
  days = [0, apart, weeks * 7, weeks * 7 + apart]
  starts = days.map(offset => at("{Date.from_day_number(first + offset)}T18:00"))
  expect exceptions(starts, []) == model.fewest_exceptions(starts, [])
}
