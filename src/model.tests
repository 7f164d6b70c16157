// A slow, plain search, written from the README's list of patterns. It calls none of the package.
import time { Date }
import zone { LocalTime }

// Returns the fewest added and excluded dates that any rule needs, from any start to any other, and
// the fewest of those that can be added ones. No rule may give a time that's `barred`.
pub fn fewest_exceptions(starts: [LocalTime], barred: [LocalTime]) -> (Int, Int) {
  var fewest = (starts.size - 1, starts.size - 1)
  for first in starts {
    dates = first.date.through(starts[starts.size - 1].date)
    slots = dates.map(date => {
      start = LocalTime { date, time: first.time }
      if starts.has(start) { Slot.supplied } else if barred.has(start) { :barred } else { :free }
    })

    for rule in rules_from(dates) { fewest = min(fewest, exceptions(rule, slots, starts.size)) }
  }

  fewest
}

// What a rule would meet on one date.
type Slot = supplied | free | barred

// A rule, as the period that each date is in (counted from 0), and whether it's a day that's named.
data ModelRule { periods: List<Int>, named: List<Bool>, longest_interval: Int }

fn exceptions(rule: ModelRule, slots: [Slot], total: Int) -> (Int, Int) {
  var fewest = (total, total)
  for interval in 1..=min(rule.longest_interval, rule.periods[rule.periods.size - 1] + 1) {
    var added = total, excluded = 0
    for at, period in rule.periods {
      if not rule.named[at] or period % interval != 0 { continue }

      match slots[at] {
        :supplied => added -= 1
        :free => excluded += 1
        :barred => break
      }

      fewest = min(fewest, (added + excluded, added))
    }
  }

  fewest
}

// Lists every rule that gives the first of these consecutive dates.
fn rules_from(dates: [Date]) -> List<ModelRule> {
  first = dates[0]
  days = dates.map(date => time.days_between(first, date))
  months = dates.map(date => first.year_month().months_until(date.year_month()))
  var rules: List<ModelRule> = [
    ModelRule { periods: days, named: dates.map(_ => true), longest_interval: 366 },
  ]

  for days_into_week in [first.weekday() - 1, first.weekday() % 7] {
    weeks = days.map(day => (day + days_into_week) / 7)
    for mask in 1..128 {
      named = dates.map(date => has_bit(mask, date.weekday() - 1))
      if named[0] {
        rules.push(ModelRule { periods: weeks, named, longest_interval: 52 })
      }
    }
  }

  // The date 0 stands for the last of the month.
  for one in [0, Int(first.day)] {
    for other in 0..=31 {
      named = dates.map(date => is_date(date, one) or is_date(date, other))
      if named[0] {
        rules.push(ModelRule { periods: months, named, longest_interval: 12 })
      }
    }
  }

  // Bit 5 stands for the last such weekday of the month.
  for mask in 1..64 {
    if u8(mask).count_ones() > 2 { continue }
    named = dates.map(
      date => date.weekday() == first.weekday()
        and (has_bit(mask, (date.day - 1) / 7) or (has_bit(mask, 5) and leaves_month(date, 7)))
    )

    if named[0] {
      rules.push(ModelRule { periods: months, named, longest_interval: 12 })
    }
  }

  rules
}

fn has_bit(mask: Int, bit: Int) -> Bool { ((mask >> bit) & 1) == 1 }

fn is_date(date: Date, day: Int) -> Bool {
  if day == 0 { leaves_month(date, 1) } else { date.day == day }
}

fn leaves_month(date: Date, days: Int) -> Bool { date.plus_days(days)?.month != date.month }
