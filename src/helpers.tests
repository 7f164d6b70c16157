import time { Date, DayNumber }

pub fn day(date: Str) -> DayNumber { (Date.parse(date) else panic("not a date")).day_number() }
