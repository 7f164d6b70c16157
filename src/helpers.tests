import time { Date, DayNumber }
import zone { LocalTime }

pub fn day(date: Str) -> DayNumber { (Date.parse(date) else panic("not a date")).day_number() }

pub fn at(text: Str) -> LocalTime { LocalTime.read(text) else panic("not a local time") }
